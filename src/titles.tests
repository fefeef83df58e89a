// How a request is named on the screens, whatever its title has in it.
import test_tabs { BrowserTab, css }
import server/scenarios { TestClient, wait }
import ./board
import ./cast { Cast, add_department, cast, lead_of, signed_in }
import ./desks { play_on_desk_with_odd_rows }
import ./jobs
import ./main { play }
import ./steps { ask, comment_on, estimate, hold, queue_up, reword, summary }
import ./wordings { Wording }

// U+2069 ends the stretch of text that a title is kept in, and U+202E reverses what follows.
const reversing = "Month-end pack\u{2069}\u{202e}"

// A test can't see where plain words are drawn, so links stand among them as markers.
fn lefts(tab: BrowserTab, selector: Str) -> List<F64> {
  tab.bounding_boxes(css(selector)).map(it => it.x)
}

test "a title doesn't reverse the words after a link to it, and is kept as it was typed"
    with scenarios, test_tabs {
  play(() => {
    Cast { manager, ana, fay, sam } = cast()
    ask(fay, reversing)
    ask(sam, "Cash")
    hold(manager, 2, "After #1 do 120 rows of #2, not 21 of #2")
    (address, part) = each(("/", ".hold"), ("/requests/2", ".hold"), ("/requests/2", ".timeline"))
    tab = ana.open_tab(address)
    expect lefts(tab, "{part} .mention") is [a, b, c] and a < b < c

    editor = fay.open_tab("/requests/1")
    editor.click("Edit")
    expect editor.value("What do you need?") == reversing
    editor.type("What do you need?", "דוח חודשי")
    editor.click("Save")
    wait(1s)
    expect tab.texts(css("{part} .mention")).first() == "#1 דוח חודשי"
    expect lefts(tab, "{part} .mention") is [a, b, c] and a < b < c
  })
}

// One or more of each kind of character that Unicode's rules of direction treat specially.
const steering: [Str] = [
  "", "א", "ع", "\u{200f}",                        // Those that run right to left
  "\u{2066}", "\u{2067}", "\u{2068}", "\u{2069}",  // Those that start or end an isolate
  "\u{202b}", "\u{202c}", "\u{202e}",              // Embeddings and overrides
  "\n", "\u{1c}", "\u{85}", "\u{2029}", "\u{1f}",  // Ends of paragraphs and segments
]

test "no title changes the order of the words around it, whichever way they run"
    with scenarios, test_tabs {
  set_time_limit(240s)
  play(() => {
    Cast { ana, fay, .. } = cast()
    ask(fay, "Cash")
    var numbers: List<Int> = [ask(fay, "T" + "\u{2067}".repeat(119))]
    for first in steering {
      for second in steering { numbers.push(ask(fay, "{first}T{second}\u{202e}")) }
    }

    (word, runs_left) = each(("a", false), ("ש", true))
    lines = numbers.map(it => "{word} #1 {word} #{it} {word} #1 {word} #1 {word}")
    for some_lines in lines.chunks(100) { comment_on(ana, 1, some_lines.join("\n")) }

    links = ana.open_tab("/requests/1").bounding_boxes(css(".mention"))
    expect links.size == numbers.size * 4
    for line in links.chunks(4) {
      places = line.map(it => it.x)
      expect (if runs_left { places.reversed() } else { places }) is [a, b, c, d] and a < b < c < d
    }
  })
}

test "a title that runs right to left is kept apart from the rest of a tooltip"
    with scenarios, test_tabs {
  play(() => {
    Cast { ana, fay, .. } = cast()
    queue_up(fay, ana, "דוח חודשי", 8)
    tab = ana.open_tab("/")
    expect tab.attribute(css(".strand"), "data-tip") == "1st: \u{2068}דוח חודשי\u{2069}, 8 h"
  })
}

// Takes a new request through its stages, and gives all that each screen says at each of them,
// including its name in the browser's tab, its tooltips and what a screen reader calls its
// controls.
fn every_screen(manager: TestClient, lead: TestClient, number: Int) -> List<Text> {
  var screens = read_screens(manager, lead, number)
  estimate(manager, number, 8)
  screens.extend(read_screens(manager, lead, number))
  manager.send(Server.jobs.take_next(number))
  screens.extend(read_screens(manager, lead, number))
  hold(manager, number, "Is this #{number}?")
  screens + read_screens(manager, lead, number)
}

fn read_screens(manager: TestClient, lead: TestClient, number: Int) -> List<Text> {
  var screens = List<Text>()
  for (reader, address) in [
    (lead, "/departments/1"),
    (manager, "/departments/1"),
    (manager, "/"),
    (manager, "/work"),
    (manager, "/requests"),
    (manager, "/requests/{number}"),
  ] {
    tab = reader.open_tab(address)
    tip = if tab.count(css(".strand")) > 0 {
      tab.attribute(css(".strand"), "data-tip")
    } else {
      none
    }

    screens.push("{tab.screen()}\n{tab.title()}\n{tip else ""}")
    tab.close()
  }

  screens
}

test "no screen puts a title that reverses text among other words as it was typed"
    with scenarios, test_tabs {
  set_time_limit(240s)
  play(() => {
    Cast { manager, fay, .. } = cast()
    for screen in every_screen(manager, fay, ask(fay, reversing)) {
      expect not screen.contains(reversing)
      expect screen.contains("Month-end pack") or screen.contains("waiting for an estimate")
    }
  })
}

test "the notice that someone else has changed a title doesn't let it reverse other words"
    with scenarios, test_tabs {
  play(() => {
    fay = cast().fay
    tab = fay.open_tab("/requests/{ask(fay, "Budget")}")
    tab.click("Edit")
    tab.type("What do you need?", "Mine")
    reword(fay, 1, Wording { title: reversing })
    wait(1s)
    tab.click("Save")
    expect tab.has_text(css("dialog"), "This changed to “Month-end pack” while you were editing.")

    (choice, kept) = each(("Use theirs", reversing), ("Keep mine", "Mine"))
    tab.click(choice)
    expect tab.value("What do you need?") == kept
    tab.click("Save")
    expect summary(fay, 1).title == kept
  })
}

test "an old title with nothing visible is its number under Latest, and on its own page"
    with scenarios, test_tabs {
  play_on_desk_with_odd_rows(() => {
    fay = signed_in("fay")
    comment_on(fay, 2, "Any news?")
    tab = fay.open_tab("/departments/1")
    expect tab.texts(css(".latest .title")).first() == "Request #2"
    expect tab.texts(css(".excerpt")).first() == "“Any news?”"

    tab.click(css(".latest > div:first-of-type .title"))
    expect tab.address() == "/requests/2"
    expect tab.texts(css("h1")) == ["Request #2"] and tab.title() == "Request #2"
    expect summary(fay, 2).title == "\u{200e}"
  })
}

test "an old title with nothing visible is replaced by its request's number on every screen"
    with scenarios, test_tabs {
  set_time_limit(240s)
  play_on_desk_with_odd_rows(() => {
    for screen in every_screen(signed_in("manager"), signed_in("fay"), 2) {
      expect not screen.contains("\u{200e}")
      expect screen.contains("Request #2") or screen.contains("waiting for an estimate")
    }
  })
}

test "an old title with nothing visible is a link for its lead, and sealed like any other for the rest"
    with scenarios, test_tabs {
  play_on_desk_with_odd_rows(() => {
    sam = lead_of(add_department(signed_in("manager"), "Sales", 1), "sam")
    estimate(signed_in("ana"), 2, 8)
    own = signed_in("fay").open_tab("/")
    expect own.texts(css(".queue a.title")) == ["Request #2"]
    expect own.attribute(css(".strand"), "data-tip") == "1st: Request #2, 8 h"

    other = sam.open_tab("/")
    expect other.texts(css(".queue .sealed")) == ["Request #2"]
    expect other.count(css(".queue .sealed svg")) == 1 and other.count(css("a.title")) == 0
    expect other.attribute(css(".strand"), "data-tip") == "1st: Finance, 8 h"
    expect sam.send(Server.board.get()).queue is [sent]
      and sent.title is none
      and not sent.is_untitled
    expect not other.received_text().contains("\u{200e}")
  })
}

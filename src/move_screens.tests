// A lead moves a request on the page, by dragging, tapping, the keys or a button. moves.tests has
// the calls by themselves.
import test_tabs { BrowserTab, css, role }
import server/scenarios { TestClient, wait }
import ./cast { Cast, cast, finance, lead_of }
import ./jobs
import ./lists
import ./main { play }
import ./rows { Effort }
import ./steps {
  ask, comment_on, end_hold, estimate, hold, list_numbers, list_titles, queue_numbers, queue_up,
  reword,
}
import ./wordings { Wording }

const try_again = "Your list changed during that move, so nothing moved. Please try again."

// Finance's A to F are requests 1 to 6, and all but F are estimated.
fn list_of_six() -> Cast {
  people = cast()
  for title in ["A", "B", "C", "D", "E"] { queue_up(people.fay, people.ana, title, 8) }
  ask(people.fay, "F")
  people
}

fn open_list(lead: TestClient) -> BrowserTab {
  tab = lead.open_tab("/departments/1")
  tab.resize(1280, 1100)
  tab
}

// Drags a row over the one that has this rank, and keeps the button down.
fn drag(tab: BrowserTab, title: Str, rank: Int) {
  tab.hover("Move {title}")
  tab.pointer_down()
  aim(tab, rank)
}

// The rows are all as high as each other, and 8 pixels apart.
fn aim(tab: BrowserTab, rank: Int) {
  pitch = tab.bounding_boxes(css(".ranked > li"))[0].height + 8.0
  tab.point_at(css(".ranked"), 30.0, pitch * (F64(rank) - 0.5))
  wait(300ms)
}

fn let_go(tab: BrowserTab) {
  tab.pointer_up()
  wait(500ms)
}

fn is_told(tab: BrowserTab) -> Bool { tab.is_visible(try_again) or tab.is_visible(role(:alert)) }

// ## Ways to move a request

test "a lead reorders their list by its buttons and by the keys" with scenarios, test_tabs {
  play(() => {
    fay = cast().fay
    for title in ["Budget", "Audit", "Cash"] { ask(fay, title) }
    tab = fay.open_tab("/departments/1")
    tab.click("Move Cash to the top")
    expect tab.texts(css(".ranked .title")) == ["Cash", "Budget", "Audit"]

    tab.press_in("Move Budget", "space")
    tab.press("down")
    tab.press("space")
    expect tab.texts(css(".ranked .title")) == ["Cash", "Audit", "Budget"]
    ask(fay, "Tax")
    expect list_titles(fay) == ["Cash", "Audit", "Budget", "Tax"]
  })
}

test "a lead drags a request to the top" with scenarios, test_tabs {
  play(() => {
    fay = cast().fay
    for title in ["Budget", "Audit", "Cash"] { ask(fay, title) }
    fay.open_tab("/departments/1").drag("Move Cash", "Move Budget")
    expect list_titles(fay) == ["Cash", "Budget", "Audit"]
  })
}

test "a lead taps a row's handle and then its new place" with scenarios, test_tabs {
  play(() => {
    fay = list_of_six().fay
    tab = open_list(fay)
    tab.tap("Move E")
    wait(1s)
    tab.tap("Move D")
    wait(500ms)
    expect list_titles(fay).join("") == "ABCEDF" and not is_told(tab)
  })
}

test "a lead can scroll during a drag, on a phone's screen too" with scenarios, test_tabs {
  play(() => {
    fay = list_of_six().fay
    tab = open_list(fay)
    tab.resize(each(1280, 390), 700)
    tab.hover("Move A")
    tab.pointer_down()
    tab.point_at(css(".ranked"), 30.0, 80.0)
    tab.scroll_by(css(".ranked .lifted"), 0.0, 900.0)
    tab.point_at(css(".ranked"), 30.0, tab.bounding_box(css(".ranked")).height - 10.0)
    wait(300ms)
    let_go(tab)
    expect list_titles(fay).join("") == "BCDEFA" and not is_told(tab)
  })
}

test "a move shows at once, and goes back if it can't be saved" with scenarios, test_tabs {
  play(() => {
    fay = cast().fay
    for title in ["Budget", "Audit"] { ask(fay, title) }
    tab = fay.open_tab("/departments/1")
    tab.set_network(:offline)
    tab.click("Move Audit to the top")
    expect tab.texts(css(".ranked .title")) == ["Audit", "Budget"]
    wait(1m)
    expect tab.texts(css(".ranked .title")) == ["Budget", "Audit"]
  })
}

test "a second move that's made before the first is saved shows at once, and both are saved"
    with scenarios, test_tabs {
  play(() => {
    fay = cast(finance_share: 1).fay
    for title in ["A", "B", "C", "D"] { ask(fay, title) }
    tab = open_list(fay)
    tab.set_network(:late_request(3s))
    tab.click("Move D to the top")
    tab.press_in("Move A", "space")
    tab.press("down")
    tab.press("space")
    expect tab.texts(css(".ranked .title")) == ["D", "B", "A", "C"]
    expect list_titles(fay) == ["A", "B", "C", "D"]
    wait(10s)
    expect list_titles(fay) == ["D", "B", "A", "C"] and not is_told(tab)
  })
}

// ## When the desk changes during a move

test "a hold that comes during a drag doesn't change where it lands" with scenarios, test_tabs {
  set_time_limit(240s)
  play(() => {
    Cast { ana, fay, .. } = list_of_six()
    tab = open_list(fay)
    drag(tab, "E", 4)
    hold(ana, 6, "Which year?")
    wait(each(150ms, 500ms, 3s))
    let_go(tab)
    expect list_titles(fay).join("") == if tab.is_visible(try_again) { "ABCDE" } else { "ABCED" }
    expect queue_numbers(ana).first() == 1 and tab.texts(css(".question")) == ["Which year?"]
  })
}

test "a hold that ends during a drag doesn't change where it lands" with scenarios, test_tabs {
  set_time_limit(240s)
  play(() => {
    Cast { manager, ana, fay, .. } = list_of_six()
    hold(ana, 6)
    tab = open_list(fay)
    drag(tab, "B", 3)
    end_hold(manager, 6)
    wait(each(150ms, 500ms, 3s))
    let_go(tab)
    expect list_titles(fay).join("") == if tab.is_visible(try_again) { "ABCDEF" } else { "ACBDEF" }
  })
}

// Fay has aimed E just below A, B and C. Either it lands there, or nothing moves and she's told.
fn expect_her_choice_or_nothing(fay: TestClient, tab: BrowserTab, drop: fn()) {
  before = list_numbers(fay)
  drop()
  chosen = before.filter(it => it <= 3) + [5] + before.filter(it => it == 4 or it > 5)
  expect list_numbers(fay) == if is_told(tab) { before } else { chosen }
}

type Change = hold(Int) | take_next | move(Int, Int?) | lengthen(Int) | add

// Flo is Finance's other lead.
fn make(change: Change, manager: TestClient, flo: TestClient) {
  match change {
    :hold(number) => hold(manager, number)
    :take_next => manager.send(Server.jobs.take_next(1))
    :move(number, above) => flo.send(Server.lists.move(number, above))
    :lengthen(number) => reword(flo, number, Wording { title: "WWWWW ".repeat(20) })
    :add => ask(flo, "G")
  }
}

test "whatever someone else does to the list during a drag, it saves the lead's choice or nothing"
    with scenarios, test_tabs {
  set_time_limit(240s)
  play(() => {
    Cast { manager, fay, .. } = list_of_six()
    (flo, tab) = (lead_of(finance, "flo"), open_list(fay))
    drag(tab, "E", 4)
    make(each(:hold(4), :hold(5), :take_next, :move(4, 1), :lengthen(1), :add), manager, flo)
    wait(1s)
    expect_her_choice_or_nothing(fay, tab, () => let_go(tab))
  })
}

test "a drag saves the lead's choice or nothing, after a change that the page hasn't heard of"
    with scenarios, test_tabs {
  set_time_limit(240s)
  play(() => {
    Cast { manager, fay, .. } = list_of_six()
    (flo, tab) = (lead_of(finance, "flo"), open_list(fay))
    drag(tab, "E", 4)
    tab.set_network(:late_request(3s))
    tab.pointer_up()
    make(each(:move(4, 1), :move(1, none), :hold(4), :hold(5), :take_next), manager, flo)
    expect_her_choice_or_nothing(fay, tab, () => wait(4s))
  })
}

test "a move by the keys saves the lead's choice or nothing, if the list changes meanwhile"
    with scenarios, test_tabs {
  set_time_limit(240s)
  play(() => {
    Cast { manager, fay, .. } = list_of_six()
    (flo, tab) = (lead_of(finance, "flo"), open_list(fay))
    tab.press_in("Move E", "space")
    tab.press("up")
    make(each(:take_next, :move(4, 1), :hold(5)), manager, flo)
    wait(1s)
    expect_her_choice_or_nothing(fay, tab, () => tab.press("space"))
  })
}

test "a drag saves the lead's choice or nothing, if a link in a hold pushes the list down"
    with scenarios, test_tabs {
  play(() => {
    Cast { manager, fay, .. } = list_of_six()
    hold(manager, 6, "#6 #6 #6")
    tab = open_list(fay)
    drag(tab, "E", 4)
    make(:lengthen(6), manager, lead_of(finance, "flo"))
    wait(1s)
    expect_her_choice_or_nothing(fay, tab, () => let_go(tab))
  })
}

test "a drag saves the lead's choice or nothing, if the page gets shorter and scrolls by itself"
    with scenarios, test_tabs {
  play(() => {
    Cast { ana, fay, .. } = list_of_six()
    for _ in 1..=6 { comment_on(ana, 1, "Which year? ".repeat(30)) }

    tab = open_list(fay)
    tab.resize(900, 1300)
    tab.scroll_by(css(".ranked"), 0.0, 2000.0)
    drag(tab, "E", 4)
    for hours in 1..=6 { estimate(ana, 1, Effort(hours)) }
    wait(1s)
    expect_her_choice_or_nothing(fay, tab, () => let_go(tab))
  })
}

test "a change that leaves the list where it is doesn't stop a drag" with scenarios, test_tabs {
  play(() => {
    Cast { ana, fay, sam, .. } = list_of_six()
    tab = open_list(fay)
    drag(tab, "E", 4)
    queue_up(sam, ana, "Pipeline", 4)
    comment_on(ana, 1, "Which year?")
    wait(1s)
    let_go(tab)
    expect list_titles(fay).join("") == "ABCEDF" and not is_told(tab)
  })
}

test "a move to the top goes nowhere else, though the page is out of date"
    with scenarios, test_tabs {
  play(() => {
    fay = list_of_six().fay
    (flo, tab) = (lead_of(finance, "flo"), open_list(fay))
    tab.set_network(:late_request(3s))
    tab.click("Move E to the top")
    flo.send(Server.lists.move(1, 4))
    wait(4s)
    expect list_titles(fay).join("") == if is_told(tab) { "BCADEF" } else { "EBCADF" }
  })
}

// ## The ranks during a move

// Each row's title and rank, from the top of the screen down. That isn't the page's own order,
// since the lifted row floats.
fn ranks(tab: BrowserTab) -> Text {
  (titles, numbers) = (tab.texts(css(".ranked .title")), tab.texts(css(".ranked .rank")))
  tops = tab.bounding_boxes(css(".ranked .title")).map(it => it.y.to_int_clamped(0, 9_999))
  rows = List.filled_by(titles.size, i => (tops[i], "{titles[i]}{numbers.get(i) else "?"}"))
  rows.sorted().map(it => it.1).join(" ")
}

test "during a drag, the ranks are those that letting go would give" with scenarios, test_tabs {
  play(() => {
    fay = list_of_six().fay
    tab = open_list(fay)
    (title, rank, expected) = each(("E", 4, "A1 B2 C3 E4 D5 F6"), ("A", 3, "B1 C2 A3 D4 E5 F6"))
    drag(tab, title, rank)
    expect ranks(tab) == expected
    let_go(tab)
    expect ranks(tab) == expected and not is_told(tab)
    expect list_titles(fay).join("") == expected.split(' ').list().map(it => it[..1]).join("")
  })
}

// What `ranks` should give, with this one of A to F at that rank.
fn ranks_with(title: Str, rank: Int) -> Text {
  var titles = ["A", "B", "C", "D", "E", "F"].filter(it => it != title)
  titles.insert(rank - 1, title)
  List.filled_by(6, i => "{titles[i]}{i + 1}").join(" ")
}

test "wherever a row is held, by the pointer or the keys, the ranks count from the top"
    with scenarios, test_tabs {
  set_time_limit(240s)
  play(() => {
    Cast { ana, fay, .. } = list_of_six()
    (tab, (title, start)) = (open_list(fay), each(("A", 1), ("D", 4), ("F", 6)))
    drag(tab, title, if start == 1 { 2 } else { 1 })
    for rank in [1, 2, 3, 4, 5, 6, start] {
      aim(tab, rank)
      expect ranks(tab) == ranks_with(title, rank)
    }

    let_go(tab)
    tab.press_in("Move {title}", "space")
    for rank in start + 1..=6 {
      tab.press("down")
      expect ranks(tab) == ranks_with(title, rank)
    }

    tab.press("escape")
    for reader in [tab, open_list(ana)] { expect ranks(reader) == ranks_with("A", 1) }
  })
}

// How a request is named on the screens, whatever its title has in it.
import test_tabs { BrowserTab, css }
import server/scenarios { wait }
import ./cast { Cast, ask, cast }
import ./holds { hold }
import ./main { play }

// U+2069 ends the stretch of text that a title is kept in, and U+202E reverses what follows.
const reversing = "Month-end pack\u{2069}\u{202e}"

// A test can't see where plain words are drawn, so links stand among them as markers.
fn lefts(tab: BrowserTab, selector: Str) -> List<F64> {
  tab.bounding_boxes(css(selector)).map(it => it.x)
}

test "a title doesn't reverse the words after a link to it, and is kept as it was typed"
    with scenarios, test_tabs {
  play(() => {
    Cast { manager, ana, fay, sam } = cast()
    ask(fay, reversing)
    ask(sam, "Cash")
    hold(manager, 2, "After #1 do 120 rows of #2, not 21 of #2")
    (address, part) = each(("/", ".hold"), ("/requests/2", ".hold"), ("/requests/2", ".timeline"))
    tab = ana.open_tab(address)
    expect lefts(tab, "{part} .mention") is [a, b, c] and a < b < c

    editor = fay.open_tab("/requests/1")
    editor.click("Edit")
    expect editor.value("What do you need?") == reversing
    editor.type("What do you need?", "דוח חודשי")
    editor.click("Save")
    wait(1s)
    expect tab.texts(css("{part} .mention")).first() == "#1 דוח חודשי"
    expect lefts(tab, "{part} .mention") is [a, b, c] and a < b < c
  })
}

// A lead drags a request while the desk changes around them. These all run in Chromium.
import test_tabs { BrowserTab, css, role }
import server/scenarios { TestClient, wait }
import ./cast { Cast, ask, cast, finance, queue_numbers, queue_up }
import ./holds { end_hold, hold }
import ./lists
import ./main { play }

const try_again = "Your list changed during that move, so nothing moved. Please try again."

// Finance's A to F are requests 1 to 6, and all but F are estimated.
fn list_of_six() -> Cast {
  people = cast()
  for title in ["A", "B", "C", "D", "E"] { queue_up(people.fay, people.ana, title, 8) }
  ask(people.fay, "F")
  people
}

fn open_list(lead: TestClient, width: Int = 1280) -> BrowserTab {
  tab = lead.open_tab("/departments/1")
  tab.resize(width, 1100)
  tab
}

// Drags a row over the one that has this rank, and keeps the button down.
fn drag(tab: BrowserTab, title: Str, rank: Int) {
  (list, rows) = (tab.bounding_box(css(".ranked")), tab.bounding_boxes(css(".ranked > li")))
  tab.hover("Move {title}")
  tab.pointer_down()
  tab.point_at(css(".ranked"), 30.0, rows[rank - 1].y + rows[rank - 1].height / 2.0 - list.y)
  wait(300ms)
}

fn let_go(tab: BrowserTab) {
  tab.pointer_up()
  wait(500ms)
}

fn saved(lead: TestClient) -> Text {
  lead.send(Server.lists.of_department(finance)).waiting.filter_map(it => it.title).join("")
}

test "a hold that comes during a drag doesn't change where it lands" with scenarios, test_tabs {
  play(() => {
    Cast { ana, fay, .. } = list_of_six()
    tab = open_list(fay)
    drag(tab, "E", 4)
    hold(ana, 6, "Which year?")
    wait(each(150ms, 500ms, 3s))
    let_go(tab)
    expect saved(fay) == if tab.is_visible(try_again) { "ABCDE" } else { "ABCED" }
    expect queue_numbers(ana).first() == 1 and tab.texts(css(".question")) == ["Which year?"]
  })
}

test "nor does the end of a hold" with scenarios, test_tabs {
  play(() => {
    Cast { manager, ana, fay, .. } = list_of_six()
    hold(ana, 6)
    tab = open_list(fay)
    drag(tab, "B", 3)
    end_hold(manager, 6)
    wait(each(150ms, 500ms, 3s))
    let_go(tab)
    expect saved(fay) == if tab.is_visible(try_again) { "ABCDEF" } else { "ACBDEF" }
  })
}

// The search boxes of the tables on Requests and People.
import test_tabs { BrowserTab, css }
import server/scenarios
import ./cast { Cast, cast, id_of, signed_in }
import ./desks { play_on_desk_with_odd_rows }
import ./main { play }
import ./people
import ./showcase { showcase }
import ./steps { ask }

// The first cell of each row that the search finds.
fn found(tab: BrowserTab, search: Str) -> List<Text> {
  tab.type(css("input[type=search]"), search)
  tab.texts(css("tbody td:first-child"))
}

test "a request is found by its number, but not by another department's lead"
    with scenarios, test_tabs {
  play(() => {
    Cast { ana, fay, sam, .. } = cast()
    ask(fay, "Month-end pack")
    ask(sam, "Cash")
    ask(fay, "Audit")
    for reader in [ana, sam] {
      expect found(reader.open_tab("/requests"), "#2") == ["Cash #2"]
    }

    tab = fay.open_tab("/requests")
    for search in ["#2", "Cash"] {
      expect found(tab, search).is_empty() and tab.has_text(css("main"), "No results")
    }

    expect found(tab, "#3") == ["Audit #3"] and not tab.received_text().contains("Cash")
  })
}

test "a lead is found by the role that's shown" with scenarios, test_tabs {
  play(() => {
    tab = cast().manager.open_tab("/people")
    expect found(tab, "Lead of Sales") == ["s sam"]
  })
}

// Searches for all that each row says. With `has_avatars`, that's apart from the initials.
fn expect_finds_each_row(tab: BrowserTab, has_avatars: Bool = false) {
  rows = tab.texts(css("tbody tr"))
  expect rows.size > 1
  for row in rows {
    words = if has_avatars { row.cut(' ').1 else panic("it has a name") } else { row[..] }
    tab.type(css("input[type=search]"), words)
    expect tab.texts(css("tbody tr")) == [row]
  }
}

test "every request is found by all that its row says" with scenarios, test_tabs {
  set_time_limit(240s)
  play(() => expect_finds_each_row(showcase().ana.open_tab("/requests")))
}

test "an old request whose title has nothing visible is found by all that its row says"
    with scenarios, test_tabs {
  play_on_desk_with_odd_rows(() => expect_finds_each_row(signed_in("fay").open_tab("/requests")))
}

test "every person is found by all that their row says" with scenarios, test_tabs {
  play(() => {
    manager = cast().manager
    manager.send(Server.people.set_disabled(id_of(manager, "sam"), true))
    manager.send(Server.people.invite("Bo", "bo@example.com", people.Post { role: :manager }))
    expect_finds_each_row(manager.open_tab("/people"), has_avatars: true)
  })
}

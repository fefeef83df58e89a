// The search boxes of the tables on Requests and People.
import test_tabs { BrowserTab, css }
import server/scenarios
import ./cast { Cast, ask, cast }
import ./main { play }

// The first cell of each row that the search finds.
fn found(tab: BrowserTab, search: Str) -> List<Text> {
  tab.type(css("input[type=search]"), search)
  tab.texts(css("tbody td:first-child:not([colspan])"))
}

test "a request is found by its number, but not by another department's lead"
    with scenarios, test_tabs {
  play(() => {
    Cast { ana, fay, sam, .. } = cast()
    ask(fay, "Month-end pack")
    ask(sam, "Cash")
    ask(fay, "Audit")
    for reader in [ana, sam] {
      expect found(reader.open_tab("/requests"), "#2") == ["Cash #2"]
    }

    tab = fay.open_tab("/requests")
    for search in ["#2", "Cash"] {
      expect found(tab, search).is_empty() and tab.has_text(css("tbody"), "No results")
    }

    expect found(tab, "#3") == ["Audit #3"] and not tab.received_text().contains("Cash")
  })
}

test "a lead is found by the role that's shown" with scenarios, test_tabs {
  play(() => {
    tab = cast().manager.open_tab("/people")
    expect found(tab, "Lead of Sales") == ["s sam"]
  })
}

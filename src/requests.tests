import test_tabs { css }
import server/scenarios { wait }
import ./cast { Cast, cast }
import ./desks { busy_desk }
import ./main { play }
import ./rows { Effort }
import ./steps { as_worded, ask, finish_in, queue_up, reword, summary }
import ./wordings { Wording }

test "a lead opens a request, edits it and withdraws it" with scenarios, test_tabs {
  play(() => {
    fay = cast().fay
    ask(fay, "Budget")
    tab = fay.open_tab("/requests/1")
    expect tab.is_visible("Request #1, from fay on Mar 1, 2027")
    tab.click("Edit")
    tab.type("Details", "By month, please.")
    tab.click("Save")
    expect tab.texts(css(".prose")) == ["By month, please."]

    tab.click("Withdraw")
    tab.click("Withdraw it")
    expect tab.is_visible("Withdrawn") and tab.count(css(".actions button")) == 0
  })
}

test "another department's request looks like one that doesn't exist" with scenarios, test_tabs {
  play(() => {
    Cast { fay, sam, .. } = cast()
    ask(fay, "Redundancy costs")
    tab = sam.open_tab(each("/requests/1", "/requests/2"))
    expect tab.texts(css("h1")) == ["That request doesn't exist, or it's another department's."]
  })
}

test "a manager declines a request with a reason, and nobody else can" with scenarios, test_tabs {
  play(() => {
    Cast { manager, ana, fay, .. } = cast()
    declining = Server.requests.decline(as_worded(ask(fay, "Budget"), "Budget"), "No.")
    expect ana.send(declining) fails e and e.message == "Only a manager can do that."
    expect fay.send(declining) fails e and e.kind is :forbidden

    office = manager.open_tab("/requests/1")
    office.click("Decline")
    office.type("Tell the lead why", "It's in the monthly pack.")
    office.click("Decline it")
    tab = fay.open_tab("/requests/1")
    expect tab.is_visible("Declined") and tab.texts(css(".note")) == ["It's in the monthly pack."]
  })
}

test "a request that's retitled as it's being declined stays open, and the reason isn't lost"
    with scenarios, test_tabs {
  play(() => {
    Cast { manager, fay, .. } = cast(finance_share: 1)
    office = manager.open_tab("/requests/{ask(fay, "Budget")}")
    office.click("Decline")
    office.type("Tell the lead why", "In the pack")
    reword(fay, 1, Wording { title: "Forecast" })

    // The server refuses it, or else the page does, once it has heard of the change.
    (delay, told) = each(
      (0s, "That didn't go through, because this has changed since you saw it."),
      (5s, "That wasn't saved, because this has changed since you opened it."),
    )
    wait(delay)
    office.click("Decline it")
    expect office.texts(css("dialog .form-error")) == ["{told} Please check it and try again."]
    expect summary(fay, 1).status is :unestimated
    expect office.value("Tell the lead why") == "In the pack"
  })
}

test "the team searches every request, and a lead just their own" with scenarios, test_tabs {
  play(() => {
    Cast { ana, sam, .. } = busy_desk()
    finish_in(ana, 1, 7.25)
    expect sam.open_tab("/requests").texts(css("td .title")) == ["Churn", "Pipeline"]

    tab = ana.open_tab("/requests")
    expect tab.texts(css("td .title")) == ["Churn", "Pipeline", "Cash", "Audit", "Tax", "Budget"]
    tab.type(css("input[type=search]"), "budg")
    expect tab.texts(css("td .badge")) == ["Finished"]
    expect tab.texts(css("td.estimate")) == ["6 h"] and tab.texts(css("td.spent")) == ["7.25 h"]
  })
}

test "requests sort by the size of their estimates, and Back returns to that order"
    with scenarios, test_tabs {
  play(() => {
    Cast { ana, fay, .. } = cast(finance_share: 1)
    estimates: [Effort] = [10, 9, 100, 2.5]
    for index, hours in estimates { queue_up(fay, ana, "Report {index + 1}", hours) }
    tab = ana.open_tab("/requests")
    tab.click("Estimate")
    smallest_first: List<Text> = ["2.5 h", "9 h", "10 h", "100 h"]
    expect tab.texts(css("td.estimate")) == smallest_first
    expect tab.address() == "/requests?sort=estimate"

    tab.click("Report 2")
    expect tab.address() == "/requests/2"
    tab.back()
    expect tab.texts(css("td.estimate")) == smallest_first
  })
}

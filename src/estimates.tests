import calls { Edit }
import test_tabs { BrowserTab, css }
import server/scenarios
import ./cast { Cast, ask, cast, estimate, queue_up }
import ./jobs { finish_in, progress }
import ./lists { Wording, as_worded }
import ./main { play }
import ./account

test "an analyst estimates what's needed, starting with each department's top request"
    with scenarios, test_tabs {
  play(() => {
    Cast { ana, fay, sam, .. } = cast()
    for title in ["Budget", "Audit"] { ask(fay, title) }
    ask(sam, "Pipeline")
    tab = ana.open_tab("/work")
    expect tab.texts(css(".unsized .title")) == ["Budget", "Pipeline", "Audit"]
    expect tab.texts(css(".list-place"))
      == ["1st on their list", "1st on their list", "2nd on their list"]
    expect tab.texts(css("nav .badge")) == ["3"]

    tab.type("Estimate for Budget", "0")
    tab.click("Set estimate for Budget")
    expect tab.is_visible("Enter more than 0 hours, and at most 1,000.")
    tab.type("Estimate for Budget", "2.5")
    tab.click("Set estimate for Budget")
    expect tab.texts(css(".unsized .title")) == ["Pipeline", "Audit"]
    tab.visit("/requests/1")
    expect tab.texts(css("dd.estimate")) == ["2.5 h"]
  })
}

test "a request that's edited keeps its estimate, and is listed for another look"
    with scenarios, test_tabs {
  play(() => {
    Cast { ana, fay, .. } = cast()
    (number, first) = (ask(fay, "Budget"), Wording { title: "Budget" })
    estimate(ana, number, 2)
    _ = fay.send(Server.lists.rewrite(number, Edit.of(first, first)))
    expect ana.send(Server.estimates.needed()).items.is_empty()

    _ = fay.send(Server.lists.rewrite(number, Edit.of(first, Wording { title: "Ten budgets" })))
    expect ana.open_tab("/work").is_visible("Edited since it was put at 2 h")
    estimate(ana, number, 2)
    expect ana.send(Server.estimates.needed()).items.is_empty()
  })
}

test "an estimate is refused from a lead, or from a screen that's out of date" with scenarios {
  play(() => {
    Cast { manager, ana, fay, .. } = cast()
    number = ask(fay, "Budget")
    estimating = Server.estimates.set(as_worded(number, "Budget"), 1)
    expect fay.send(estimating) fails e and e.message == "Only the reporting team can do that."
    if each(true, false) {
      estimate(manager, number, 8)
    } else {
      change = Edit.of(Wording { title: "Budget" }, Wording { title: "Ten budgets" })
      _ = fay.send(Server.lists.rewrite(number, change))
    }

    expect ana.send(estimating) fails e and e.code == "changed_elsewhere"
  })
}

test "an analyst who takes an edited request is still asked to look at its estimate"
    with scenarios, test_tabs {
  play(() => {
    Cast { ana, fay, .. } = cast()
    change = Edit.of(Wording { title: "Budget" }, Wording { title: "Ten budgets" })
    _ = fay.send(Server.lists.rewrite(queue_up(fay, ana, "Budget", 2), change))
    tab = ana.open_tab("/")
    tab.click("Take this job")
    expect tab.is_visible("Edited since it was put at 2 h")
    tab.type("Estimate for Ten budgets", "20")
    tab.click("Set estimate for Ten budgets")
    expect not tab.has_text(css("main"), "Edited since")
  })
}

test "wherever an edited job is taken or worked on, it's marked until it's estimated or finished"
    with scenarios, test_tabs {
  set_time_limit(120s)
  play(() => {
    Cast { manager, ana, fay, sam } = cast()
    (number, tab) = (queue_up(fay, ana, "Budget", 2), ana.open_tab("/"))
    expect marked_screens(tab).is_empty()
    change = Edit.of(Wording { title: "Budget" }, Wording { title: "Budget", details: "Ten." })
    _ = fay.send(Server.lists.rewrite(number, change))
    everywhere: List<Text> = ["/", "/work", "/requests/1"]
    expect marked_screens(tab) == everywhere
    expect marked_screens(sam.open_tab("/")).is_empty()

    ana.send(Server.jobs.take_next(number))
    expect marked_screens(tab) == everywhere
    ana.send(Server.jobs.put_back(progress(ana, number)))
    expect marked_screens(tab) == everywhere
    manager.send(Server.jobs.take_next(number))
    manager.send(Server.jobs.hand_over(progress(ana, number), ana.send(Server.account.me()).id))
    expect marked_screens(tab) == everywhere

    if each(true, false) { estimate(ana, number, 2) } else { finish_in(ana, number, 20) }
    expect marked_screens(tab).is_empty()
  })
}

fn marked_screens(tab: BrowserTab) -> List<Text> {
  var marked = List<Text>()
  for address in ["/", "/work", "/requests/1"] {
    tab.visit(address)
    if tab.has_text(css("main"), "Edited since it was put at 2 h") { marked.push(address) }
  }

  marked
}

test "a long list to estimate comes in pages, and doesn't bury another department's"
    with scenarios, test_tabs {
  play(() => {
    Cast { ana, fay, sam, .. } = cast()
    for n in 1..=50 { ask(fay, "Report {n}") }
    ask(sam, "Pipeline")
    tab = ana.open_tab("/work")
    expect tab.texts(css("nav .badge")) == ["51"] and tab.count(css(".unsized li")) == 50
    expect tab.texts(css(".unsized .title"))[1] == "Pipeline"
    tab.click("Next page")
    expect tab.texts(css(".unsized .title")) == ["Report 50"]

    tab.type("Estimate for Report 50", "1")
    tab.click("Set estimate for Report 50")
    expect tab.texts(css("nav .badge")) == ["50"] and tab.count(css(".unsized li")) == 50
    expect not tab.is_visible("Next page")
  })
}

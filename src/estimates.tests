import test_tabs { BrowserTab, css }
import server/scenarios { wait }
import ./account
import ./cast { Cast, cast, finance, signed_in }
import ./desks { play_on_desk_with_odd_rows }
import ./jobs
import ./main { play }
import ./requests
import ./steps {
  as_worded, ask, estimate, hours_used, progress, queue_up, reword, start_job, summary,
}
import ./timesheet
import ./wordings { Wording }

test "an analyst estimates what's needed, starting with each department's top request"
    with scenarios, test_tabs {
  play(() => {
    Cast { ana, fay, sam, .. } = cast()
    for title in ["Budget", "Audit"] { ask(fay, title) }
    ask(sam, "Pipeline")
    tab = ana.open_tab("/work")
    expect tab.texts(css(".unsized .title")) == ["Budget", "Pipeline", "Audit"]
    expect tab.texts(css(".list-place"))
      == ["1st on their list", "1st on their list", "2nd on their list"]
    expect tab.texts(css("nav .badge")) == ["3"]

    tab.type("Estimate for Budget", "0")
    tab.click("Set estimate for Budget")
    expect tab.is_visible("Enter more than 0 hours, and at most 1,000.")
    tab.type("Estimate for Budget", "2.5")
    tab.click("Set estimate for Budget")
    expect tab.texts(css(".unsized .title")) == ["Pipeline", "Audit"]
    tab.visit("/requests/1")
    expect tab.texts(css("dd.estimate")) == ["2.5 h"]
  })
}

test "a request that's edited keeps its estimate, and is listed for another look"
    with scenarios, test_tabs {
  play(() => {
    Cast { ana, fay, .. } = cast()
    number = queue_up(fay, ana, "Budget", 2)
    reword(fay, number, Wording { title: "Budget" })
    expect ana.send(Server.estimates.needed()).items.is_empty()

    reword(fay, number, Wording { title: "Ten budgets" })
    expect ana.open_tab("/work").is_visible("Edited since it was put at 2 h")
    estimate(ana, number, 2)
    expect ana.send(Server.estimates.needed()).items.is_empty()
  })
}

test "an estimate is refused from a lead, or from a screen that's out of date" with scenarios {
  play(() => {
    Cast { manager, ana, fay, .. } = cast()
    number = ask(fay, "Budget")
    estimating = Server.estimates.set(as_worded(number, "Budget"), 1)
    expect fay.send(estimating) fails e and e.message == "Only the reporting team can do that."
    if each(true, false) {
      estimate(manager, number, 8)
    } else {
      reword(fay, number, Wording { title: "Ten budgets" })
    }

    expect ana.send(estimating) fails e and e.code == "changed_elsewhere"
  })
}

test "an estimate can't be less than the hours recorded, though the hours may then pass it"
    with scenarios, test_tabs {
  play(() => {
    Cast { manager, ana, fay, .. } = cast(finance_share: 1)
    start_job(fay, ana, "Budget", 50)
    ana.send(Server.timesheet.record(1, 40))
    too_low = "An estimate can't be less than the 40 h already recorded."
    for teammate in [ana, manager] {
      expect estimate(teammate, 1, 0.01) fails e and e.message == too_low
    }

    tab = ana.open_tab("/requests/1")
    tab.type("Estimate for Budget", "39.99")
    tab.click("Set estimate for Budget")
    expect tab.is_visible(too_low) and hours_used(ana, finance) == 50
    tab.type("Estimate for Budget", "40")
    tab.click("Set estimate for Budget")
    ana.send(Server.timesheet.record(1, 5))
    expect summary(ana, 1).spent == 45 and hours_used(ana, finance) == 40
    expect estimate(ana, 1, 40) fails e and e.message.contains("the 45 h already")
  })
}

test "an analyst whose next job is edited as she takes it reads it, confirms its hours and takes it"
    with scenarios, test_tabs {
  play(() => {
    Cast { ana, fay, .. } = cast()
    (number, tab) = (queue_up(fay, ana, "Budget", 2), ana.open_tab(each("/", "/work")))
    tab.set_network(:late_request(5s))
    tab.click("Take this job")
    reword(fay, number, Wording { title: "Budget", details: "By month." })
    wait(7s)
    expect tab.has_text(css("body"), "That request has been edited since it was estimated.")
    expect ana.send(Server.jobs.mine()).is_empty() and not tab.is_visible("Take this job")
    expect tab.texts(css(".next-job .prose")) == ["By month."]

    tab.type("Estimate for the next job", "2")
    tab.click("Set estimate for the next job")
    tab.click("Take this job")
    expect tab.texts(css("dd.analyst")) == ["ana"] and tab.texts(css("dd.estimate")) == ["2 h"]
    expect not tab.has_text(css("main"), "Edited since")
  })
}

test "the next job isn't estimated on words that changed as the figure was typed"
    with scenarios, test_tabs {
  play(() => {
    Cast { ana, fay, .. } = cast()
    reword(fay, queue_up(fay, ana, "Budget", 2), Wording { title: "Budget", details: "By month." })
    expect fay.open_tab("/").count(css(".next-job form")) == 0
    tab = ana.open_tab("/")
    tab.type("Estimate for the next job", "2")
    reword(fay, 1, Wording { title: "Budget", details: "And a warehouse." })
    wait(each(0s, 5s))
    tab.click("Set estimate for the next job")
    expect summary(ana, 1).needs_another_look
    expect tab.texts(css(".next-job .prose")) == ["And a warehouse."]
  })
}

test "wherever an edited request is taken, it's marked for the team until it's estimated"
    with scenarios, test_tabs {
  set_time_limit(120s)
  play(() => {
    Cast { ana, fay, sam, .. } = cast()
    (number, tab) = (queue_up(fay, ana, "Budget", 2), ana.open_tab("/"))
    expect marked_screens(tab, "2 h").is_empty()
    reword(fay, number, Wording { title: "Budget", details: "Ten." })
    expect marked_screens(tab, "2 h") == everywhere
    expect marked_screens(sam.open_tab("/"), "2 h").is_empty()
    estimate(ana, number, 2)
    expect marked_screens(tab, "2 h").is_empty()
  })
}

test "an old job that's marked as edited keeps the mark until it's estimated or finished"
    with scenarios, test_tabs {
  set_time_limit(120s)
  play_on_desk_with_odd_rows(() => {
    (manager, ana) = (signed_in("manager"), signed_in("ana"))
    expect marked_screens(ana.open_tab("/"), "0.01 h") == everywhere
    ana.send(Server.jobs.hand_over(progress(ana, 1), manager.send(Server.account.me()).id))
    tab = manager.open_tab("/")
    expect marked_screens(tab, "0.01 h") == everywhere

    if each(true, false) {
      tab.type("Estimate for Ten budgets", "50")
      tab.click("Set estimate for Ten budgets")
      expect hours_used(ana, finance) == 50 and marked_screens(tab, "50 h").is_empty()
    } else {
      manager.send(Server.jobs.finish(progress(manager, 1)))
      expect hours_used(ana, finance) == 40 and marked_screens(tab, "0.01 h").is_empty()
    }
  })
}

test "an old job that's marked as edited, and is put back, can't be taken again as it is"
    with scenarios, test_tabs {
  play_on_desk_with_odd_rows(() => {
    manager = signed_in("manager")
    manager.send(Server.timesheet.remove(1, manager.send(Server.requests.one(1)).entries[0].id))
    manager.send(Server.jobs.put_back(progress(manager, 1)))
    expect marked_screens(manager.open_tab("/"), "0.01 h") == everywhere
    expect manager.send(Server.jobs.take_next(1)) fails e
      and e.message.contains("edited since it was estimated")
  })
}

const everywhere: List<Text> = ["/", "/work", "/requests/1"]

fn marked_screens(tab: BrowserTab, hours: Str) -> List<Text> {
  var marked = List<Text>()
  for address in everywhere {
    tab.visit(address)
    if tab.has_text(css("main"), "Edited since it was put at {hours}") { marked.push(address) }
  }

  marked
}

test "a long list to estimate comes in pages, and doesn't bury another department's"
    with scenarios, test_tabs {
  play(() => {
    Cast { ana, fay, sam, .. } = cast()
    for n in 1..=50 { ask(fay, "Report {n}") }
    ask(sam, "Pipeline")
    tab = ana.open_tab("/work")
    expect tab.texts(css("nav .badge")) == ["51"] and tab.count(css(".unsized li")) == 50
    expect tab.texts(css(".unsized .title"))[1] == "Pipeline"
    tab.click("Next page")
    expect tab.texts(css(".unsized .title")) == ["Report 50"]

    tab.type("Estimate for Report 50", "1")
    tab.click("Set estimate for Report 50")
    expect tab.texts(css("nav .badge")) == ["50"] and tab.count(css(".unsized li")) == 50
    expect not tab.is_visible("Next page")
  })
}

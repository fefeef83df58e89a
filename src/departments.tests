import test_tabs { css }
import server/scenarios { wait }
import ./cast { Cast, add_department, cast, invited, sales, signed_in }
import ./desks { busy_desk }
import ./jobs
import ./lists
import ./main { play }
import ./steps { as_worded, ask, finish_in, queue_numbers, queue_up, start_job }
import ./wordings { Wording }

test "a manager adds a department and changes its share" with scenarios, test_tabs {
  play(() => {
    tab = signed_in("manager").open_tab("/")
    tab.click("Add each department")
    tab.click("Add department")
    tab.type("Name", "Finance")
    tab.type("Share", "0")
    tab.click("Add")
    expect tab.is_visible("Enter a whole number from 1 to 100.")
    tab.type("Share", "3")
    tab.click("Add")
    expect tab.texts(css("td.share")) == ["3"]

    tab.click("Manage Finance")
    tab.click("Change name or share")
    tab.type("Share", "5")
    tab.click("Save")
    expect tab.texts(css("td.share")) == ["5"]
  })
}

test "two departments can't have one name, however it's spelled" with scenarios {
  play(() => {
    manager = signed_in("manager")
    (_, second) = (add_department(manager, "Finance", 1), add_department(manager, "Sales", 1))
    taken = "There's already a department called Finance."
    expect add_department(manager, " FINANCE ", 2) fails e and e.message == taken
    renaming = Edit.of(Terms { name: "Sales", share: 1 }, Terms { name: "finance", share: 1 })
    expect manager.send(Server.departments.update(second, renaming)) fails e and e.message == taken
  })
}

test "a share isn't changed by an analyst, or from a screen that's out of date" with scenarios {
  play(() => {
    (manager, (analyst, _)) = (signed_in("manager"), invited("ana"))
    (id, was) = (add_department(manager, "Sales", 1), Terms { name: "Sales", share: 1 })
    raising = Server.departments.update(id, Edit.of(was, Terms { ..was, share: 9 }))
    expect analyst.send(raising) fails e and e.message == "Only a manager can do that."
    _ = manager.send(Server.departments.update(id, Edit.of(was, Terms { ..was, share: 2 })))
    expect manager.send(raising) fails e and e.code == "changed_elsewhere"
  })
}

test "the shares screen sets each share beside the hours used" with scenarios, test_tabs {
  play(() => {
    Cast { ana, sam, .. } = busy_desk()
    finish_in(ana, 1, 7)
    ana.send(Server.jobs.take_next(5))
    ana.send(Server.jobs.take_next(3))
    queue_up(sam, ana, "Leads", 1)
    tab = sam.open_tab("/shares")
    expect tab.texts(css("td .department")) == ["Finance", "Sales"]
    expect tab.texts(css("td.finished")) == ["7 h", "0 h"]
    expect tab.texts(css("td.in-progress")) == ["2 h", "4 h"]
    expect tab.texts(css("td.per-share")) == ["4.5 h", "4 h"]
    expect tab.texts(css("td.queued")) == ["1", "2"]
    expect tab.texts(css("td.split-cell")) == ["69% used, 67% due", "31% used, 33% due"]
    expect tab.attribute(css(".split-gauge.tint-2 .solid"), "style") == "width: 31%;"
    expect tab.attribute(css(".split-gauge.tint-2 i"), "style") == "inset-inline-start: 33%;"
    expect not tab.is_visible("Manage Sales") and not tab.is_visible("Add department")
  })
}

test "a new share reorders the queue at once" with scenarios {
  play(() => {
    (manager, was) = (busy_desk().manager, Terms { name: "Sales", share: 1 })
    _ = manager.send(Server.departments.update(2, Edit.of(was, Terms { ..was, share: 2 })))
    expect queue_numbers(manager) == [5, 6, 3, 4]
  })
}

test "a department is retired only once nothing is open, and can be brought back"
    with scenarios, test_tabs {
  play(() => {
    Cast { manager, sam, .. } = cast()
    number = ask(sam, "Pipeline")
    tab = manager.open_tab("/shares")
    tab.click("Manage Sales")
    tab.click("Retire")
    expect tab.has_text(css("body"), "Sales still has open requests.")

    sam.send(Server.lists.withdraw(as_worded(number, "Pipeline")))
    wait(2s)
    tab.click("Manage Sales")
    tab.click("Retire")
    expect tab.texts(css("td.split-cell")) == ["0% used, 100% due"]
    expect ask(sam, "Churn") fails e and e.message.contains("has been retired")
    tab.click("Bring back Sales")
    expect ask(sam, "Churn") == 2
  })
}

test "a retired department's hours leave Shares, and count again when it's brought back"
    with scenarios, test_tabs {
  play(() => {
    Cast { manager, ana, fay, sam } = cast(finance_share: 1)
    finish_in(ana, start_job(fay, ana, "Budget", 8), 10)
    finish_in(ana, start_job(sam, ana, "Pipeline", 8), 30)
    tab = manager.open_tab("/shares")
    both: List<Text> = ["25% used, 50% due", "75% used, 50% due"]
    expect tab.texts(css("td.split-cell")) == both
    tab.click("Manage Sales")
    tab.click("Retire")
    expect tab.texts(css("td.split-cell")) == ["100% used, 100% due"]
    tab.click("Bring back Sales")
    expect tab.texts(css("td.split-cell")) == both

    (churn, audit) = (queue_up(sam, ana, "Churn", 8), queue_up(fay, ana, "Audit", 8))
    expect queue_numbers(ana) == [audit, churn]
  })
}

test "a retired department's lead is told so, in place of New request" with scenarios, test_tabs {
  play(() => {
    Cast { manager, sam, .. } = cast()
    manager.send(Server.departments.set_retired(sales, true))
    tab = sam.open_tab("/departments/2")
    expect not tab.is_visible("New request") and tab.is_visible(retired_notice)
  })
}

const retired_notice = "Your department has been retired, so it can't add requests."

test "a lead's screens offer to add a request just while one would be accepted, and else say why not"
    with scenarios, test_tabs {
  set_time_limit(120s)
  play(() => {
    Cast { manager, fay, sam, .. } = cast()
    is_retired = each(true, false)
    for step in [true, is_retired] { manager.send(Server.departments.set_retired(sales, step)) }
    for lead in [sam, fay] {
      tab = lead.open_tab("/")
      var offering = List<Text>(), explaining = List<Text>()
      for screen in tab.texts(css(".shell > header nav a")) {
        tab.click(css(".shell > header nav a", text: screen))
        buttons = tab.texts(css("main button, main .button"))
        if buttons.any(it => it.contains("Add") or it.contains("New")) { offering.push(screen) }
        if tab.is_visible(retired_notice) { explaining.push(screen) }
      }

      is_accepted = lead.post_call(Server.lists.add(Wording { title: "Churn" })).status() == 200
      (shown, hidden) = if is_accepted { (offering, explaining) } else { (explaining, offering) }
      expect hidden == [] and shown == ["Queue", "Our list"]
    }
  })
}

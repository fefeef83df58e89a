import test_tabs { css }
import server/scenarios { becomes_true }
import ./cast { Cast, cast }
import ./desks { busy_desk }
import ./jobs
import ./lists
import ./main { play }
import ./rows { Effort, Hours }
import ./steps { ask, finish_in, queue_up, start_job, summary }
import ./timesheet

test "an analyst sees the woven queue, why its first job is first, and takes it"
    with scenarios, test_tabs {
  play(() => {
    tab = busy_desk().ana.open_tab("/")
    expect tab.texts(css(".queue .title")) == ["Pipeline", "Audit", "Cash", "Churn"]
    expect tab.texts(css(".queue .position")) == ["1", "2", "3", "4"]
    expect tab.texts(css(".queue .department")) == ["Sales", "Finance", "Finance", "Sales"]
    expect tab.texts(css("td.estimate")) == ["4 h", "2 h", "10 h", "1.5 h"]
    expect tab.texts(css("td.ahead")) == ["6 h", "10 h", "12 h", "22 h"]
    expect tab.texts(css(".jobs .title")) == ["Budget"]
    expect tab.is_visible(
      "Of the departments waiting, Sales has used the least: 0 h per share, against 3 h for Finance."
    )

    tab.click("Take this job")
    expect tab.texts(css("h1")) == ["Pipeline"] and tab.is_visible("In progress")
    tab.visit("/")
    tab.click("Take this job")
    tab.visit("/")
    expect tab.texts(css(".next-job .title")) == ["Cash"]
    expect tab.is_visible(
      "Finance and Sales are level at 4 h per share, so the older request goes first."
    )
  })
}

test "the drawings are to scale" with scenarios, test_tabs {
  play(() => {
    ana = busy_desk().ana
    ana.send(Server.jobs.take_next(5))
    tab = ana.open_tab("/")
    expect tab.is_visible("3 requests in the queue, 13.5 h in all")
    expect tab.attribute(css(".strand.tint-1:nth-child(2)"), "style") == "flex-grow: 1000;"
    expect tab.attribute(css(".strand.tint-2:nth-child(3)"), "style") == "flex-grow: 150;"
    expect tab.texts(css(".usage .department")) == ["Finance", "Sales"]
    expect not tab.is_visible("not waiting")
    expect tab.texts(css(".usage b")) == ["3 h", "4 h"]
    expect tab.attribute(css(".usage .tint-1 .striped"), "style") == "width: 75%;"
    expect tab.attribute(css(".usage .tint-1 .solid"), "style") == "width: 0%;"
  })
}

test "a lead sees the same queue without others' titles, and it follows their moves"
    with scenarios, test_tabs {
  play(() => {
    Cast { fay, sam, .. } = busy_desk()
    tab = sam.open_tab("/")
    expect tab.texts(css(".queue .title")) == ["Pipeline", "Request #3", "Request #4", "Churn"]
    expect tab.texts(css(".strand:not(.faint)")) == ["1", "4"]
    expect not tab.is_visible("Take this job")

    // Cash now takes Finance to 8 hours per share, so Churn comes before Audit.
    fay.send(Server.lists.move(4, 3))
    expect becomes_true(
      5s,
      () => tab.texts(css(".queue .title")) == ["Pipeline", "Request #4", "Churn", "Request #3"],
    )
  })
}

test "of two analysts who see the same next job, the slower is told that it has gone"
    with scenarios, test_tabs {
  play(() => {
    Cast { manager, ana, fay, .. } = busy_desk()
    (slow, quick) = (ana.open_tab("/"), manager.open_tab("/"))
    slow.set_network(:late_request(2s))
    slow.click("Take this job")
    quick.click("Take this job")
    expect becomes_true(10s, () => slow.has_text(css("body"), "that job is no longer next"))
    expect summary(fay, 3).status is :queued
  })
}

test "an empty queue says what it's waiting for" with scenarios, test_tabs {
  play(() => {
    Cast { ana, fay, .. } = cast()
    ask(fay, "Tax")
    tab = ana.open_tab("/")
    expect tab.is_visible("The queue is empty.")
      and tab.is_visible("1 request is waiting for an estimate.")
    queue_up(fay, ana, "Audit", 2)
    expect becomes_true(
      5s,
      () => tab.is_visible("Finance is the only department with an estimated request waiting."),
    )
  })
}

test "the bars show finished hours, a job's progress, and who isn't waiting"
    with scenarios, test_tabs {
  play(() => {
    ana = busy_desk().ana
    finish_in(ana, 1, 22)
    for number in [5, 6] { ana.send(Server.jobs.take_next(number)) }
    finish_in(ana, 6, 1.5)
    ana.send(Server.timesheet.record(5, 1))

    // Finance is at 11 hours per share. Sales has finished 1.5, and has 4 in progress.
    tab = ana.open_tab("/")
    expect tab.attribute(css(".usage .tint-1 .solid"), "style") == "width: 100%;"
    expect tab.attribute(css(".usage .tint-2 .solid"), "style") == "width: 14%;"
    expect tab.attribute(css(".usage .tint-2 .striped"), "style") == "width: 36%;"
    expect tab.texts(css(".usage .tint-2 small")) == ["not waiting"]
    tab.visit("/work")
    expect tab.attribute(css(".my-job .solid"), "style") == "width: 25%;"
  })
}

test "a close call is explained by figures that differ" with scenarios, test_tabs {
  play(() => {
    expect reason_after(1.99, 1) == [
      "Of the departments waiting, Finance has used the least: 1.99 h on a share of 2, against 1 h on a share of 1 for Sales.",
    ]
  })
}

// Both departments are waiting, and have these hours in progress.
fn reason_after(finance_hours: Effort, sales_hours: Effort) -> List<Text> {
  Cast { ana, fay, sam, .. } = cast()
  start_job(fay, ana, "Budget", finance_hours)
  start_job(sam, ana, "Pipeline", sales_hours)
  for lead in [sam, fay] { queue_up(lead, ana, "Another", 1) }
  sam.open_tab("/").texts(css(".reason"))
}

test "the reason tells of a tie just when there is one, and otherwise shows a difference"
    with scenarios, test_tabs {
  set_time_limit(120s)
  play(() => {
    (finance, sales) = (Hours.units(each(198..=203)), Hours.units(each(100, 101)))
    said = reason_after(finance, sales)[0]
    if finance == sales * 2 {
      expect said.contains("are level")
    } else {
      figures = (said.cut_text(": ").1 else panic("it gives figures")).cut_text(" for ").0
      (first, some(second)) = figures.cut_text(", against ") else panic("it gives two")
      expect first.replace(" per share", "") != second
    }
  })
}

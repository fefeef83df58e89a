// What earlier releases saved still opens, and can be worked on.
import test_tabs { css }
import server/scenarios
import ./account
import ./cast { finance, sales, signed_in }
import ./desks { play_on_desk_with_odd_rows, play_on_desk_with_queue }
import ./jobs
import ./requests
import ./steps { hold, hours_used, progress, queue_numbers, waits }
import ./timesheet

test "a desk with rows that no call can make now opens, and its open requests can be closed"
    with scenarios, test_tabs {
  play_on_desk_with_odd_rows(() => {
    (ana, fay) = (signed_in("ana"), signed_in("fay"))
    expect fay.send(Server.account.me()).name == "Manager" and hours_used(fay, finance) == 0.01
    list = fay.open_tab("/departments/1")
    list.click(css(".ranked .title", text: "Request #2"))
    list.click("Withdraw")
    list.click("Withdraw it")

    work = ana.open_tab("/work")
    work.click("Finish Ten budgets")
    work.click("Finish job")
    work.visit("/requests")
    expect work.texts(css("td .badge")) == ["Withdrawn", "Finished"]
    expect hours_used(fay, finance) == 40
  })
}

test "a desk from before holds opens with the same queue, waits and used hours" with scenarios {
  play_on_desk_with_queue(() => {
    ana = signed_in("ana")
    expect queue_numbers(ana) == [5, 4, 3]
    expect waits(ana) == ["16 h, 2 days", "28 h, 4 days", "32 h, 4 days"]
    expect hours_used(ana, finance) == 5 and hours_used(ana, sales) == 16
    expect ana.send(Server.requests.all()).map(it => it.status)
      == [:finished, :in_progress, :queued, :queued, :queued, :unestimated]
  })
}

test "a job that an earlier release started can be held, and called off once it has hours"
    with scenarios {
  play_on_desk_with_queue(() => {
    (manager, ana) = (signed_in("manager"), signed_in("ana"))
    hold(ana, 2)
    expect waits(ana) == ["0 h, 0 days", "12 h, 2 days", "16 h, 2 days"]
    expect manager.send(Server.jobs.call_off(progress(ana, 2), "No data")) fails e
      and e.message.contains("put it back and decline it")

    ana.send(Server.timesheet.record(2, 3))
    manager.send(Server.jobs.call_off(progress(ana, 2), "No data"))
    expect hours_used(ana, sales) == 3 and queue_numbers(ana) == [4, 5, 3]
  })
}

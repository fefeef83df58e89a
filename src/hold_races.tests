// Two people act on one hold at about the same time.
import tasks
import test_tabs { css }
import server/scenarios { becomes_true, kill, wait }
import ./cast { Cast, finance }
import ./desks { long_job }
import ./history
import ./holds
import ./jobs
import ./main { play }
import ./steps { end_hold, hold, hold_id, progress }

test "of two calls about a hold that arrive at once and can't both stand, just one goes through"
    with scenarios {
  set_time_limit(120s)
  play(() => {
    Cast { manager, ana, fay, sam } = long_job()
    race = each(0..4)
    if race == 3 { hold(ana, 1) }
    racing = match race {
      0 => [sam.new_call(Server.holds.start(2, "Why?")), ana.new_call(Server.jobs.take_next(2))]
      1 => [
        manager.new_call(Server.holds.start(1, "Why?")),
        ana.new_call(Server.jobs.finish(progress(ana, 1))),
      ]
      2 => [
        fay.new_call(Server.holds.start(3, "Why?")),
        manager.new_call(Server.holds.start(3, "How?")),
      ]
      else => [
        fay.new_call(Server.holds.end(1, hold_id(fay, 1))),
        ana.new_call(Server.holds.end(1, hold_id(ana, 1))),
      ]
    }

    simulate(only: [], () => {
      statuses = tasks.map_index(racing.size, i => racing[i].send().status()).sorted()
      expect statuses[0] == 200 and statuses[1] is 400 | 403
    })
  })
}

test "an answer stays under its own question when that hold ends while it's being typed"
    with scenarios, test_tabs {
  play(() => {
    Cast { ana, fay, .. } = long_job()
    hold(ana, 1, "Which ledger?")
    tab = fay.open_tab("/requests/1")
    tab.type("Your answer on request #1", "The UK one")
    end_hold(ana, 1)
    expect becomes_true(5s, () => tab.is_visible("This hold has ended. Here's what you typed."))
    expect tab.texts(css(".holds h2")) == ["Your unsent answer"]
    tab.click("End the hold on request #1")
    expect tab.is_visible("That request isn't on hold any more.")

    hold(ana, 1, "Which year?")
    expect becomes_true(5s, () => tab.texts(css(".question")) == ["Which ledger?", "Which year?"])
    expect tab.value(css(".gone textarea")) == "The UK one"
    expect tab.value(css(".hold:not(.gone) textarea")) == ""
    tab.click("Discard my answer")
    expect tab.texts(css(".question")) == ["Which year?"]
  })
}

test "an answer that arrives after its hold was replaced is refused, and isn't lost"
    with scenarios, test_tabs {
  play(() => {
    Cast { ana, fay, .. } = long_job()
    hold(ana, 1, "Which ledger?")
    tab = fay.open_tab(each("/departments/1", "/requests/1"))
    tab.type("Your answer on request #1", "The UK one")
    tab.set_network(:late_request(5s))
    tab.click("End the hold on request #1")
    tab.set_network(:ok)
    end_hold(ana, 1)
    wait(each(0s, 2s))
    hold(ana, 1, "Which year?")
    wait(15s)
    expect tab.is_visible(
      "That hold has already ended, and there's now a new one. Read that first."
    )
    expect tab.texts(css(".question")) == ["Which ledger?", "Which year?"]
    expect tab.value(css(".gone textarea")) == "The UK one"

    kill()
    scenarios.start([])
    expect fay.send(Server.holds.in_department(finance)).items.map(it => it.question)
      == ["Which year?"]
    expect fay.send(Server.history.of_request(1)).items.all(it => it.note != "The UK one")
  })
}

test "a lead who ends a hold too late, with no answer, is told why it's refused"
    with scenarios, test_tabs {
  play(() => {
    Cast { ana, fay, .. } = long_job()
    hold(ana, 1, "Which ledger?")
    tab = fay.open_tab("/departments/1")
    tab.set_network(:late_request(5s))
    tab.click("End the hold on request #1")
    tab.set_network(:ok)
    end_hold(ana, 1)
    hold(ana, 1, "Which year?")
    expect becomes_true(15s, () => tab.has_text(css("body"), "That hold has already ended"))
    wait(1m)
    expect tab.texts(css(".question")) == ["Which year?"]
  })
}

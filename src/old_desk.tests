// Desks that earlier releases saved.
import test_tabs { css }
import server/scenarios { anonymous, checkpoint }
import ./account { mailed_code, signed_in }
import ./cast { finance, hours_used, queue_numbers, sales, waits }
import ./holds { hold }
import ./jobs { progress }
import ./main { play_on }
import ./reset
import ./requests
import ./timesheet

// The release at commit 7af6503 saved this, with rows that no call can make now.
// - Ana's job 1, "Ten budgets", has the edited mark, 40 hours and an estimate of 0.01.
// - Request 2 is waiting, and its title is just U+200E.
// - Fay leads Finance, and has named herself "Manager".
const old_desk = embed "../test/old_desk/"

// The release at commit 193aad6 saved this. Both shares are 1, and the pace is 40 hours a week.
// - Ana finished Finance's 1 in 5 hours, and has started Sales's 2 (16 hours) but recorded none.
// - Finance's list is 5 (12 hours), 3 (8 hours) and 6 (no estimate). Sales's is 4 (4 hours).
const desk_before_holds = embed "../test/desk_before_holds/"

pub fn play_on_old_desk(scene: fn()) { play_on_saved(old_desk, scene) }

fn play_on_saved(saved_files: [(Str, [u8])], scene: fn()) {
  paths = saved_files.map(((name, _)) => "data/{name}")
  play_on(List.filled_by(paths.size, i => (paths[i][..], saved_files[i].1)), () => {
    // A scene can't check a real password hash, so each of them chooses their password again.
    for name in ["manager", "ana", "fay"] {
      since = checkpoint()
      anonymous().send(Server.reset.send_link("{name}@example.com"))
      anonymous().send(Server.reset.set_password(mailed_code(name, since), "a-password"))
    }

    scene()
  })
}

test "the old desk starts, its request can be withdrawn, and its job can be finished"
    with scenarios, test_tabs {
  play_on_old_desk(() => {
    (ana, fay) = (signed_in("ana"), signed_in("fay"))
    expect fay.send(Server.account.me()).name == "Manager" and hours_used(fay, finance) == 0.01
    list = fay.open_tab("/departments/1")
    list.click(css(".ranked .title", text: "Request #2"))
    list.click("Withdraw")
    list.click("Withdraw it")

    work = ana.open_tab("/work")
    work.click("Finish Ten budgets")
    work.click("Finish job")
    work.visit("/requests")
    expect work.texts(css("td .badge")) == ["Withdrawn", "Finished"]
    expect hours_used(fay, finance) == 40
  })
}

test "a desk from before holds opens with the same queue, waits and used hours" with scenarios {
  play_on_saved(desk_before_holds, () => {
    ana = signed_in("ana")
    expect queue_numbers(ana) == [5, 4, 3]
    expect waits(ana) == ["16 h, 2 days", "28 h, 4 days", "32 h, 4 days"]
    expect hours_used(ana, finance) == 5 and hours_used(ana, sales) == 16
    expect ana.send(Server.requests.all()).map(it => it.status)
      == [:finished, :in_progress, :queued, :queued, :queued, :unestimated]
  })
}

test "its running job can be held, and then called off once it has hours" with scenarios {
  play_on_saved(desk_before_holds, () => {
    (manager, ana) = (signed_in("manager"), signed_in("ana"))
    hold(ana, 2)
    expect waits(ana) == ["0 h, 0 days", "12 h, 2 days", "16 h, 2 days"]
    expect manager.send(Server.jobs.call_off(progress(ana, 2), "No data")) fails e
      and e.message.contains("put it back and decline it")

    ana.send(Server.timesheet.record(2, 3))
    manager.send(Server.jobs.call_off(progress(ana, 2), "No data"))
    expect hours_used(ana, sales) == 3 and queue_numbers(ana) == [4, 5, 3]
  })
}

// A desk that the release at commit 7af6503 saved, with rows that no call can make now.
// - Ana's job 1, "Ten budgets", has the edited mark, 40 hours and an estimate of 0.01.
// - Request 2 is waiting, and its title is just U+200E.
// - Fay leads Finance, and has named herself "Manager".
import test_tabs { css }
import server/scenarios { anonymous, checkpoint }
import ./account { mailed_code, signed_in }
import ./cast { finance, hours_used }
import ./main { play_on }
import ./reset

const saved_files = embed "../test/old_desk/"

pub fn play_on_old_desk(scene: fn()) {
  paths = saved_files.map(((name, _)) => "data/{name}")
  play_on(List.filled_by(paths.size, i => (paths[i][..], saved_files[i].1)), () => {
    // A scene can't check a real password hash, so each of them chooses their password again.
    for name in ["manager", "ana", "fay"] {
      since = checkpoint()
      anonymous().send(Server.reset.send_link("{name}@example.com"))
      anonymous().send(Server.reset.set_password(mailed_code(name, since), "a-password"))
    }

    scene()
  })
}

test "the old desk starts, its request can be withdrawn, and its job can be finished"
    with scenarios, test_tabs {
  play_on_old_desk(() => {
    (ana, fay) = (signed_in("ana"), signed_in("fay"))
    expect fay.send(Server.account.me()).name == "Manager" and hours_used(fay, finance) == 0.01
    list = fay.open_tab("/departments/1")
    list.click("Request #2")
    list.click("Withdraw")
    list.click("Withdraw it")

    work = ana.open_tab("/work")
    work.click("Finish Ten budgets")
    work.click("Finish job")
    work.visit("/requests")
    expect work.texts(css("td .badge")) == ["Withdrawn", "Finished"]
    expect hours_used(fay, finance) == 40
  })
}

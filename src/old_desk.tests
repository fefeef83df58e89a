// A desk that the release at commit 7af6503 saved, with rows that later rules keep a call from
// making. Ana's job 1, "Ten budgets", has the edited mark, 40 hours and an estimate of 0.01. Request
// 2 is waiting, and its title is just U+200E. Fay leads Finance, and has named herself "Manager".
import server/scenarios { anonymous, checkpoint }
import ./account { mailed_code }
import ./main { play_on }
import ./reset

const saved_files = embed "../test/old_desk/"

pub fn play_on_old_desk(scene: fn()) {
  paths = saved_files.map(((name, _)) => "data/{name}")
  play_on(List.filled_by(paths.size, i => (paths[i][..], saved_files[i].1)), () => {
    // A scene can't check a real password hash, so each of them chooses their password again.
    for name in ["manager", "ana", "fay"] {
      since = checkpoint()
      anonymous().send(Server.reset.send_link("{name}@example.com"))
      anonymous().send(Server.reset.set_password(mailed_code(name, since), "a-password"))
    }

    scene()
  })
}

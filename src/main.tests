// Scenes run the real main on a simulated network, disk and clock.
import test_tabs { open_tab }
import server/scenarios { anonymous, kill, start }
import ./board
import ./cast { signed_in }  // so that stet eval has it
import ./showcase { showcase }

// Starts the server and runs a scene.
pub fn play(scene: fn()) { play_on([], scene) }

// The same, with these files already on the disk.
pub fn play_on(files: [(Str, [u8])], scene: fn()) {
  settings: [Str] = [
    "ADMIN_EMAIL=manager@example.com",
    "ADMIN_PASSWORD=a-password",
    "SMTP={scenarios.mail_relay_address("smtp")}",
    "MAIL_FROM=app@example.com",
    "SITE_URL=https://app.example",
  ]

  scenarios.run(main, settings: settings, files: files, scene)
}

test "a busy desk is just as it was after the server is killed" with scenarios {
  play(() => {
    ana = showcase().ana
    before = ana.send(Server.board.get())
    expect before.queue.size == 8 and before.in_progress.size == 2
    kill()
    start([])
    expect ana.send(Server.board.get()) == before
  })
}

test "the server starts with no settings, and shows a visitor only the way in"
    with scenarios, test_tabs {
  scenarios.run(main, () => {
    expect open_tab("/").is_visible("Sign in")
    expect anonymous().send(Server.board.get()) fails e and e.kind is :signed_out
  })
}

// Scenes run the real main on a simulated network, disk and clock.
import server/scenarios
import server/scenarios { checkpoint, start, wait }
import ./people
import ./helpers/users { joined, signed_in }  // `joined` is so that stet eval has it.

// Starts the server and runs a scene. Put any settings that the server needs here, as in "LIMIT=5".
pub fn play(scene: fn()) { play_on([], scene) }

// The same, on a disk that starts with these files.
pub fn play_on(files: [(Str, [u8])], scene: fn()) {
  settings: [Str] = [
    "ADMIN_EMAIL=admin@example.com",
    "ADMIN_PASSWORD=a-password",
    "SMTP={scenarios.mail_relay_address("smtp")}",
    "MAIL_FROM=app@example.com",
    "SITE_URL=https://app.example",
  ]

  scenarios.run(main, settings: settings, files: files, scene)
}

test "the server won't add an admin at josé@example.com, and says which setting is wrong"
    with scenarios {
  settings: [Str] = ["ADMIN_EMAIL=josé@example.com", "ADMIN_PASSWORD=a-password"]
  scenarios.run(main, autostart: false, settings: settings, () => {
    since = checkpoint()
    start([])
    wait(5s)
    expect since.exit_codes() == [2] and since.was_logged("ADMIN_EMAIL: use an address")
    start(["ADMIN_EMAIL=admin@example.com"])
    wait(5s)
    expect signed_in("admin").send(Server.people.list()).map(it => it.email)
      == ["admin@example.com"]
  })
}

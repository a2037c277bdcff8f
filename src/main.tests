// Scenes run the real main on a simulated network, disk and clock.
import server/scenarios
import ./helpers/users { joined, signed_in }  // These are so that stet eval has them.

// Starts the server and runs a scene. Its admin is `signed_in("admin")`.
pub fn play(scene: fn()) { play_on([], scene) }

// The same, on a disk that starts with these files.
pub fn play_on(files: [(Str, [u8])], scene: fn()) {
  settings: [Str] = [
    "ADMIN_EMAIL=admin@example.com",
    "ADMIN_PASSWORD=a-password",
    "SMTP={scenarios.mail_relay_address("smtp")}",
    "MAIL_FROM=app@example.com",
    "SITE_URL=https://app.example",
  ]

  scenarios.run(main, settings: settings, files: files, scene)
}

// For a scene that starts the server itself, with only these settings.
pub fn play_unstarted(settings: [Str], scene: fn()) {
  scenarios.run(main, autostart: false, settings: settings, scene)
}

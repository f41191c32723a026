// Scenes run the real main on a simulated network, disk and clock.
import server/scenarios
import ../share/samples { at }
import ./scenes/users { joined, signed_in }  // so that stet eval has them

// Starts the server, with an admin and a mail relay, and runs a scene.
pub fn play(scene: fn()) {
  settings: [Str] = [
    "ADMIN_EMAIL=admin@example.com",
    "ADMIN_PASSWORD=a-password",
    "SMTP={scenarios.mail_relay_address("smtp")}",
    "MAIL_FROM=app@example.com",
    "SITE_URL=https://app.example",
  ]

  scenarios.run(main, settings: settings, scene)
}

pub fn wait_until(time_of_day: Str) { scenarios.wait(at(time_of_day) - Clock.now()) }

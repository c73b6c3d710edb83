// Scenes run the real main on a simulated network, disk and clock.
import server/scenarios
import ./account { joined }  // so that stet eval has it

// Starts the server and runs a scene. That begins on Monday, March 1, 2027, just after 09:00 UTC.
pub fn play(scene: fn()) { play_in_zone("UTC0", scene) }

pub fn play_in_zone(time_zone: Str, scene: fn()) { play_program(main, time_zone, scene) }

pub fn play_program(program: concurrent fn() -> u8, time_zone: Str, scene: fn()) {
  settings: [Str] = [
    "TZ={time_zone}",
    "ADMIN_EMAIL=admin@example.com",
    "ADMIN_PASSWORD=a-password",
    "SMTP={scenarios.mail_relay_address("smtp")}",
    "MAIL_FROM=app@example.com",
    "SITE_URL=https://app.example",
  ]

  scenarios.run(program, settings: settings, scene)
}

// Scenes run the real main on a simulated network, disk and clock.
import server/scenarios
import ./helpers/accounts { joined }  // so that stet eval has it

// Starts the server and runs a scene.
pub fn play(scene: fn()) { play_on(main, scene) }

// The same, but a change may only write 4 KiB if the server starts before `until`.
pub fn play_cramped(until: Moment, scene: fn()) {
  cramped = saved_state.Options { ..state.store_options, max_change_bytes: 4096 }
  play_on(() => {
    if Clock.now() >= until { return main() }
    serve(cramped) catch e { panic("the server failed: {e}") }
    0
  }, scene)
}

// Every scene has an admin, and a mail relay whose mail it can read.
fn play_on(server: concurrent fn() -> u8, scene: fn()) {
  settings: [Str] = [
    "ADMIN_EMAIL=admin@example.com",
    "ADMIN_PASSWORD=a-password",
    "SMTP={scenarios.mail_relay_address("smtp")}",
    "MAIL_FROM=app@example.com",
    "SITE_URL=https://app.example",
  ]

  scenarios.run(server, settings: settings, scene)
}

// Scenes run the real main on a simulated network, disk and clock.
import server/scenarios
import ./account { signed_in }
import ./town

pub fn usual_settings() -> List<Text> {
  [
    "ADMIN_EMAIL=clerk@example.com",
    "ADMIN_PASSWORD=a-password",
    "SMTP={scenarios.mail_relay_address("smtp")}",
    "MAIL_FROM=app@example.com",
    "SITE_URL=https://app.example",
  ]
}

// Starts the server and runs a scene.
pub fn play(scene: fn()) { scenarios.run(main, settings: usual_settings(), scene) }

// The same, once the clerk has set the register up.
pub fn play_in_town(scene: fn()) {
  play(() => {
    signed_in("clerk").send(Server.town.set_up("Larkspur", 2028))
    scene()
  })
}

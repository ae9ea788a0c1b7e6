// Scenes run the real main on a simulated network, disk and clock.
import server/scenarios

// Starts the server, with an admin and a mail relay, and runs a scene.
pub fn play(scene: fn()) {
  scenarios.run(main, settings: usual_settings().map(it => it[..]), scene)
}

pub fn play_without(setting: Str, scene: fn()) {
  others = usual_settings().filter(it => not it.starts_with("{setting}="))
  scenarios.run(main, settings: others.map(it => it[..]), scene)
}

fn usual_settings() -> List<Text> {
  [
    "ADMIN_EMAIL=admin@example.com",
    "ADMIN_PASSWORD=a-password",
    "SMTP={scenarios.mail_relay_address("smtp")}",
    "MAIL_FROM=app@example.com",
    "SITE_URL=https://app.example",
  ]
}

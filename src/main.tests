// Scenes run the real main on a simulated network, disk and clock.
import server/rules
import server/scenarios
import ./scenes { joined }  // so that stet eval has it

// Starts the server and runs a scene.
pub fn play(scene: fn()) { scenarios.run(main, settings: scene_settings(), scene) }

// In this scene, `start(["SHUT_OUT=bo"])` disables Bo and leaves his household as it is, which
// older builds did.
pub fn play_with_old_data(scene: fn()) {
  scenarios.run(main_on_old_data, settings: scene_settings(), scene)
}

fn main_on_old_data() -> u8 {
  if Env.get("SHUT_OUT") is some(name) {
    _ = shut_out(name) catch _ { return 1 }
  }

  main()
}

fn shut_out(name: Str) {
  with saved_state.Store = database.open(state.store_options) {
    id = database.members().by_name("{name}@example.com")?.id else panic("no such account")
    database.change(
      rules.no_caller(),
      (_, tx) => members.disable(edit tx, id, members.allowed_by_app(), database),
    )
    database.close()
  }
}

fn scene_settings() -> List<Text> {
  [
    "ADMIN_EMAIL=admin@example.com",
    "ADMIN_PASSWORD=a-password",
    "SMTP={scenarios.mail_relay_address("smtp")}",
    "MAIL_FROM=app@example.com",
    "SITE_URL=https://app.example",
  ]
}

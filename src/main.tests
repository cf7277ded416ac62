// Scenes run the real main on a simulated network, disk and clock.
import test_tabs { css, open_tab }
import server/rules
import server/scenarios
import ./inbox { mailed_code }
import ./scenes { joined, mar_5, mar_12, sign_in_by_form }  // `joined` is for stet eval.

// Starts the server and runs a scene.
pub fn play(scene: fn()) { scenarios.run(main, settings: scene_settings(), scene) }

// In this scene, `start(["SHUT_OUT=bo"])` disables Bo and leaves his household as it is, which
// older builds did.
pub fn play_with_old_data(scene: fn()) {
  scenarios.run(main_on_old_data, settings: scene_settings(), scene)
}

fn main_on_old_data() -> u8 {
  if Env.get("SHUT_OUT") is some(name) {
    _ = shut_out(name) catch _ { return 1 }
  }

  main()
}

fn shut_out(name: Str) {
  with saved_state.Store = database.open(state.store_options) {
    id = database.members().by_name("{name}@example.com")?.id else panic("no such account")
    database.change(
      rules.no_caller(),
      (_, tx) => members.disable(edit tx, id, members.allowed_by_app(), database),
    )
    database.close()
  }
}

fn scene_settings() -> List<Text> {
  [
    "ADMIN_EMAIL=admin@example.com",
    "ADMIN_PASSWORD=a-password",
    "SMTP={scenarios.mail_relay_address("smtp")}",
    "MAIL_FROM=app@example.com",
    "SITE_URL=https://app.example",
  ]
}

test "README.md's example leads from a new server to an agreed swap" with scenarios, test_tabs {
  play(() => {
    anns = open_tab("/")
    sign_in_by_form(anns, "admin", "a-password")
    anns.click("Organize")
    anns.click("Set up the school")
    anns.type("School's name", "Maple Street")
    anns.click("Save")
    anns.click("Closures")
    for day in [mar_5, mar_12] {
      anns.type("Reason", "Training")
      anns.type("First day", "{day}")
      anns.click("Add to the list")
    }

    anns.click("Home")
    anns.type("Household name", "Ann")
    anns.type("Number of children", "2")
    anns.click("Join the swap")
    anns.click("Your days")
    anns.click("We could host on Fri, Mar 5")
    anns.click("We need cover on Fri, Mar 12")

    (bos, since) = (open_tab("/", browser: "private"), scenarios.checkpoint())
    bos.click("Create an account")
    bos.type("Email", "bo@example.com")
    bos.type("Name", "Bo")
    bos.type("Password", "another-password")
    bos.click("Join")
    bos.type("Code", mailed_code("bo", since))
    bos.click("Join")
    bos.type("Household name", "Bo")
    bos.type("Number of children", "1")
    bos.click("Ask to join")
    bos.click("Your days")
    bos.click("We need cover on Fri, Mar 5")
    bos.click("We could host on Fri, Mar 12")

    anns.click(css("nav a[href='/organize']"))
    anns.click(css("nav a[href='/organize/households']"))
    anns.click("Let in Bo")
    anns.click("Find a swap")
    anns.click("Propose to Bo for Fri, Mar 12")
    anns.click("Send proposal")
    bos.click("Home")
    bos.click("Accept Ann, Mar 5 for Mar 12")

    for tab in [anns, bos] {
      tab.click("Swaps")
      expect tab.texts(css("main h2")) == ["Agreed"]
    }

    expect anns.texts(css(".leg :is(small, b)")) == [
      "They host your 2 children",
      "Fri, Mar 12, 2027",
      "You host their 1 child",
      "Fri, Mar 5, 2027",
    ]
  })
}

// Scenes run the real main on a simulated network, disk and clock.
import test_tabs { css }
import server/scenarios { TestClient }
import ./account { joined, signed_in }

// Starts the server and runs a scene. Put any settings that the server needs here, as in "LIMIT=5".
pub fn play(scene: fn()) {
  settings: [Str] = [
    "ADMIN_EMAIL=admin@example.com",
    "ADMIN_PASSWORD=a-password",
    "SMTP={scenarios.mail_relay_address("smtp")}",
    "MAIL_FROM=app@example.com",
    "SITE_URL=https://app.example",
  ]

  scenarios.run(main, settings: settings, scene)
}

test "each link in the top bar opens its screen, and moves the focus to its heading"
    with scenarios, test_tabs {
  play(() => {
    follow_links(joined("ann"), ["Practice", "Your progress"])
    follow_links(signed_in("admin"), ["Practice", "Exercises", "Learners", "People"])
  })
}

fn follow_links(user: TestClient, labels: List<Text>) {
  tab = user.open_tab("/account")
  expect tab.texts(css("nav a")) == labels
  for label in labels {
    tab.click(label)
    expect tab.texts(css("h1, [aria-current=page]")) == [label, label]
    expect tab.is_focused(css("h1"))
  }
}

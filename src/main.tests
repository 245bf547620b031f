import test_tabs { css }
import server/scenarios { TestClient }
import ./helpers { joined, play, signed_in }

test "each link in the top bar opens its screen, and moves the focus to its heading"
    with scenarios, test_tabs {
  play(() => {
    follow_links(joined("ann"), ["Practice", "Your progress"])
    follow_links(signed_in("admin"), ["Practice", "Exercises", "Learners", "People"])
  })
}

fn follow_links(user: TestClient, labels: List<Text>) {
  tab = user.open_tab("/account")
  expect tab.texts(css("nav a")) == labels
  for label in labels {
    tab.click(label)
    expect tab.texts(css("h1, [aria-current=page]")) == [label, label]
    expect tab.is_focused(css("h1"))
  }
}

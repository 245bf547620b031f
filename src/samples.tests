import test_tabs { css }
import server/scenarios
import ../share/shortest
import ./account { joined, signed_in }
import ./main { play }

fn solved(sample: Details) -> Text {
  shortest.route(exercises.content_of(sample).page).map(move => move.label).join(", ")
}

test "each sample's shortest route shows the idea that it's there to teach" {
  expect solved(library) == "Next heading, Next heading, Next heading, Next item, Next item"
  expect solved(ferry) == "Next heading, Next heading, Next link"
  expect solved(pharmacy) == "Next field, Next field, Next field"
  expect solved(recipe) == "Next field, Previous heading, Previous item"
  expect solved(shop) == "Previous link, Previous link"
}

test "a tutor loads the samples once, and learners get them in order" with scenarios, test_tabs {
  play(() => {
    tutor = signed_in("admin")
    tutor.open_tab("/exercises").click("Publish five sample exercises")
    tutor.send(Server.exercises.add_samples())
    expect joined("ann").open_tab("/").texts(css("h3")) == [
      "The town library",
      "The island ferry",
      "A prescription refill",
      "Lentil soup",
      "Returning a radio",
    ]
  })
}

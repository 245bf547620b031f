import test_tabs { css }
import server/scenarios
import ../share/shortest
import ./helpers { joined, play, signed_in }

fn solved(sample: Details) -> Text {
  shortest.route(exercises.content_of(sample).page).map(move => move.label).join(", ")
}

test "each sample's shortest route shows the idea that it's there to teach" {
  expect solved(library) == "Next heading, Next heading, Next heading, Next item, Next item"
  expect solved(ferry) == "Next heading, Next heading, Next link"
  expect solved(pharmacy) == "Next field, Next field, Next field"
  expect solved(recipe) == "Next field, Previous heading, Previous item"
  expect solved(shop) == "Previous link, Previous link"
  expect solved(newspaper)
    == "Next heading level 2, Next heading level 2, Next heading level 2, Next heading, Next heading"
}

test "the newspaper's shortest route needs a jump by level" {
  page = exercises.content_of(Details { ..newspaper, jumps: Jumps {} }).page
  expect shortest.route(page).size == 11
}

test "a tutor loads the samples once, and learners get them in order" with scenarios, test_tabs {
  play(() => {
    tutor = signed_in("admin")
    tutor.open_tab("/exercises").click("Publish six sample exercises")
    tutor.send(Server.exercises.add_samples())
    expect joined("ann").open_tab("/").texts(css("h3")) == [
      "The town library",
      "The island ferry",
      "A prescription refill",
      "Lentil soup",
      "Returning a radio",
      "The morning paper",
    ]
  })
}

import test_tabs { css }
import server/scenarios
import ../share/shortest
import ./helpers { joined, play, signed_in }

fn solved(sample: Details) -> Text {
  shortest.route(exercises.content_of(sample).page).map(move => move.label).join(", ")
}

test "each sample's shortest route shows the idea that it's there to teach" {
  expect solved(library) == "Next heading, Next heading, Next heading, Next item, Next item"
  expect solved(ferry) == "Next heading, Next heading, Next link"
  expect solved(pharmacy) == "Next field, Next field, Next field"
  expect solved(recipe) == "Next field, Previous heading, Previous item"
  expect solved(shop) == "Previous link, Previous link"
  expect solved(newspaper)
    == "Next heading level 2, Next heading level 2, Next heading level 2, Next heading, Next heading"
}

test "the newspaper's shortest route needs a jump by level" {
  page = exercises.content_of(Details { ..newspaper, jumps: Jumps {} }).page
  expect shortest.route(page).size == 11
}

test "a tutor loads the samples once, and learners get them in order" with scenarios, test_tabs {
  play(() => {
    tutor = signed_in("admin")
    tutor.open_tab("/exercises").click("Publish six sample exercises")
    tutor.send(Server.exercises.add_samples())
    expect joined("ann").open_tab("/").texts(css("h3")) == [
      "The town library",
      "The island ferry",
      "A prescription refill",
      "Lentil soup",
      "Returning a radio",
      "The morning paper",
    ]
  })
}

test "the example in README.md runs as shown" with scenarios, test_tabs {
  play(() => {
    tab = signed_in("admin").open_tab("/")
    for label in ["Exercises", "Publish six sample exercises", "Practice"] { tab.click(label) }
    tab.click("Start The town library")
    expect tab.is_visible("Your target is the text “Saturday, 10 am to 4 pm”")
    for (label, times) in [("Next item", 1), ("Next heading", 3), ("Next item", 2)] {
      for _ in 0..times { tab.click(label) }
    }

    expect tab.texts(css("h1")) == ["Target reached in 6 moves. The shortest route takes 5."]
    expect tab.texts(css(".directions li")) == [
      "Next heading 3 times, to the heading “Opening hours”.",
      "Next item twice, to the text “Saturday, 10 am to 4 pm”.",
    ]
  })
}

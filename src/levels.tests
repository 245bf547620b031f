// Scenes in which headings have levels, and a learner jumps by them.
import test_tabs { BrowserTab, css }
import server/scenarios { TestClient }
import ../share/pretend_page { Jumps }
import ./exercises { Details }
import ./helpers {
  ann_practicing, every_button, joined, play, publish, rows_of, signed_in, speech, walk,
}
import ./samples
import ./practice

const news = Details {
  title: "News",
  lines: """
    link: Home
    h1: Daily News
    h2: Town
    h3: Bridge reopens
    text: Traffic is back
    h3: School fair
    heading: Advertisement
    h3: New bus route
    h2: Sport
    h3: Rovers win
    text: Two goals to nil
    h3: Swim gala
    h2: Weather
    text: Rain by noon
    """,
  target: "text: Rain by noon",
  jumps: Jumps { links: false, fields: false, level_2: true, level_3: true },
}

fn news_with(jumps: Jumps) -> Details { Details { ..news, jumps } }

fn buttons(tab: BrowserTab) -> List<Text> {
  List.filled_by(
    tab.count(css(".pad button")),
    index => tab.name_of(css(".pad button:nth-child({index + 1})")),
  )
}

// The rows of the learner's table of habits, but for those with no shortcut taken or missed.
fn habits_met(learner: TestClient) -> List<Text> {
  rows = rows_of(learner.open_tab("/progress").texts(css(".habits td")), 4)
  expect rows.size == 8
  rows.filter(row => not row.ends_with(" | Not needed yet | 0 | 0"))
}

fn go_by_every_heading(tab: BrowserTab) {
  for _ in 0..10 { tab.click("Next heading") }
  tab.click("Next item")
}

test "a learner who stops at every heading neglects the jump by level" with scenarios, test_tabs {
  play(() => {
    (ann, tab) = ann_practicing(news)
    expect tab.has_text(
      css("main"),
      "Jumps by heading, heading level 2 and heading level 3, which stop",
    )
    go_by_every_heading(tab)
    expect tab.texts(css("h1")) == ["Target reached in 11 moves. The shortest route takes 4."]
    expect tab.texts(css(".directions li")) == [
      "Next heading level 2, 3 times, to the level 2 heading “Weather”.",
      "Next item, to the text “Rain by noon”.",
    ]

    trail = tab.texts(css(".trail li"))
    expect trail[1] == "Next heading. Heading level 2: Town."
    expect trail[4] == "Next heading. Heading: Advertisement."
    expect tab.texts(css(".advice")) == ["Town", "Sport", "Weather"].map(section => {
      "Quicker: Next heading level 2 would have gone to the level 2 heading “{section}”."
    })

    expect tab.texts(css(".outline li"))[2] == "Heading level 2: Town Shortest route, move 1"
    expect habits_met(ann) == ["Next heading by level | Neglected | 0 | 3"]
    expect signed_in("admin").open_tab("/learners").texts(css("td"))
      == ["ann", "Next heading by level missed 3 of 3", "1"]
  })
}

test "a level's digit jumps to it, and all levels count as one habit" with scenarios, test_tabs {
  play(() => {
    (learner, tab) = ann_practicing(news)
    for key in ["3", "2", "2", "down"] { tab.press_in("Next item", key) }
    expect tab.texts(css("h1")) == ["Target reached in 4 moves. No route is shorter!"]
    expect tab.texts(css(".trail li")) == [
      "Next heading level 3. Heading level 3: Bridge reopens.",
      "Next heading level 2. Heading level 2: Sport.",
      "Next heading level 2. Heading level 2: Weather.",
      "Next item. Text: Rain by noon.",
    ]
    expect habits_met(learner) == ["Next heading by level | In use | 3 | 0"]
  })
}

test "a level that the page lacks counts, one that's off doesn't, and Shift goes back"
    with scenarios, test_tabs {
  play(() => {
    (ann, tab) = ann_practicing(news_with(Jumps { ..news.jumps, level_5: true }))
    expect buttons(tab).size == 10
    tab.click("Next heading level 5")
    for key in ["1", "shift+1", "ctrl+2", "alt+2"] { tab.press(key) }
    expect ann.send(Server.practice.press(1, 1, :next_level_1, every_button)) fails e
      and e.message == "Next heading level 1 is switched off in this exercise."
    expect speech(tab) == ["No next heading level 5. Still at the top of the page.", "1 move."]
    expect not tab.has_text(css("body"), "switched off")

    // On the tab's keyboard, Shift+2 types @.
    for key in ["2", "2", "shift+2"] { tab.press(key) }
    expect speech(tab) == ["Heading level 2: Town.", "4 moves."]
  })
}

test "the help lists a level's keys, and holding one down is one move" with scenarios, test_tabs {
  play(() => {
    (_, tab) = ann_practicing(news_with(Jumps { ..news.jumps, headings: false, level_2: false }))
    tab.click("Keys for the moves")
    expect tab.texts(css("details dt")) == buttons(tab)
    expect tab.texts(css("details dd"))[2..] == ["Shift 3", "3"]

    tab.focus("Next item")
    tab.key_down("3")
    for _ in 0..2 { tab.key_repeat("3") }
    tab.key_up("3")
    expect speech(tab) == ["Heading level 3: Bridge reopens.", "1 move."]
  })
}

test "the help lists each move's keys, in the order of the buttons" with scenarios, test_tabs {
  play(() => {
    (_, tab) = ann_practicing(news_with(Jumps { fields: false, level_2: true, level_5: true }))
    tab.click("Keys for the moves")
    expect rows_of(tab.texts(css("details :is(dt, dd)")), 2) == [
      "Previous item | ↑",
      "Next item | ↓",
      "Previous heading | Shift H",
      "Next heading | H",
      "Previous link | Shift K",
      "Next link | K",
      "Previous heading level 2 | Shift 2",
      "Next heading level 2 | 2",
      "Previous heading level 5 | Shift 5",
      "Next heading level 5 | 5",
    ]
  })
}

test "a jump by level wraps, and has its own habit even where Previous heading is suggested"
    with scenarios, test_tabs {
  play(() => {
    (ann, tab) = ann_practicing(news_with(Jumps { ..news.jumps, wrap: true }))
    tab.click("Previous heading level 2")
    expect speech(tab) == ["Wrapped to the bottom. Heading level 2: Weather.", "1 move."]
    tab.click("Next item")
    expect tab.texts(css(".directions li")) == [
      "Previous heading, to the level 2 heading “Weather”.",
      "Next item, to the text “Rain by noon”.",
    ]
    expect habits_met(ann) == ["Previous heading by level | In use | 1 | 0"]
  })
}

test "a level can be on while By heading is off" with scenarios, test_tabs {
  play(() => {
    (_, tab) = ann_practicing(news_with(Jumps { ..news.jumps, headings: false, level_2: false }))
    expect buttons(tab)
      == ["Previous item", "Next item", "Previous heading level 3", "Next heading level 3"]
    tab.click("Give up")
    tab.click("Yes, give up")
    expect tab.texts(css("h1")) == ["Gave up after 0 moves. The shortest route takes 7."]
    expect tab.texts(css(".directions li")) == [
      "Next heading level 3, 5 times, to the level 3 heading “Swim gala”.",
      "Next item twice, to the text “Rain by noon”.",
    ]
  })
}

test "levels that are switched on during an attempt wait for the next one"
    with scenarios, test_tabs {
  play(() => {
    (tutor, cy) = (signed_in("admin"), joined("cy"))
    id = publish(tutor, news_with(Jumps { links: false, fields: false }))
    _ = walk(cy, id, [])
    editor = tutor.open_tab("/exercises/{id}/edit")
    expect editor.is_visible("11 moves. Item by item, it takes 14.")
    for level in [2, 3] { editor.click("By heading level {level}") }
    expect editor.is_visible("Next heading level 2, 3 times, to the level 2 heading “Weather”.")
    editor.click("Save")

    tab = cy.open_tab("/attempts/1")
    old_buttons: List<Text> = ["Previous item", "Next item", "Previous heading", "Next heading"]
    expect buttons(tab) == old_buttons
    go_by_every_heading(tab)
    expect tab.texts(css("h1")) == ["Target reached in 11 moves. No route is shorter!"]
    expect habits_met(cy) == ["Next heading | In use | 3 | 0"]

    tab.click("Try again")
    expect buttons(tab)[..4] == old_buttons
      and buttons(tab)[4..] == [
        "Previous heading level 2",
        "Next heading level 2",
        "Previous heading level 3",
        "Next heading level 3",
      ]
    cy.send(Server.practice.give_up(2, 0, every_button))
    expect cy.send(Server.practice.my_attempt(2)).review?.shortest.size == 4
  })
}

test "a new exercise has all levels off, and each box switches on its own"
    with scenarios, test_tabs {
  play(() => {
    (tab, level) = (signed_in("admin").open_tab("/exercises/new"), each(1..=6))
    tab.type("Title", "News")
    tab.type("The page", news.lines)
    tab.type(css("select"), news.target)
    tab.click("By heading level {level}")
    tab.click("Save")
    expect tab.has_text(
      css("main"),
      "Jumps by heading, link, field and heading level {level}, which",
    )
  })
}

// These are the calls that a tab from before levels sends.
test "a tab from before levels can neither move nor give up, until it's reloaded"
    with scenarios, test_tabs {
  play(() => {
    (tutor, ann) = (signed_in("admin"), joined("ann"))
    _ = walk(ann, publish(tutor, samples.all[5]), [])
    pressed =
      ann.post("/_calls/practice/press", `{"number":1,"moves_seen":0,"move":"next_heading"}`)
    expect pressed.status() == 400
    expect ann.post("/_calls/practice/give_up", `{"number":1,"moves_seen":0}`).status() == 400

    tab = ann.open_tab("/attempts/1")
    expect tab.texts(css("h1")) == ["The morning paper"]
    expect speech(tab) == ["Top of the page.", "0 moves."]
    for level in [2, 2, 2, 3, 3] { tab.click("Next heading level {level}") }
    expect tab.texts(css("h1")) == ["Target reached in 5 moves. No route is shorter!"]
  })
}

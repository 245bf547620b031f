// Scenes in which a learner uses the page.
import test_tabs { BrowserTab, css }
import server/scenarios { TestClient, becomes_true, wait }
import ./exercises { Details }
import ./helpers {
  ann_practicing, as_seen, every_button, joined, library, play, publish, signed_in, speech,
  two_items, walk,
}
import ./practice

test "each press says where it landed, and leaves the focus on its button"
    with scenarios, test_tabs {
  play(() => {
    (_, tab) = ann_practicing(library)
    expect tab.is_visible("Your target is the link “Renew”")
    expect speech(tab) == ["Top of the page.", "0 moves."]
    expect not tab.is_visible("Next field") and not tab.is_visible("Previous field")

    tab.click("Next heading")
    expect speech(tab) == ["Heading: Welcome.", "1 move."] and tab.is_focused("Next heading")
    tab.click("Previous heading")
    tab.click("Previous item")
    tab.click("Repeat position and target")
    expect speech(tab) == ["Link: Contact.", "3 moves. Your target is the link “Renew”."]
    expect tab.texts(css(".trail li")) == [
      "Next heading. Heading: Welcome.",
      "Previous heading. No previous heading. Still at the heading “Welcome”.",
      "Previous item. Link: Contact.",
    ]
  })
}

test "the keys make the same moves, and a jump says when it wraps" with scenarios, test_tabs {
  play(() => {
    (_, tab) = ann_practicing(Details { ..library, jumps: Jumps { wrap: true } })
    for key in ["shift+k", "h", "down", "up", "f", "k", "shift+f", "shift+h"] {
      tab.press_in("Next item", key)
    }

    expect tab.texts(css(".trail li")) == [
      "Previous link. Wrapped to the bottom. Link: Help.",
      "Next heading. Wrapped to the top. Heading: Welcome.",
      "Next item. Link: News.",
      "Previous item. Heading: Welcome.",
      "Next field. Field: Search.",
      "Next link. Link: Help.",
      "Previous field. Field: Search.",
      "Previous heading. Heading: Borrowing.",
    ]
  })
}

test "quick presses each count once, whatever the network does" with scenarios, test_tabs {
  play(() => {
    (_, tab) = ann_practicing(library)
    tab.set_network(each(:late_request(1s), :lost_request(1), :lost_reply(1), :repeat(5s)))
    for _ in 0..3 { tab.click("Next link") }
    wait(45s)
    expect speech(tab) == ["Link: Contact.", "3 moves."]
  })
}

test "a double click is two moves, and so is a quick second Enter" with scenarios, test_tabs {
  play(() => {
    (_, tab) = ann_practicing(library)
    tab.double_click("Next item")
    expect tab.count(css(".trail li")) == 2
    for _ in 0..2 { tab.press_in("Next item", "enter") }
    expect tab.count(css(".trail li")) == 4
  })
}

test "a window that's behind is refused with all its presses, and catches up"
    with scenarios, test_tabs {
  play(() => {
    (ann, tab) = ann_practicing(library)
    _ = ann.send(Server.practice.press(1, 0, :next_heading, every_button))
    tab.set_network(:late_request(1s))
    for _ in 0..2 { tab.click("Next item") }
    wait(10s)
    expect tab.has_text(css("body"), "You had already moved on, perhaps in another window")
    expect speech(tab) == ["Heading: Welcome.", "1 move."]

    tab.set_network(:ok)
    tab.click("Next item")
    expect speech(tab) == ["Link: News.", "2 moves."]
  })
}

test "if a press can't be sent, those behind it are dropped too" with scenarios, test_tabs {
  play(() => {
    (_, tab) = ann_practicing(library)
    tab.set_network(:offline)
    for label in ["Next heading", "Next link"] { tab.click(label) }
    expect becomes_true(1m, () => tab.has_text(css("body"), "The server can't be reached"))
    tab.set_network(:ok)
    wait(1m)
    expect speech(tab) == ["Top of the page.", "0 moves."]
  })
}

test "on the target, a learner gets their count, a shortest route and advice"
    with scenarios, test_tabs {
  play(() => {
    (_, tab) = ann_practicing(library)
    for _ in 0..5 { tab.click("Next link") }
    expect tab.texts(css("h1")) == ["Target reached in 5 moves. The shortest route takes 3."]
    expect tab.is_focused(css("h1"))
    expect tab.texts(css("h2"))
      == ["A shortest route: 3 moves", "Your route: 5 moves", "The whole page"]
    expect tab.texts(css(".directions li"))
      == ["Next heading twice, to the heading “Borrowing”.", "Next link, to the link “Renew”."]
    expect tab.texts(css(".trail li")) == [
      "Next link. Link: Home. Quicker: Next heading would have gone to the heading “Welcome”.",
      "Next link. Link: Events.",
      "Next link. Link: Contact.",
      "Next link. Link: News.",
      "Next link. Link: Renew.",
    ]
    expect tab.texts(css(".outline li")).filter(it => it.contains("Shortest")) == [
      "Heading: Welcome Shortest route, move 1",
      "Heading: Borrowing Shortest route, move 2",
      "Link: Renew Target Shortest route, move 3",
    ]

    tab.click("Try again")
    for label in ["Next heading", "Next link", "Next link"] { tab.click(label) }
    expect tab.texts(css("h1")) == ["Target reached in 3 moves. No route is shorter!"]
  })
}

test "a press too many, made before the last was answered, is dropped" with scenarios, test_tabs {
  play(() => {
    (_, tab) = ann_practicing(library)
    tab.set_network(:late_request(1s))
    for _ in 0..6 { tab.click("Next link") }
    wait(20s)
    expect tab.has_text(css("h1"), "Target reached in 5 moves.")
    expect not tab.has_text(css("body"), "already ended")
  })
}

test "giving up asks first, and then shows the route" with scenarios, test_tabs {
  play(() => {
    (_, tab) = ann_practicing(library)
    for _ in 0..3 { tab.click("Next item") }
    tab.click("Give up")
    tab.click("Keep going")
    expect not tab.has_text(css("body"), "Borrowing")

    tab.click("Give up")
    tab.click("Yes, give up")
    expect tab.texts(css("h1")) == ["Gave up after 3 moves. The shortest route takes 3."]
    expect tab.is_focused(css("h1"))
    expect tab.is_visible("Next heading twice, to the heading “Borrowing”.")
  })
}

test "an attempt at an exercise that's been unpublished can be finished, but not tried again"
    with scenarios, test_tabs {
  play(() => {
    (tutor, ann) = (signed_in("admin"), joined("ann"))
    id = publish(tutor, two_items("Form", "field: Name"))
    _ = walk(ann, id, [:next_item])
    tutor.send(Server.exercises.set_published(as_seen(tutor, id), false))

    tab = ann.open_tab("/")
    expect tab.is_visible("Your tutor hasn't published any exercises yet.")
    tab.click("Your progress")
    tab.click("Form")
    tab.click("Next item")
    expect tab.texts(css("h1")) == ["Target reached in 2 moves. The shortest route takes 1."]
    tab.click("Try again")
    expect tab.has_text(css("body"), "That exercise isn't available any more.")
  })
}

test "a target's dots are quoted alike in its line, the result and the shortest route"
    with scenarios, test_tabs {
  (label, quoted) =
    each(("Read more...", "Read more..."), ("...", "..."), (".", "."), ("Renew now.", "Renew now"))
  play(() => {
    (_, tab) = ann_practicing(Details { ..library, lines: "l: {label}", target: "link: {label}" })
    expect tab.is_visible("Your target is the link “{quoted}”")
    tab.click("Next link")
    expect tab.is_visible("Library. The target was the link “{quoted}”.")
    expect tab.texts(css(".directions li")) == ["Next link, to the link “{quoted}”."]
  })
}

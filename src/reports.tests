import test_tabs { css, open_tab }
import server/scenarios { becomes_true }
import ../share/moves { Move }
import ./helpers {
  by_headings, by_links, every_button, give_up_after, invited, joined, library, play, publish,
  rows_of, sign_in_by_form, signed_in, speech, two_items, walk,
}
import ./people
import ./practice

test "a tutor sees which jumps each learner neglects" with scenarios, test_tabs {
  play(() => {
    ((tess, _), admin) = (invited("tess", :tutor), signed_in("admin"))
    expect tess.open_tab("/learners").has_text(css("main"), "There are no learners yet.")

    (id, ann, (_, left_id)) = (publish(admin, library), joined("ann"), invited("left"))
    _ = (walk(ann, id, by_links), walk(ann, id, by_headings), walk(ann, id, by_links))
    _ = walk(joined("bo"), id, List.filled(9, Move.next_item))
    _ = (walk(joined("cy"), id, by_headings), joined("di"), walk(tess, id, by_links))
    admin.send(Server.people.set_disabled(left_id, true))

    tab = tess.open_tab("/learners")
    expect rows_of(tab.texts(css("td")), 3) == [
      "ann | Next heading missed 2 of 3 | 3",
      "bo | Next link missed 2 of 2 Next heading missed 1 of 1 | 1",
      "cy | None | 1",
      "di | Too early to tell | 0",
    ]

    tab.click("bo")
    expect tab.is_visible("Worth practicing: Next link and Next heading.")
    tab.click(css(".attempts a", text: "Library"))
    expect tab.is_visible("Target reached in 9 moves. The shortest route takes 3.")
  })
}

test "an exercise has each learner's first try beside their best" with scenarios, test_tabs {
  play(() => {
    (tutor, ann, bo) = (signed_in("admin"), joined("ann"), joined("bo"))
    (id, other_id) = (publish(tutor, library), publish(tutor, library))
    _ = (walk(ann, other_id, by_headings), walk(joined("cy"), other_id, []), walk(tutor, id, []))
    _ = (walk(ann, id, by_links), walk(ann, id, by_headings), walk(ann, id, []))
    give_up_after(bo, id, [:next_item])

    tab = tutor.open_tab("/exercises/{id}")
    expect rows_of(tab.texts(css("td")), 4) == [
      "ann | 5 moves, 2 extra | 3 moves, the fewest | 3",
      "bo | Gave up after 1 move | Gave up after 1 move | 1",
    ]
    tab.click("ann's first try")
    expect tab.is_visible("ann's route: 5 moves")
  })
}

test "a disabled learner leaves the reports, and comes back with all that she had"
    with scenarios, test_tabs {
  play(() => {
    (tutor, (ann, ann_id)) = (signed_in("admin"), invited("ann"))
    id = publish(tutor, two_items("Form", "field: Name"))
    _ = (walk(ann, id, [:next_item, :next_item]), walk(ann, id, [:next_item]))
    record = ann.send(Server.progress.my_record())

    tutor.send(Server.people.set_disabled(ann_id, true))
    expect tutor.open_tab("/learners").has_text(css("main"), "There are no learners yet.")
    expect tutor.open_tab("/exercises/{id}").texts(css("td")).is_empty()

    tutor.send(Server.people.set_disabled(ann_id, false))
    expect tutor.open_tab("/learners").texts(css("td")) == ["ann", "Next field missed 1 of 1", "2"]
    expect tutor.open_tab("/exercises/{id}").texts(css("td"))
      == ["ann", "2 moves, 1 extra", "2 moves, 1 extra", "2"]
    expect tutor.send(Server.reports.learner(ann_id)).record == record

    tab = open_tab("/", browser: "ann's own")
    sign_in_by_form(tab, "ann", "a-password")
    tab.click("Continue Form")
    expect tab.address() == "/attempts/2" and speech(tab) == ["Text: Hello.", "1 move."]
  })
}

test "a tutor watches a route as it's made, and another learner can't" with scenarios, test_tabs {
  play(() => {
    (tutor, (ann, ann_id), bo) = (signed_in("admin"), invited("ann"), joined("bo"))
    _ = walk(ann, publish(tutor, library), [])
    tab = tutor.open_tab("/learners/{ann_id}/attempts/1")
    _ = ann.send(Server.practice.press(1, 0, :next_heading, every_button))
    expect becomes_true(5s, () => tab.is_visible("Next heading. Heading: Welcome."))

    expect bo.open_tab("/learners/{ann_id}/attempts/1").is_visible("That's only for tutors.")
    expect bo.open_tab("/attempts/1").is_visible("There's no such attempt.")
    expect tutor.send(Server.practice.give_up(1, 1, every_button)) fails e and e.kind is :not_found
  })
}

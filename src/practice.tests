// Scenes that call the server directly, as anyone could.
import calls { Edit }
import tasks
import server/scenarios { TestClient, kill, wait }
import ../share/pretend_page { Jumps }
import ./exercises { Details }
import ./helpers {
  as_seen, by_headings, every_button, joined, library, play, publish, rewrite, signed_in, two_items,
  walk,
}

fn first_attempt(learner: TestClient) -> ShownAttempt {
  learner.send(Server.practice.my_attempt(1))
}

test "the shortest route comes only on finishing or giving up" with scenarios {
  play(() => {
    (id, ann, bo) = (publish(signed_in("admin"), library), joined("ann"), joined("bo"))
    _ = (walk(ann, id, by_headings[..2]), walk(bo, id, []))
    expect first_attempt(ann).review is none

    _ = ann.send(Server.practice.press(1, 2, :next_link, every_button))
    expect first_attempt(ann).review?.is_reached == true
    expect first_attempt(bo).review is none

    bo.send(Server.practice.give_up(1, 0, every_button))
    expect first_attempt(bo).review?.is_reached == false
    expect first_attempt(bo).review?.shortest == by_headings
  })
}

test "an attempt keeps its page and its jumps, whatever becomes of the exercise" with scenarios {
  play(() => {
    (tutor, ann) = (signed_in("admin"), joined("ann"))
    id = publish(tutor, library)
    _ = walk(ann, id, [:next_heading])
    easier = Details { ..library, lines: "field: Search\nlink: Renew", jumps: Jumps {} }
    _ = rewrite(tutor, id, easier)
    if each(false, true) { tutor.send(Server.exercises.delete(as_seen(tutor, id))) }

    expect ann.send(Server.practice.press(1, 1, :next_field, every_button)) fails e
      and e.message.contains("switched off")
    ann.send(Server.practice.give_up(1, 1, every_button))
    expect first_attempt(ann).review?.shortest == by_headings
  })
}

test "an old screen is asked to reload before all else, and an outdated position comes next"
    with scenarios {
  play(() => {
    ann = joined("ann")
    _ = walk(ann, publish(signed_in("admin"), two_items("Form", "field: Name")), [:next_item])
    expect ann.send(Server.practice.press(1, 0, :next_level_2, every_button)) fails e
      and e.message
        == "You had already moved on, perhaps in another window, so that press wasn't counted."

    steps_only: List<Move> = [:previous_item, :next_item]
    for has_ended in [false, true] {
      if has_ended { ann.send(Server.practice.give_up(1, 1, every_button)) }
      for moves_seen in [1, 0] {
        expect ann.send(Server.practice.press(1, moves_seen, :next_item, steps_only)) fails e
          and e.message == "This page is out of date. Please reload it."
        expect ann.send(Server.practice.give_up(1, moves_seen, steps_only)) fails e
          and e.message == "This page is out of date. Please reload it."
      }
    }

    expect ann.send(Server.practice.press(2, 0, :next_item, steps_only)) fails e
      and e.message == "There's no such attempt."
  })
}

test "only a tutor can start a draft" with scenarios {
  play(() => {
    tutor = signed_in("admin")
    starting = Server.practice.start(tutor.send(Server.exercises.add(library)))
    expect joined("ann").send(starting) fails e and e.kind is :not_found
    expect tutor.send(starting) == 1
  })
}

test "of starts and moves that are sent at once, only one of each counts" with scenarios {
  play(() => {
    (id, ann) = (publish(signed_in("admin"), library), joined("ann"))
    simulate(only: [], () => {
      expect tasks.map_index(3, _ => ann.send(Server.practice.start(id))) == [1, 1, 1]
      replies = tasks.map_index(
        3,
        _ => ann.post_call(Server.practice.press(1, 0, :next_item, every_button)),
      )
      expect replies.count(reply => reply.status() == 200) == 1
    })

    expect first_attempt(ann).trail.size == 1
  })
}

test "of a last move and a give-up that are sent at once, one ends the attempt" with scenarios {
  play(() => {
    ann = joined("ann")
    _ = walk(ann, publish(signed_in("admin"), library), by_headings[..2])
    pressing = each(0, 1)
    accepted = simulate(only: [], () => tasks.map_index(2, index => {
      reply = if index == pressing {
        ann.post_call(Server.practice.press(1, 2, :next_link, every_button))
      } else {
        ann.post_call(Server.practice.give_up(1, 2, every_button))
      }

      reply.status() == 200
    }))

    expect accepted[0] != accepted[1]
    expect first_attempt(ann).review?.is_reached == accepted[pressing]
    expect first_attempt(ann).trail.size == if accepted[pressing] { 3 } else { 2 }
  })
}

test "a move counts once, even if the server crashes or its disk fails" with scenarios {
  play(() => {
    ann = joined("ann")
    _ = walk(ann, publish(signed_in("admin"), library), by_headings[..2])
    same_call = ann.with_header("idempotency-key", "last-move")
    _ = simulate(() => same_call.post_call(Server.practice.press(1, 2, :next_link, every_button)))
    _ = same_call.send(Server.practice.press(1, 2, :next_link, every_button))
    kill()
    scenarios.start([])
    expect first_attempt(ann).trail.map(heard => heard.move) == by_headings
  })
}

test "a learner can start 500 attempts in a day, and no more" with scenarios {
  set_time_limit(5m)
  play(() => {
    (tutor, ann) = (signed_in("admin"), joined("ann"))
    one_link = Details { ..library, lines: "link: Renew" }
    (id, other_id) = (publish(tutor, one_link), publish(tutor, one_link))
    _ = walk(ann, other_id, [])
    for _ in 0..499 { _ = walk(ann, id, [:next_link]) }
    expect ann.send(Server.practice.start(id)) fails e
      and e.kind is :invalid
      and e.message.contains("500 attempts")

    // She can still finish what she began, and nobody else is held up.
    expect walk(ann, other_id, [:next_link]) == 1
    expect walk(joined("bo"), id, []) == 1

    wait(24h)
    expect walk(ann, id, []) == 501
  })
}

import ../share/pretend_page { Jumps, page_of }
import ./helpers { screen_after }

const now = Moment.epoch()

fn after(route: [Move]) -> Attempt {
  page = page_of("lthlf", 4, jumps: Jumps { fields: false })
  content = Content { title: "Test", instructions: "", page }
  var attempt = Attempt { exercise_id: "1", content, started: Moment.epoch() }
  for done, move in route { attempt = attempt.after_move(screen_after(done), move, now) }
  attempt
}

test "an attempt ends on the target, and then takes nothing more" {
  ended = after([:next_item, :next_heading, :next_item])
  expect ended.outcome?.is_reached == true and ended.outcome?.fewest == 2
  expect ended.after_move(screen_after(3), :next_item, now) fails e
    and e.message == "This attempt has already ended."
  expect ended.given_up(screen_after(3), now) fails e
    and e.message == "This attempt has already ended."
}

test "a position is outdated even if later moves came back to it" {
  attempt = after([:next_item, :next_item, :previous_item])
  expect attempt.after_move(screen_after(each(-1, 1, 4)), :next_item, now) fails e
    and e.message.contains("already moved on")
  expect attempt.given_up(screen_after(1), now) fails e and e.message.contains("already moved on")
}

expect after([]).after_move(screen_after(0), :next_field, now) fails e
  and e.message == "Next field is switched off in this exercise."

test "someone who has used every move can still give up" {
  full = Attempt { ..after([]), route: List.filled(1_000, Move.previous_item) }
  expect full.after_move(screen_after(1_000), :next_item, now) fails e
    and e.message.contains("no room")
  expect full.given_up(screen_after(1_000), now).outcome?.fewest == 2
}

import calls { Edit }
import server/access_test { Customer }
import server/scenarios { Reply, TestClient, anonymous }
import server/two_worlds
import ../share/pretend_page { Jumps }
import ./account { joined, signed_in }
import ./exercises { Details, as_seen, library, publish }
import ./main { play }
import ./people { id_of, invited }
import ./practice { walk }

// This fails if a user can see or change what's another's, or use what's only for staff. It finds
// each export by itself. If the app is meant to share something, list that here.
test "each route keeps users apart" with scenarios {
  set_time_limit(5m)
  access_test.run(play, set_up_users, [
    :shared("/_calls/account/join"),
    :shared("/_calls/reset/*"),
    :shared_input("/_calls/practice/start", "exercise_id"),  // Exercises are for every learner.
  ])
}

// The test above lets a `:shared` route send anything. This one plays a scene twice, changing only
// a secret, and fails if any route then sends an outsider something different.
test "only staff can tell what a member's email address is" with scenarios {
  set_time_limit(5m)
  two_worlds.run(play, worlds => {
    (admin, (bo, _)) = (signed_in("admin"), invited("bo"))
    _ = worlds.secretly_either(
      owner: admin,
      outsiders: [bo, anonymous()],
      () => admin.post_call(Server.people.invite("Ann", "ann@example.com", :learner)),
      () => admin.post_call(Server.people.invite("Ann", "amy@example.com", :learner)),
    )
    try_to_add_exercise(bo)
  })
}

test "a learner can't tell which route another took" with scenarios {
  set_time_limit(5m)
  two_worlds.run(play, worlds => {
    (id, ann, bo) = (publish(signed_in("admin"), library), joined("ann"), joined("bo"))
    _ = (walk(ann, id, []), walk(bo, id, [:next_item]))
    _ = worlds.secretly_either(
      owner: ann,
      outsiders: [bo, anonymous()],
      () => ann.post_call(Server.practice.press(1, 0, :next_heading)),
      () => ann.post_call(Server.practice.press(1, 0, :next_item)),
    )
    ann.send(Server.practice.give_up(1, 1))
    try_to_add_exercise(bo)
  })
}

// The two pages start alike and have the same target, but a different shortest route. Moving and
// giving up are how a learner is meant to find that out.
test "during an attempt, a learner can't tell what lies ahead or how far it is" with scenarios {
  set_time_limit(5m)
  two_worlds.run(
    play,
    worlds => {
      (tutor, ann) = (signed_in("admin"), joined("ann"))
      id = publish(tutor, library)
      _ = worlds.secretly_either(
        owner: tutor,
        outsiders: [ann, anonymous()],
        () => rewrite(tutor, id, "l: Home\nl: Renew"),
        () => rewrite(tutor, id, "l: Home\nl: News\nl: Map\nh: Loans\nl: Renew\nt: Bye"),
      )
      _ = walk(ann, id, [:next_item, :previous_item])
      try_to_add_exercise(ann)
    },
    except: ["POST /_calls/practice/press", "POST /_calls/practice/give_up"],
  )
}

fn rewrite(tutor: TestClient, id: Str, lines: Str) -> Reply {
  tutor.post_call(Server.exercises.update(id, Edit.of(library, Details { ..library, lines })))
}

// two_worlds can't make up a valid page, so each scene makes these calls for it.
fn try_to_add_exercise(learner: TestClient) {
  expect learner.send(Server.exercises.add(library)) fails e and e.kind is :forbidden
  expect anonymous().send(Server.exercises.add(library)) fails e and e.kind is :signed_out
}

// List what a lower role may use after `except`, so that a route that's added later is refused too.
const only_for_admins = """
  /_calls/people/* except /_calls/people/list /_calls/people/invite /_calls/people/withdraw
  /_calls/people/set_disabled
  """

// This is called for each of two users, on one server. If the test can't make an export work, it
// prints a line to add here, and a release waits for that.
fn set_up_users(name: Str) -> Customer {
  (user, signed_out, admin) = (joined(name), joined("old-{name}"), signed_in("admin"))
  expect signed_out.post("/_calls/sign_out", "").status() == 204
  ((clerk, _), (leaver, leaver_id)) =
    (invited("clerk-{name}", :tutor), invited("left-{name}", :tutor))
  admin.send(Server.people.invite("new-{name}", "new-{name}@example.com", :learner))
  admin.send(Server.people.withdraw(id_of(admin, "new-{name}")))
  exercise_id = write_exercises(admin)
  user.send(Server.practice.give_up(walk(user, exercise_id, [:next_link]), 1))
  _ = (walk(user, exercise_id, []), walk(leaver, exercise_id, []))
  Customer {
    people: [user],
    staff: [copy admin, copy clerk],  // They may see every user's data.
    staff_only: ["/_calls/people/*", "/_calls/exercises/*", "/_calls/reports/*"],
    refused: [(signed_out, "/_calls/account/my_name"), (clerk, only_for_admins)],
    leavers: [(leaver, admin.new_call(Server.people.set_disabled(leaver_id, true)))],
  }
}

// Returns the id of one that's left published.
fn write_exercises(tutor: TestClient) -> Text {
  id = publish(tutor, library)
  _ = tutor.send(Server.exercises.update(id, Edit.of(library, Details {
    ..library,
    jumps: Jumps {},
  })))

  spare = tutor.send(Server.exercises.duplicate(id))
  tutor.send(Server.exercises.set_published(as_seen(tutor, spare), false))
  tutor.send(Server.exercises.delete(as_seen(tutor, spare)))
  id
}

import calls { Edit }
import server/access_test { Customer }
import server/scenarios { Reply, TestClient, anonymous, checkpoint }
import server/two_worlds
import ../share/moves { Move }
import ../share/pretend_page { all_levels }
import ./exercises { Details }
import ./helpers {
  as_seen, every_button, give_up_after, id_of, invited, joined, library, mailed_code, play, publish,
  rewrite, signed_in, walk,
}
import ./reset
import ./progress
import ./people
import ./practice

// This fails if a user can see or change what's another's, or use what's only for staff. It finds
// each export by itself, and the list has those that are meant for everyone.
test "each route keeps users apart" with scenarios {
  set_time_limit(5m)
  access_test.run(play, set_up_users, [
    :shared("/_calls/account/join"),
    :shared("/_calls/reset/*"),
    :shared_input("/_calls/practice/start", "exercise_id"),  // Exercises are for every learner.
  ])
}

// The test above lets a `:shared` route send anything. This one plays a scene twice, changing only
// a secret, and fails if any route then sends an outsider something different.
test "only staff can tell what a member's email address is" with scenarios {
  set_time_limit(5m)
  two_worlds.run(play, worlds => {
    (admin, (bo, _)) = (signed_in("admin"), invited("bo"))
    _ = worlds.secretly_either(
      owner: admin,
      outsiders: [bo, anonymous()],
      () => admin.post_call(Server.people.invite("Ann", "ann@example.com", :learner)),
      () => admin.post_call(Server.people.invite("Ann", "amy@example.com", :learner)),
    )
    try_to_add_exercise(bo)
  })
}

test "a learner can't tell which route another took" with scenarios {
  set_time_limit(5m)
  two_worlds.run(play, worlds => {
    (id, ann, bo) = (publish(signed_in("admin"), library), joined("ann"), joined("bo"))
    _ = (walk(ann, id, []), walk(bo, id, [:next_item]))
    _ = worlds.secretly_either(
      owner: ann,
      outsiders: [bo, anonymous()],
      () => ann.post_call(Server.practice.press(1, 0, :next_heading, every_button)),
      () => ann.post_call(Server.practice.press(1, 0, :next_item, every_button)),
    )
    ann.send(Server.practice.give_up(1, 1, every_button))
    try_to_add_exercise(bo)
    accept_invitations(bo)
  })
}

// The very next item differs, which a call that's accepted is meant to tell. So the scene makes its
// own calls of these two routes.
test "during an attempt, a learner can't tell what lies ahead or how far it is" with scenarios {
  set_time_limit(5m)
  two_worlds.run(play, worlds => practice_on_either_page(edit worlds, "l: Home"), except: [
    "POST /_calls/practice/press",
    "POST /_calls/practice/give_up",
  ])
}

test "a move tells a learner no more than where it landed" with scenarios {
  set_time_limit(5m)
  two_worlds.run(
    play,
    worlds => practice_on_either_page(
      edit worlds,
      "l: Home\nh: Welcome\nl: Events\nh: Hours\nl: Contact",
    ),
    except: ["POST /_calls/practice/give_up"],
  )
}

// The first page takes Next heading less often than the one that Ann has finished, and Next link
// once. The second takes Next heading more often, and Next link never.
test "suggestions tell a learner nothing about a page that she hasn't ended" with scenarios {
  set_time_limit(5m)
  is_under_way = each(false, true)
  two_worlds.run(
    play,
    worlds => {
      (tutor, ann) = (signed_in("admin"), joined("ann"))
      (id, finished_id) = (publish(tutor, library), publish(tutor, library))
      for each_id in [id, finished_id] { _ = walk(ann, each_id, List.filled(9, Move.next_item)) }
      _ = worlds.secretly_either(
        owner: tutor,
        outsiders: [ann, anonymous()],
        () => rewrite(tutor, id, library_with("l: Home\nl: Map\nh: Loans\nt: Free\nl: Renew")),
        () => rewrite(
          tutor,
          id,
          library_with(
            "l: Home\nh: News\nl: Fair\nl: Talks\nh: Map\nl: Bus\nl: Car\nh: Loans\nl: Renew"
          ),
        ),
      )
      if is_under_way { _ = walk(ann, id, []) }
      expect ann.send(Server.progress.my_record()).suggestions.map(it => (it.skill, it.exercise_id))
        == [("Next heading", finished_id), ("Next link", finished_id)]
      try_to_add_exercise(ann)
      accept_invitations(ann)
    },
    except: ["POST /_calls/practice/press", "POST /_calls/practice/give_up"],
  )
}

// The two pages begin alike and have the same target, but a different shortest route.
fn practice_on_either_page(edit worlds: two_worlds.Worlds, beginning: Str) {
  (tutor, ann) = (signed_in("admin"), joined("ann"))
  id = publish(tutor, library)
  _ = worlds.secretly_either(
    owner: tutor,
    outsiders: [ann, anonymous()],
    () => rewrite(tutor, id, library_with("{beginning}\nl: Renew")),
    () => rewrite(
      tutor,
      id,
      library_with("{beginning}\nl: News\nl: Map\nh: Loans\nl: Fines\nl: Renew\nf: Search"),
    ),
  )
  _ = walk(ann, id, [:next_item, :previous_item])
  try_refused_calls(ann)
  try_to_add_exercise(ann)
  accept_invitations(ann)
}

// two_worlds compares these refusals byte for byte.
fn try_refused_calls(ann: TestClient) {
  for outdated in [-1, 0, 1, 3] {
    expect ann.send(Server.practice.give_up(1, outdated, every_button)) fails e
      and e.kind is :invalid
    for move in Move.all {
      expect ann.send(Server.practice.press(1, outdated, move, every_button)) fails e
        and e.kind is :invalid
    }
  }

  for switched_off in [Move.next_field, :previous_field] {
    expect ann.send(Server.practice.press(1, 2, switched_off, every_button)) fails e
      and e.kind is :invalid
  }
}

fn library_with(lines: Str) -> Details { Details { ..library, lines } }

// two_worlds can't make up a valid page, so each scene makes these calls for it.
fn try_to_add_exercise(learner: TestClient) {
  expect learner.send(Server.exercises.add(library)) fails e and e.kind is :forbidden
  expect anonymous().send(Server.exercises.add(library)) fails e and e.kind is :signed_out
}

// Nor can it make up a mailed code. These are for new accounts, so that no outsider is signed out.
fn accept_invitations(learner: TestClient) {
  for (name, outsider) in [("cy", learner), ("di", anonymous())] {
    since = checkpoint()
    signed_in("admin").send(Server.people.invite(name, "{name}@example.com", :learner))
    outsider.send(Server.reset.set_password(mailed_code(name, since), "a-password"))
  }
}

// What a tutor may use comes after `except`, so that a route that's added later is refused too.
const only_for_admins = """
  /_calls/people/* except /_calls/people/list /_calls/people/invite /_calls/people/withdraw
  /_calls/people/set_disabled
  """

// This is called for each of two users, on one server. If the test can't make an export work, it
// prints a line to add here, and a release waits for that.
fn set_up_users(name: Str) -> Customer {
  (user, signed_out, admin) = (joined(name), joined("old-{name}"), signed_in("admin"))
  expect signed_out.post("/_calls/sign_out", "").status() == 204
  ((clerk, _), (leaver, leaver_id)) =
    (invited("clerk-{name}", :tutor), invited("left-{name}", :tutor))
  admin.send(Server.people.invite("new-{name}", "new-{name}@example.com", :learner))
  admin.send(Server.people.withdraw(id_of(admin, "new-{name}")))
  exercise_id = write_exercises(admin)
  give_up_after(user, exercise_id, [:next_link])
  _ = (walk(user, exercise_id, []), walk(leaver, exercise_id, []))
  Customer {
    people: [user],
    staff: [copy admin, copy clerk],  // They may see every user's data.
    staff_only: ["/_calls/people/*", "/_calls/exercises/*", "/_calls/reports/*"],
    refused: [(signed_out, "/_calls/account/my_name"), (clerk, only_for_admins)],
    leavers: [(leaver, admin.new_call(Server.people.set_disabled(leaver_id, true)))],
  }
}

// Returns the id of one that's left published.
fn write_exercises(tutor: TestClient) -> Text {
  id = publish(tutor, library)
  _ = tutor.send(Server.exercises.update(id, Edit.of(library, Details {
    ..library,
    jumps: all_levels,
  })))

  spare = tutor.send(Server.exercises.duplicate(id))
  tutor.send(Server.exercises.set_published(as_seen(tutor, spare), false))
  tutor.send(Server.exercises.delete(as_seen(tutor, spare)))
  id
}

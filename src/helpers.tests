// What the scenes share. A scene runs the real main on a simulated network, disk and clock.
//
// `Server.FILE.NAME(…)` makes the call that the page would. A client's `send` sends it and returns
// the result, or fails as it would on the page. `post_call` returns the whole reply.
import calls { Edit, Seen }
import test_tabs { BrowserTab, css }
import server/scenarios {
  Checkpoint, Reply, TestClient, anonymous, as_user, becomes_true, checkpoint, last_as_reply,
}
import ../share/moves { Move }
import ../share/pretend_page { Jumps }
import ./account
import ./attempt { Screen }
import ./exercises { Details, ShownExercise }
import ./main
import ./people
import ./practice
import ./reset
import ./roles { Role }

// Starts the server and runs a scene. Its only account is `signed_in("admin")`.
pub fn play(scene: fn()) {
  settings: [Str] = [
    "ADMIN_EMAIL=admin@example.com",
    "ADMIN_PASSWORD=a-password",
    "SMTP={scenarios.mail_relay_address("smtp")}",
    "MAIL_FROM=app@example.com",
    "SITE_URL=https://app.example",
  ]

  scenarios.run(main.main, settings: settings, scene)
}

// ## People

pub fn signed_in(name: Str) -> TestClient {
  signing_in = Server.account.sign_in("{name}@example.com", "a-password")
  as_user(name).with_login(anonymous().post_call(signing_in))
}

// Returns someone who has accepted the admin's invitation, and their account's id.
pub fn invited(name: Str, role: Role = :learner) -> (TestClient, Text) {
  (admin, since) = (signed_in("admin"), checkpoint())
  admin.send(Server.people.invite(name, "{name}@example.com", role))
  anonymous().send(Server.reset.set_password(mailed_code(name, since), "a-password"))
  (signed_in(name), id_of(admin, name))
}

// The same for a learner whose id isn't needed.
pub fn joined(name: Str) -> TestClient { invited(name).0 }

pub fn id_of(staff: TestClient, name: Str) -> Text {
  everyone = staff.send(Server.people.list())
  copy (everyone.first_where(it => it.email == "{name}@example.com") else panic("not listed")).id
}

// Returns the code in the newest mail to them, which starts with a link that ends in it.
pub fn mailed_code(name: Str, since: Checkpoint) -> Text {
  to_them: Text = "MAIL {name.lower_ascii()}@example.com"
  expect becomes_true(20s, () => not since.outgoing_calls(to_them).is_empty())
  line = copy last_as_reply(since.outgoing_calls(to_them)).body.lines()[0]
  Text(line.cut('#').1 else panic("the mail has no link"))
}

// ## Exercises

// Its shortest route is `by_headings`. Item by item, it takes 9 moves.
pub const library = Details {
  title: "Library",
  instructions: "Find out how to renew a book.",
  lines: """
    link: Home
    link: Events
    link: Contact
    heading: Welcome
    link: News
    text: We open at nine.
    heading: Borrowing
    text: Loans last three weeks.
    link: Renew
    link: Fines
    link: Privacy
    field: Search
    link: Help
    """,
  target: "link: Renew",
  jumps: Jumps { fields: false },
}

// Two routes to the library's target.
pub const by_headings: List<Move> = [:next_heading, :next_heading, :next_link]
pub const by_links: List<Move> = List.filled(5, Move.next_link)

// Next heading is a shortcut from the top, and from each of the next two items.
pub const short_library = Details {
  title: "Library",
  lines: "link: Home\ntext: Welcome\ntext: Open daily\nheading: Hours",
  target: "heading: Hours",
  jumps: Jumps {},
}

// A page of a greeting and then its target, with the usual jumps.
pub fn two_items(title: Str, target: Str) -> Details {
  Details { title, lines: "text: Hello\n{target}", target }
}

// Returns the new exercise's id.
pub fn publish(tutor: TestClient, details: Details) -> Text {
  id = tutor.send(Server.exercises.add(details))
  tutor.send(Server.exercises.set_published(as_seen(tutor, id), true))
  id
}

// What the tutor's screen would send, to publish or delete the exercise as it is now.
pub fn as_seen(tutor: TestClient, id: Str) -> Seen<ShownExercise> {
  Seen.of(tutor.send(Server.exercises.sheet(id)).exercise)
}

// Opens the exercise for editing and saves it with these details, which has to work.
pub fn rewrite(tutor: TestClient, id: Str, details: Details) -> Reply {
  saved = tutor.send(Server.exercises.to_edit(id))
  reply = tutor.post_call(Server.exercises.update(id, Edit.of(saved, details)))
  expect reply.status() == 200
  reply
}

// ## Attempts

// A move or giving up says which buttons its screen has. With these, it's never an old screen.
pub const every_button: List<Move> = Move.all

// The same, for a test that calls an Attempt directly.
pub fn screen_after(moves_seen: Int) -> Screen { Screen { moves_seen, buttons: every_button } }

// Starts an attempt, makes these moves, and returns its number.
pub fn walk(learner: TestClient, exercise_id: Str, route: [Move]) -> Int {
  number = learner.send(Server.practice.start(exercise_id))
  for done, move in route {
    _ = learner.send(Server.practice.press(number, done, move, every_button))
  }

  number
}

pub fn give_up_after(learner: TestClient, exercise_id: Str, route: [Move]) {
  learner.send(Server.practice.give_up(walk(learner, exercise_id, route), route.size, every_button))
}

// ## Screens

pub fn sign_in_by_form(tab: BrowserTab, name: Str, password: Str) {
  tab.type("Email", "{name}@example.com")
  tab.type("Password", password)
  tab.click("Sign in")
}

// Returns Ann, and a tab in which she's at the top of this exercise.
pub fn ann_practicing(details: Details) -> (TestClient, BrowserTab) {
  ann = joined("ann")
  tab = ann.open_tab("/attempts/{walk(ann, publish(signed_in("admin"), details), [])}")
  (ann, tab)
}

// What a screen reader says after a move.
pub fn speech(tab: BrowserTab) -> List<Text> { tab.texts(css(".speech[role=status] p")) }

// A table's rows, each with its cells joined.
pub fn rows_of(cells: [Text], width: Int) -> List<Text> {
  cells.chunks(width).map(row => row.join(" | "))
}

import calls { Edit }
import test_tabs { BrowserTab, css }
import server/backend
import server/private_rows { Private }
import server/scenarios { TestClient, becomes_true, kill }
import ../share/moves { Move }
import ../share/pretend_page { DrawnPage, Jumps, PretendPage }
import ./attempt { Attempt }
import ./exercises { Details }
import ./helpers {
  as_seen, every_button, give_up_after, invited, joined, play, publish, rewrite, screen_after,
  signed_in, two_items, walk,
}
import ./progress
import ./state { Content, Exercise }
import ./practice

// Its shortest route is Next field so many times, and then Next item.
fn form(title: Str, fields: Int) -> Details {
  lines = List.filled_by(fields, index => "text: Hint {index}\nfield: Box {index}")
  Details { title, lines: "{lines.join("\n")}\ntext: Thanks", target: "text: Thanks" }
}

// Returns Ann, who has come to neglect Next field in "First", and that exercise's id.
fn after_first_form(tutor: TestClient) -> (TestClient, Text) {
  (ann, id) = (joined("ann"), publish(tutor, form("First", 1)))
  _ = walk(ann, id, List.filled(3, Move.next_item))
  (ann, id)
}

fn suggested(user: TestClient) -> List<Text> {
  user.send(Server.progress.my_record()).suggestions
    .map(it => { "{it.title} {it.figures.uses}/{it.figures.moves}" })
}

test "the three that use a jump most are suggested, and ties go to the first written"
    with scenarios {
  play(() => {
    tutor = signed_in("admin")
    (ann, first_id) = after_first_form(tutor)
    _ = tutor.send(Server.exercises.add(form("Draft", 9)))
    for (title, fields) in [("Zoo", 2), ("Bank", 2), ("Tax", 10), ("Art", 2)] {
      give_up_after(ann, publish(tutor, form(title, fields)), [])
    }

    expect suggested(ann) == ["Tax 10/11", "Zoo 2/3", "Bank 2/3"]
    _ = rewrite(tutor, first_id, form("First", 2))
    give_up_after(ann, first_id, [])
    expect suggested(ann) == ["Tax 10/11", "First 2/3", "Zoo 2/3"]
    kill()
    scenarios.start([])
    expect suggested(ann) == ["Tax 10/11", "First 2/3", "Zoo 2/3"]
  })
}

test "an exercise is suggested once the learner ends an attempt at it, and during the next"
    with scenarios {
  play(() => {
    tutor = signed_in("admin")
    ((ann, _), id) = (after_first_form(tutor), publish(tutor, form("Second", 2)))
    _ = walk(joined("bo"), id, [:next_field, :next_field, :next_item])
    expect suggested(ann) == ["First 1/2"]
    number = walk(ann, id, [:next_item])
    expect suggested(ann) == ["First 1/2"]
    ann.send(Server.practice.give_up(number, 1, every_button))
    expect suggested(ann) == ["Second 2/3", "First 1/2"]
    _ = walk(ann, id, [])
    expect suggested(ann) == ["Second 2/3", "First 1/2"]
  })
}

test "a new page, target or jump withholds the exercise again, but a new title doesn't"
    with scenarios {
  play(() => {
    tutor = signed_in("admin")
    ((ann, id), first) = (after_first_form(tutor), form("First", 1))
    for edited in [
      form("First", 2),
      Details { ..first, target: "field: Box 0" },
      Details { ..first, jumps: Jumps { wrap: true } },
    ] {
      _ = rewrite(tutor, id, edited)
      expect suggested(ann).is_empty()
    }

    _ = rewrite(tutor, id, Details { ..first, title: "Renamed", instructions: "Go on." })
    expect suggested(ann) == ["Renamed 1/2"]
  })
}

test "an attempt that ends after an edit doesn't bring up the new page" with scenarios {
  play(() => {
    tutor = signed_in("admin")
    (ann, id) = after_first_form(tutor)
    number = walk(ann, id, [])
    _ = rewrite(tutor, id, form("First", 2))
    ann.send(Server.practice.give_up(number, 0, every_button))
    expect suggested(ann).is_empty()
  })
}

test "a tutor who practices is suggested any exercise but a draft" with scenarios {
  play(() => {
    tutor = signed_in("admin")
    _ = walk(
      tutor,
      tutor.send(Server.exercises.add(form("Draft", 1))),
      List.filled(3, Move.next_item),
    )
    _ = publish(tutor, form("Second", 2))
    expect suggested(tutor) == ["Second 2/3"]
  })
}

// ## Whatever the pages

type FewPages = List<DrawnPage> where it.size <= 5

fn published(page: PretendPage) -> Exercise {
  content = Content { title: "Drawn", instructions: "", page }
  Exercise { author_id: "tess", content, is_published: true }
}

// Ann has finished an exercise with each of these pages, by Next item alone.
fn after_finishing(pages: [DrawnPage]) -> State {
  var db = State {}
  for index, drawn in pages {
    (exercise_id, exercise) = ("{index} finished", published(drawn.page()))
    var tried = Attempt { exercise_id, content: exercise.content, started: Moment.epoch() }
    for done in 0..exercise.content.page.target {
      tried = tried.after_move(screen_after(done), :next_item, tried.started)
    }

    db.exercises.insert(exercise_id, exercise)
    db.attempts.insert(("ann", index + 1), Private("ann", tried))
  }

  db
}

test "pages that a learner hasn't ended make no difference to her record" (
  finished: FewPages,
  unseen: FewPages,
) {
  var db = after_finishing(finished)
  ann = backend.fake_user("ann")
  before = progress.my_record(ann, db)
  for index, drawn in unseen { db.exercises.insert("{index}", published(drawn.page())) }
  expect progress.my_record(ann, db) == before
}

// ## On the screens

fn lines(tab: BrowserTab) -> List<Text> { tab.texts(css(".suggestions li")) }

fn click_title(tab: BrowserTab, title: Str) {
  tab.click(css(".suggestions :is(a, button)", text: title))
}

data School { tutor: TestClient, learner: TestClient, learner_id: Text }

fn School.own_screen(self) -> BrowserTab { @learner.open_tab("/progress") }
fn School.tutors_screen(self) -> BrowserTab { @tutor.open_tab("/learners/{@learner_id}") }

fn School.id_of(self, title: Str) -> Text {
  rows = @tutor.send(Server.exercises.list())
  copy (rows.first_where(it => it.title == title) else panic("not listed")).id
}

// The learner has finished every exercise once, or `only` these, by Next item alone.
fn after_stepping(tutor: TestClient, name: Str, only: List<Text> = []) -> School {
  (learner, learner_id) = invited(name)
  for row in tutor.send(Server.exercises.list()) {
    if not (only.is_empty() or only.has(row.title)) { continue }
    target = tutor.send(Server.exercises.sheet(row.id)).exercise.page.target
    _ = walk(learner, row.id, List.filled(target, Move.next_item))
  }

  School { tutor, learner, learner_id }
}

fn after_samples(only: List<Text> = []) -> School {
  tutor = signed_in("admin")
  tutor.send(Server.exercises.add_samples())
  after_stepping(tutor, "ann", only: only)
}

const sample_lines: List<Text> = [
  "Next heading: The town library (3 of 5 moves), The island ferry (2 of 3 moves) and The morning paper (2 of 5 moves).",
  "Next field: A prescription refill (3 of 3 moves) and Lentil soup (1 of 3 moves).",
  "Next heading by level: The morning paper (3 of 5 moves).",
  "Previous link: Returning a radio (2 of 2 moves).",
  "Next link: The island ferry (1 of 3 moves).",
]

test "both screens have a line for each neglected jump, in the sentence's order"
    with scenarios, test_tabs {
  play(() => {
    school = after_samples()
    for tab in [school.own_screen(), school.tutors_screen()] {
      expect lines(tab) == sample_lines
      expect tab.is_visible(
        "Worth practicing: Next heading, Next field, Next heading by level, Previous link and Next link."
      )
    }
  })
}

test "the most missed jump comes first, and ties keep the order of the table of habits"
    with scenarios, test_tabs {
  play(() => {
    tutor = signed_in("admin")
    form_id = publish(tutor, two_items("Form", "field: Name"))
    _ = publish(tutor, two_items("Links", "link: Map"))
    _ = publish(tutor, two_items("Paper", "heading: News"))
    heading: Text = "Next heading: Paper (1 of 1 move)."
    link: Text = "Next link: Links (1 of 1 move)."
    field: Text = "Next field: Form (1 of 1 move)."

    school = after_stepping(tutor, "ann")
    tab = school.own_screen()
    expect tab.is_visible("Worth practicing: Next heading, Next link and Next field.")
    expect lines(tab) == [heading, link, field]

    _ = walk(school.learner, form_id, [:next_item, :next_item])
    tab.reload()
    expect tab.is_visible("Worth practicing: Next field, Next heading and Next link.")
    expect lines(tab) == [field, heading, link]
  })
}

test "a learner's lines name an exercise only once she has finished it or given it up"
    with scenarios, test_tabs {
  play(() => {
    school = after_samples(only: ["The town library", "Lentil soup"])
    own: List<Text> = [
      "Next heading: The town library (3 of 5 moves).",
      "Next field: Lentil soup (1 of 3 moves).",
    ]
    expect lines(school.own_screen()) == own and lines(school.tutors_screen()) == sample_lines[..2]

    refill_id = school.id_of("A prescription refill")
    number = walk(school.learner, refill_id, [])
    expect lines(school.own_screen()) == own

    school.learner.send(Server.practice.give_up(number, 0, every_button))
    expect lines(school.own_screen()) == [own[0], sample_lines[1]]
    _ = walk(school.learner, refill_id, [:next_item])
    expect lines(school.own_screen()) == [own[0], sample_lines[1]]
  })
}

test "exercises that a learner hasn't ended take none of his three places"
    with scenarios, test_tabs {
  play(() => {
    tutor = signed_in("admin")
    for title in ["Bank form", "Test form", "Tax form"] {
      _ = publish(tutor, Details { ..form(title, 4), target: "field: Box 3" })
    }

    short = Details { ..form("Short form", 2), target: "field: Box 1" }
    id = publish(tutor, short)
    school = after_stepping(tutor, "bo", only: ["Short form"])
    expect lines(school.own_screen()) == ["Next field: Short form (2 of 2 moves)."]
    expect lines(school.tutors_screen()) == [
      "Next field: Bank form (4 of 4 moves), Test form (4 of 4 moves) and Tax form (4 of 4 moves).",
    ]

    _ = rewrite(tutor, id, Details { ..short, target: "field: Box 0" })
    expect lines(school.own_screen()) == ["Next field: no exercise to suggest."]
  })
}

test "reading the lines changes nothing, and only a learner's title starts an attempt"
    with scenarios, test_tabs {
  play(() => {
    school = after_samples()
    before = school.learner.send(Server.progress.my_record())
    (own, tutors) = (school.own_screen(), school.tutors_screen())
    click_title(tutors, "A prescription refill")
    expect tutors.address() == "/exercises/{school.id_of("A prescription refill")}"
    expect tutors.texts(css("h1")) == ["A prescription refill"]
    expect school.tutor.send(Server.progress.my_record()).attempts.is_empty()
    expect school.learner.send(Server.progress.my_record()) == before and before.attempts.size == 6

    click_title(own, "A prescription refill")
    expect own.address() == "/attempts/7"
    expect own.texts(css("h1, .said")) == ["A prescription refill", "Top of the page."]

    // Like the button under Practice, it continues an attempt that's under way.
    own.click("Next field")
    own.click("Your progress")
    expect lines(own) == sample_lines
    click_title(own, "A prescription refill")
    expect own.address() == "/attempts/7"
      and own.texts(css(".said")) == ["Field: Search this site."]
  })
}

test "an exercise that's unpublished or deleted isn't named" with scenarios, test_tabs {
  play(() => {
    school = after_samples()
    (tutor, before) = (school.tutor, school.learner.send(Server.progress.my_record()).habits)
    outdated = school.own_screen()
    tutor.send(
      Server.exercises.set_published(as_seen(tutor, school.id_of("Returning a radio")), false)
    )
    tutor.send(Server.exercises.delete(as_seen(tutor, school.id_of("Lentil soup"))))
    var expected = sample_lines
    expected[1] = "Next field: A prescription refill (3 of 3 moves)."
    expected[3] = "Previous link: no exercise to suggest."
    expect lines(school.own_screen()) == expected and lines(school.tutors_screen()) == expected

    click_title(outdated, "Returning a radio")
    expect outdated.has_text(css("body"), "That exercise isn't available any more.")
    after = school.learner.send(Server.progress.my_record())
    expect after.habits == before and after.attempts.size == 6
  })
}

test "a published copy is named to the tutor, and to the learner once she has ended it"
    with scenarios, test_tabs {
  play(() => {
    school = after_samples()
    copy_id = school.tutor.send(Server.exercises.duplicate(school.id_of("The town library")))
    tutors = school.tutors_screen()
    expect lines(tutors) == sample_lines and lines(school.own_screen()) == sample_lines

    school.tutor.send(Server.exercises.set_published(as_seen(school.tutor, copy_id), true))
    expect becomes_true(5s, () => lines(tutors) != sample_lines)
    expect lines(tutors)[0]
      == "Next heading: The town library (3 of 5 moves), Copy of The town library (3 of 5 moves) and The island ferry (2 of 3 moves)."

    expect lines(school.own_screen()) == sample_lines
    give_up_after(school.learner, copy_id, [])
    own = school.own_screen()
    expect lines(own) == lines(tutors)
    click_title(own, "Copy of The town library")
    expect own.texts(css("h1, .said")) == ["Copy of The town library", "Top of the page."]
  })
}

test "an exercise is named for its route as it stands now" with scenarios, test_tabs {
  play(() => {
    school = after_samples()
    editor = school.tutor.open_tab("/exercises/{school.id_of("The morning paper")}/edit")
    for level in [2, 3] { editor.click("By heading level {level}") }
    editor.click("Save")

    var expected = sample_lines
    expected[0] = "Next heading: The morning paper (11 of 11 moves), The town library (3 of 5 moves) and The island ferry (2 of 3 moves)."
    expected[2] = "Next heading by level: no exercise to suggest."
    expect lines(school.tutors_screen()) == expected

    expected[0] =
      "Next heading: The town library (3 of 5 moves) and The island ferry (2 of 3 moves)."
    expect lines(school.own_screen()) == expected
  })
}

const sign_up = Details {
  title: "Sign up",
  lines: "text: Welcome\nfield: Name",
  target: "field: Name",
}

const menu = Details {
  title: "Menu",
  lines: "text: Hello\nh2: Soups\nh3: Leek\nh3: Pea\nh3: Tomato\nh2: Cakes\ntext: Baked today\nh3: Lemon",
  target: "heading 3: Lemon",
  jumps: Jumps { headings: false, links: false, fields: false, level_2: true, level_3: true },
}

test "all levels count together, and one move is singular" with scenarios, test_tabs {
  play(() => {
    tutor = signed_in("admin")
    _ = (publish(tutor, sign_up), publish(tutor, menu))
    expect lines(after_stepping(tutor, "bo").own_screen())
      == ["Next heading by level: Menu (3 of 3 moves).", "Next field: Sign up (1 of 1 move)."]
  })
}

test "with no neglected jump, there are no lines" with scenarios, test_tabs {
  play(() => {
    (tutor, (cy, cy_id)) = (signed_in("admin"), invited("cy"))
    _ = walk(cy, publish(tutor, sign_up), [:next_field])
    _ = walk(cy, publish(tutor, menu), [:next_level_2, :next_level_2, :next_level_3])
    for tab in [cy.open_tab("/progress"), tutor.open_tab("/learners/{cy_id}")] {
      expect tab.texts(css(".attempts .badge")) == ["3 moves, the fewest", "1 move, the fewest"]
      expect tab.count(css(".suggestions")) == 0
    }
  })
}

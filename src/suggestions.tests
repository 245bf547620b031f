import calls { Edit }
import server/scenarios { TestClient, kill }
import ../share/moves { Move }
import ../share/pretend_page { Jumps }
import ./account { joined, signed_in }
import ./exercises { Details, publish }
import ./main { play }
import ./practice { walk }
import ./progress

// Its shortest route is Next field so many times, and then Next item.
fn form(title: Str, fields: Int) -> Details {
  lines = List.filled_by(fields, index => "text: Hint {index}\nfield: Box {index}")
  Details { title, lines: "{lines.join("\n")}\ntext: Thanks", target: "text: Thanks" }
}

// Returns Ann, who has come to neglect Next field in "First", and that exercise's id.
fn after_first_form(tutor: TestClient) -> (TestClient, Text) {
  (ann, id) = (joined("ann"), publish(tutor, form("First", 1)))
  _ = walk(ann, id, List.filled(3, Move.next_item))
  (ann, id)
}

fn suggested(user: TestClient) -> List<Text> {
  user.send(Server.progress.my_record()).suggestions.map(it => match it.figures {
    some(figures) => "{it.title} {figures.uses}/{figures.moves}"
    none => it.title
  })
}

fn rewrite(tutor: TestClient, id: Str, details: Details) {
  saved = tutor.send(Server.exercises.to_edit(id))
  _ = tutor.send(Server.exercises.update(id, Edit.of(saved, details)))
}

test "the three that use a jump most are suggested, and ties go to the first written"
    with scenarios {
  play(() => {
    tutor = signed_in("admin")
    (ann, first_id) = after_first_form(tutor)
    _ = tutor.send(Server.exercises.add(form("Draft", 9)))
    for (title, fields) in [("Zoo", 2), ("Bank", 2), ("Tax", 10), ("Art", 2)] {
      _ = publish(tutor, form(title, fields))
    }

    expect suggested(ann) == ["Tax", "Zoo", "Bank"]
    rewrite(tutor, first_id, form("First", 2))
    expect suggested(ann) == ["Tax", "First", "Zoo"]
    kill()
    scenarios.start([])
    expect suggested(ann) == ["Tax", "First", "Zoo"]
  })
}

test "a learner gets an exercise's figures on ending an attempt, and keeps them in the next"
    with scenarios {
  play(() => {
    tutor = signed_in("admin")
    ((ann, _), id) = (after_first_form(tutor), publish(tutor, form("Second", 2)))
    _ = walk(joined("bo"), id, [:next_field, :next_field, :next_item])
    expect suggested(ann) == ["Second", "First 1/2"]
    number = walk(ann, id, [:next_item])
    expect suggested(ann) == ["Second", "First 1/2"]
    ann.send(Server.practice.give_up(number, 1))
    expect suggested(ann) == ["Second 2/3", "First 1/2"]
    _ = walk(ann, id, [])
    expect suggested(ann) == ["Second 2/3", "First 1/2"]
  })
}

test "a new page, target or jump withholds the figures again, but a new title doesn't"
    with scenarios {
  play(() => {
    tutor = signed_in("admin")
    ((ann, id), first) = (after_first_form(tutor), form("First", 1))
    for edited in [
      form("First", 2),
      Details { ..first, target: "field: Box 0" },
      Details { ..first, jumps: Jumps { wrap: true } },
    ] {
      rewrite(tutor, id, edited)
      expect suggested(ann) == ["First"]
    }

    rewrite(tutor, id, Details { ..first, title: "Renamed", instructions: "Go on." })
    expect suggested(ann) == ["Renamed 1/2"]
  })
}

test "an attempt that ends after an edit doesn't give the new page's figures" with scenarios {
  play(() => {
    tutor = signed_in("admin")
    (ann, id) = after_first_form(tutor)
    number = walk(ann, id, [])
    rewrite(tutor, id, form("First", 2))
    ann.send(Server.practice.give_up(number, 0))
    expect suggested(ann) == ["First"]
  })
}

test "a tutor who practices gets every figure, but no draft" with scenarios {
  play(() => {
    tutor = signed_in("admin")
    _ = walk(
      tutor,
      tutor.send(Server.exercises.add(form("Draft", 1))),
      List.filled(3, Move.next_item),
    )
    _ = publish(tutor, form("Second", 2))
    expect suggested(tutor) == ["Second 2/3"]
  })
}

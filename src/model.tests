// Compares the server with a plain model that's written from NOTES.md. The model shares no code
// with the server, and knows a move only by its name.
import calls { Edit }
import server/scenarios { TestClient, kill }
import ../share/moves { Move }
import ../share/pretend_page { Jumps, Kind }
import ./account { joined, signed_in }
import ./exercises { Details, as_seen, publish }
import ./main { play }
import ./people { id_of }
import ./practice
import ./progress { Score }
import ./reports

// ## The model

type Kinds = List<Kind> where it.size <= 6

data Page { before: Kinds, target: Kind, after: Kinds, jumps: Jumps }

fn Page.kinds(self) -> List<Kind> { @before + [@target] + @after }
fn Page.goal(self) -> Int { @before.size + 1 }

fn Page.details(self) -> Details {
  kinds = @kinds()
  lines = List.filled_by(kinds.size, index => "{kinds[index].name}: {index + 1}")
  Details { title: "Model", lines: lines.join("\n"), target: lines[@goal() - 1], jumps: @jumps }
}

fn Page.allows(self, move: Move) -> Bool {
  (@jumps.headings or not move.name.ends_with("heading"))
    and (@jumps.links or not move.name.ends_with("link"))
    and (@jumps.fields or not move.name.ends_with("field"))
}

fn Page.land(self, start: Int, move: Move) -> Int {
  (is_step, is_next) = (move.name.ends_with("item"), move.name.starts_with("next"))
  var stops = List<Int>()
  for index, kind in @kinds() {
    if is_step or move.name.ends_with(kind.name) { stops.push(index + 1) }
  }

  if not is_next { stops.reverse() }
  if stops.first_where(stop => if is_next { stop > start } else { stop < start }) is some(found) {
    return found
  }

  if @jumps.wrap and not is_step { stops.first() else start } else { start }
}

fn Page.distance(self, start: Int) -> Int {
  var reached: List<Int> = [start], rounds = 0
  while not reached.has(@goal()) {
    for position in copy reached {
      for move in Move.all.filter(it => @allows(it)) {
        end = @land(position, move)
        if not reached.has(end) { reached.push(end) }
      }
    }

    rounds += 1
  }

  rounds
}

// `taken` and `passed` have each shortcut with where it lands.
data Try {
  page: Page,
  stops: List<Int> = [],
  has_ended: Bool = false,
  taken: Set<(Move, Int)> = Set(),
  passed: Set<(Move, Int)> = Set(),
}

const suggested_first: List<Move> = [
  :next_heading, :next_field, :next_link, :previous_heading, :previous_field, :previous_link,
]

fn Try.press(edit self, move: Move) {
  start = @stops.last() else 0
  distance = @page.distance(start)
  good =
    Move.all.filter(it => @page.allows(it) and @page.distance(@page.land(start, it)) < distance)
  if not good.has(:next_item) and not good.has(:previous_item) {
    if good.has(move) {
      _ = @taken.add((move, @page.land(start, move)))
    } else if suggested_first.first_where(it => good.has(it)) is some(jump) {
      _ = @passed.add((jump, @page.land(start, jump)))
    }
  }

  @stops.push(@page.land(start, move))
  @has_ended = @stops.last() == @page.goal()
}

fn Try.score(self) -> Score {
  if not @has_ended { return :under_way }
  if @stops.last() != @page.goal() { return :gave_up(@stops.size) }
  :reached(@stops.size, @page.distance(0))
}

// ## Comparing it with the server

data Learner { id: Text, client: TestClient, tries: List<Try> = [] }

type Who = ann | bo
type Route = List<Move> where it.size <= 6

type Action =
  | practice(Who, Route, gives_up: Bool)
  | call_outdated(Who, Move)
  | rewrite(Page)
  | set_published(Bool)
  | crash

type Actions = List<Action> where it.size <= 12

test "the server agrees with a plain model" (page: Page, actions: Actions) with scenarios {
  set_time_limit(5m)
  play(() => compare(page, actions))
}

fn compare(first_page: Page, actions: [Action]) {
  tutor = signed_in("admin")
  exercise_id = publish(tutor, first_page.details())
  var page = first_page, is_published = true
  var learners =
    Who.all.map(who => Learner { client: joined(who.name), id: id_of(tutor, who.name) })
  for action in actions {
    match action {
      :practice(who, route, gives_up) => {
        edit learner = learners[Int(who)]
        starting = Server.practice.start(exercise_id)
        if is_published and learner.tries.all(it => it.has_ended) {
          learner.tries.push(Try { page })
        }

        if learner.tries.all(it => it.has_ended) {
          expect learner.client.send(starting) fails e and e.kind is :not_found
        } else {
          expect learner.client.send(starting) == learner.tries.size
          learner.go_on(route, gives_up)
        }
      }
      :call_outdated(who, move) => learners[Int(who)].call_outdated(move)
      :rewrite(next) => {
        _ = tutor.send(
          Server.exercises.update(exercise_id, Edit.of(page.details(), next.details()))
        )
        page = next
      }
      :set_published(wanted) => {
        tutor.send(Server.exercises.set_published(as_seen(tutor, exercise_id), wanted))
        is_published = wanted
      }
      :crash => {
        kill()
        scenarios.start([])
      }
    }
  }

  for learner in learners { learner.compare_reports(tutor) }
}

fn Learner.go_on(edit self, route: [Move], gives_up: Bool) {
  number = @tries.size
  edit tried = @tries[number - 1]
  for move in route {
    pressing = Server.practice.press(number, tried.stops.size, move)
    if tried.has_ended or not tried.page.allows(move) {
      expect @client.send(pressing) fails e and e.kind is :invalid
    } else {
      tried.press(move)
      expect @client.send(pressing) == tried.has_ended
    }
  }

  if gives_up and not tried.has_ended {
    @client.send(Server.practice.give_up(number, tried.stops.size))
    tried.has_ended = true
  }
}

fn Learner.call_outdated(self, move: Move) {
  for index, tried in @tries {
    seen = tried.stops.size - 1
    expect @client.send(Server.practice.press(index + 1, seen, move)) fails e and e.kind is :invalid
    expect @client.send(Server.practice.give_up(index + 1, seen)) fails e and e.kind is :invalid
  }
}

fn Learner.compare_reports(self, tutor: TestClient) {
  record = @client.send(Server.progress.my_record())
  expect tutor.send(Server.reports.learner(@id)).record == record
  expect tutor.send(Server.reports.learners()).first_where(it => it.id == @id)?.habits
    == record.habits
  expect record.attempts.reversed().map(it => it.score) == @tries.map(it => it.score())

  // There are too few actions to fill the 20 places, which progress.tests does.
  counted = @tries.filter(it => it.has_ended and it.taken.size + it.passed.size > 0)
  for jump in suggested_first {
    taken = counted.sum(it => it.taken.count(cut => cut.0 == jump))
    missed = counted.sum(it => it.passed.count(cut => cut.0 == jump and not it.taken.has(cut)))
    expect record.habits.first_where(it => it.jump == jump.label) is some(habit)
      and (habit.taken, habit.missed, habit.standing is :neglected)
        == (taken, missed, missed > taken)
  }

  for index, tried in @tries {
    shown = @client.send(Server.practice.my_attempt(index + 1))
    expect tutor.send(Server.reports.route(@id, index + 1)).attempt == shown
    expect shown.trail.map(it => Text(it.item?.label else "0")) == tried.stops.map(stop => "{stop}")
    expect (shown.review is not none) == tried.has_ended
  }
}

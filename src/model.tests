// Compares the server with a plain model that's written from NOTES.md. The model shares no code
// with the server, and knows a move only by its name.
import calls { Edit }
import server/backend
import server/private_rows { Private }
import server/scenarios { TestClient, kill }
import ../share/moves { Move }
import ../share/pretend_page { DrawnItem, Jumps }
import ../share/shortest
import ./attempt { Attempt }
import ./exercises { Details }
import ./habits
import ./helpers { as_seen, every_button, id_of, joined, play, publish, rewrite, signed_in }
import ./practice
import ./progress { Record, Score }
import ./reports
import ./state { State }

// ## The model

type Kinds = List<DrawnItem> where it.size <= 6

data Page { before: Kinds, target: DrawnItem, after: Kinds, jumps: Jumps }

// These are as a tutor writes them, such as "link" or "heading 2".
fn Page.kinds(self) -> List<Text> {
  (@before + [@target] + @after).map(item => match item {
    :plain(kind) => Text(kind.name)
    :heading_at(level) => "heading {level}"
  })
}

fn Page.goal(self) -> Int { @before.size + 1 }

fn Page.details(self) -> Details {
  kinds = @kinds()
  lines = List.filled_by(kinds.size, index => "{kinds[index]}: {index + 1}")
  Details { title: "Model", lines: lines.join("\n"), target: lines[@goal() - 1], jumps: @jumps }
}

fn Page.allows(self, move: Move) -> Bool {
  (@jumps.headings or not move.name.ends_with("heading"))
    and (@jumps.links or not move.name.ends_with("link"))
    and (@jumps.fields or not move.name.ends_with("field"))
    and (@jumps.level_1 or not move.name.ends_with("1"))
    and (@jumps.level_2 or not move.name.ends_with("2"))
    and (@jumps.level_3 or not move.name.ends_with("3"))
    and (@jumps.level_4 or not move.name.ends_with("4"))
    and (@jumps.level_5 or not move.name.ends_with("5"))
    and (@jumps.level_6 or not move.name.ends_with("6"))
}

fn Page.land(self, start: Int, move: Move) -> Int {
  (is_step, is_next) = (move.name.ends_with("item"), move.name.starts_with("next"))
  var stops = List<Int>()
  for index, kind in @kinds() {
    (word, level) = kind.cut(' ')
    is_of_level = level is some(digit) and move.name.ends_with("level_{digit}")
    if is_step or move.name.ends_with(word) or is_of_level { stops.push(index + 1) }
  }

  if not is_next { stops.reverse() }
  if stops.first_where(stop => if is_next { stop > start } else { stop < start }) is some(found) {
    return found
  }

  if @jumps.wrap and not is_step { stops.first() else start } else { start }
}

fn Page.distance(self, start: Int) -> Int {
  var reached: List<Int> = [start], rounds = 0
  while not reached.has(@goal()) {
    for position in copy reached {
      for move in Move.all.filter(it => @allows(it)) {
        end = @land(position, move)
        if not reached.has(end) { reached.push(end) }
      }
    }

    rounds += 1
  }

  rounds
}

// `taken` and `passed` have each shortcut with where it lands.
data Try {
  page: Page,
  stops: List<Int> = [],
  has_ended: Bool = false,
  taken: Set<(Move, Int)> = Set(),
  passed: Set<(Move, Int)> = Set(),
}

const suggested_first: List<Move> = [
  :next_heading,
  :next_level_1, :next_level_2, :next_level_3,
  :next_level_4, :next_level_5, :next_level_6,
  :next_field, :next_link,
  :previous_heading,
  :previous_level_1, :previous_level_2, :previous_level_3,
  :previous_level_4, :previous_level_5, :previous_level_6,
  :previous_field, :previous_link,
]

const habit_names: List<Text> = [
  "Previous heading", "Next heading", "Previous heading by level", "Next heading by level",
  "Previous link", "Next link", "Previous field", "Next field",
]

fn habit_name(jump: Move) -> Text {
  if not jump.name.contains("level") { return jump.label }
  if jump.name.starts_with("next") { "Next heading by level" } else { "Previous heading by level" }
}

fn Try.press(edit self, move: Move) {
  start = @stops.last() else 0
  distance = @page.distance(start)
  good =
    Move.all.filter(it => @page.allows(it) and @page.distance(@page.land(start, it)) < distance)
  if not good.has(:next_item) and not good.has(:previous_item) {
    if good.has(move) {
      _ = @taken.add((move, @page.land(start, move)))
    } else if suggested_first.first_where(it => good.has(it)) is some(jump) {
      _ = @passed.add((jump, @page.land(start, jump)))
    }
  }

  @stops.push(@page.land(start, move))
  @has_ended = @stops.last() == @page.goal()
}

fn Try.score(self) -> Score {
  if not @has_ended { return :under_way }
  if @stops.last() != @page.goal() { return :gave_up(@stops.size) }
  :reached(@stops.size, @page.distance(0))
}

fn Try.times_taken(self, habit: Str) -> Int { @taken.count(cut => habit_name(cut.0) == habit) }

fn Try.times_missed(self, habit: Str) -> Int {
  @passed.count(cut => habit_name(cut.0) == habit and not @taken.has(cut))
}

// The route that the app suggests, which takes the first good move at each step.
fn Page.suggested_route(self) -> List<Move> {
  var route = List<Move>(), position = 0
  while position != @goal() {
    move = by_preference.first_where(it => {
      @allows(it) and @distance(@land(position, it)) < @distance(position)
    }) else panic("no move gets closer")

    position = @land(position, move)
    route.push(move)
  }

  route
}

const by_preference: List<Move> =
  suggested_first[..9] + [Move.next_item] + suggested_first[9..] + [Move.previous_item]

// For each of these habits that the page trains, how often its route uses it, and of how many
// moves.
fn Page.trains(self, names: [Text]) -> List<(Text, Int, Int)> {
  route = @suggested_route()
  names
    .map(name => (copy name, route.count(it => habit_name(it) == name), route.size))
    .filter(((_, uses, _)) => uses > 0)
}

// ## Comparing it with the rules

// A scene is slow, and its few moves are often switched off. This tries many more routes.
test "routes and habits agree with a plain model" (page: Page, presses: List<Move>) {
  real = exercises.content_of(page.details()).page
  var tried = Try { page }, route = List<Move>()
  for move in presses.filter(it => page.allows(it)) {
    if tried.has_ended { break }
    tried.press(move)
    route.push(move)
  }

  expect moves.stops(real, route).map(stop => Int(stop)) == tried.stops
  expect shortest.route(real).size == page.distance(0)
  expect shortest.route(real) == page.suggested_route()
  expect habits.total(habits.of_route(real, route))
      .map(it => (Text(it.skill.label), it.taken, it.missed))
    == habit_names.map(name => (copy name, tried.times_taken(name), tried.times_missed(name)))
}

test "a screen may move or give up exactly if it has each of the attempt's moves" (
  page: Page,
  missing: List<Move>,
  gives_up: Bool,
) {
  (ann, now) = (backend.fake_user("ann"), Moment.epoch())
  fresh = Attempt { exercise_id: "1", content: exercises.content_of(page.details()), started: now }
  var db = State {}
  db.attempts.insert(("ann", 1), Private("ann", fresh))

  (before, buttons) = (practice.my_attempt(ann, db, 1), Move.all.filter(it => not missing.has(it)))
  refusal: Text? = {
    if gives_up {
      practice.give_up(ann, edit db, now, 1, 0, buttons)
    } else {
      _ = practice.press(ann, edit db, now, 1, 0, :next_item, buttons)
    }

    none
  } catch calls.CallError(error) {
    error.message
  }

  is_short = missing.any(it => page.allows(it))
  expect refusal == if is_short { "This page is out of date. Please reload it." } else { none }
  expect (practice.my_attempt(ann, db, 1) == before) == is_short
}

// ## Comparing it with the server

data Learner { id: Text, client: TestClient, tries: List<Try> = [] }

type Who = ann | bo
type Route = List<Move> where it.size <= 6

type Action =
  | practice(Who, Route, gives_up: Bool)
  | call_outdated(Who, Move)
  | rewrite(Page)
  | set_published(Bool)
  | crash

type Actions = List<Action> where it.size <= 12

test "the server agrees with a plain model" (page: Page, actions: Actions) with scenarios {
  set_time_limit(5m)
  play(() => compare(page, actions))
}

fn compare(first_page: Page, actions: [Action]) {
  tutor = signed_in("admin")
  exercise_id = publish(tutor, first_page.details())
  var page = first_page, is_published = true
  var learners =
    Who.all.map(who => Learner { client: joined(who.name), id: id_of(tutor, who.name) })
  for action in actions {
    match action {
      :practice(who, route, gives_up) => {
        edit learner = learners[Int(who)]
        starting = Server.practice.start(exercise_id)
        if is_published and learner.tries.all(it => it.has_ended) {
          learner.tries.push(Try { page })
        }

        if learner.tries.all(it => it.has_ended) {
          expect learner.client.send(starting) fails e and e.kind is :not_found
        } else {
          expect learner.client.send(starting) == learner.tries.size
          learner.go_on(route, gives_up)
        }
      }
      :call_outdated(who, move) => learners[Int(who)].call_outdated(move)
      :rewrite(next) => {
        _ = tutor.send(
          Server.exercises.update(exercise_id, Edit.of(page.details(), next.details()))
        )
        page = next
      }
      :set_published(wanted) => {
        tutor.send(Server.exercises.set_published(as_seen(tutor, exercise_id), wanted))
        is_published = wanted
      }
      :crash => {
        kill()
        scenarios.start([])
      }
    }
  }

  for learner in learners {
    learner.compare_reports(tutor, if is_published { page } else { none })
  }
}

fn Learner.go_on(edit self, route: [Move], gives_up: Bool) {
  number = @tries.size
  edit tried = @tries[number - 1]
  for move in route {
    pressing = Server.practice.press(number, tried.stops.size, move, every_button)
    if tried.has_ended or not tried.page.allows(move) {
      expect @client.send(pressing) fails e and e.kind is :invalid
    } else {
      tried.press(move)
      expect @client.send(pressing) == tried.has_ended
    }
  }

  if gives_up and not tried.has_ended {
    @client.send(Server.practice.give_up(number, tried.stops.size, every_button))
    tried.has_ended = true
  }
}

fn Learner.call_outdated(self, move: Move) {
  for index, tried in @tries {
    seen = tried.stops.size - 1
    expect @client.send(Server.practice.press(index + 1, seen, move, every_button)) fails e
      and e.kind is :invalid
    expect @client.send(Server.practice.give_up(index + 1, seen, every_button)) fails e
      and e.kind is :invalid
  }
}

fn Learner.compare_reports(self, tutor: TestClient, published: Page?) {
  record = @client.send(Server.progress.my_record())
  for_tutor = tutor.send(Server.reports.learner(@id)).record
  has_seen_answer = @tries.any(it => it.has_ended and it.page.details() == published?.details())
  expect record == if has_seen_answer { for_tutor } else { Record { ..for_tutor, suggestions: [] } }
  expect tutor.send(Server.reports.learners()).first_where(it => it.id == @id)?.habits
    == record.habits
  expect record.attempts.reversed().map(it => it.score) == @tries.map(it => it.score())

  // There are too few actions to fill the 20 places, which progress.tests does.
  counted = @tries.filter(it => it.has_ended and it.taken.size + it.passed.size > 0)
  expect record.habits.map(it => it.skill) == habit_names
  for habit in record.habits {
    taken = counted.sum(it => it.times_taken(habit.skill))
    missed = counted.sum(it => it.times_missed(habit.skill))
    expect (habit.taken, habit.missed, habit.standing is :neglected)
      == (taken, missed, missed > taken)
  }

  neglected = record.habits.filter(it => it.standing is :neglected).map(it => it.skill)
  expect for_tutor.suggestions.map(it => (copy it.skill, it.figures.uses, it.figures.moves))
    == (published?.trains(neglected) else [])

  for index, tried in @tries {
    shown = @client.send(Server.practice.my_attempt(index + 1))
    expect tutor.send(Server.reports.route(@id, index + 1)).attempt == shown
    expect shown.trail.map(it => Text(it.item?.label else "0")) == tried.stops.map(stop => "{stop}")
    expect (shown.review is not none) == tried.has_ended
  }
}

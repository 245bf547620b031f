// Puts moves and routes into words that read well aloud.
import ./moves { Move, landing }
import ./pretend_page { Jumps, Position, PretendPage, top }

pub fn move_count(count: Int) -> Text { count.with_noun("move", "moves") }

// Joins words as in "a, b and c".
pub fn listed(words: [Text]) -> Text {
  last = words.last() else return ""
  if words.size == 1 { last } else { "{words[..words.size - 1].join(", ")} and {last}" }
}

pub fn jumps_offered(jumps: Jumps) -> Text {
  kinds = moves.offered(jumps).filter(it => it.is_forward).filter_map(sought_by)
  if kinds.is_empty() { return "No jumps, only item by item." }
  ending = if jumps.wrap { "wrap around" } else { "stop at" }
  "Jumps by {listed(kinds)}, which {ending} the ends of the page."
}

fn sought_by(move: Move) -> Text? {
  kind = try move.seeks
  if move.level is some(level) { "{kind.name} level {level}" } else { Text(kind.name) }
}

pub fn place(page: PretendPage, position: Position) -> Text {
  page.item_at(position)?.named() else "the top of the page"
}

// A sentence for each run of the same move.
pub fn directions(page: PretendPage, route: [Move]) -> List<Text> {
  var sentences = List<Text>(), position = top, run = 0
  for index, move in route {
    position = landing(page, position, move)
    run += 1
    if route.get(index + 1) == move { continue }

    // Without a pause, "level 2 3 times" could be heard as one number.
    pause = if move.level is not none and run > 1 { "," } else { "" }
    sentences.push("{move.label}{pause}{repeats(run)}, to {place(page, position)}.")
    run = 0
  }

  sentences
}

fn repeats(count: Int) -> Text {
  match count {
    1 => ""
    2 => " twice"
    else => " {count} times"
  }
}

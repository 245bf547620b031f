import ../share/pretend_page { DrawnPage, Jumps, page_of }

fn summary(tallies: [Tally]) -> List<Text> {
  tallies
    .filter(it => it.taken + it.missed > 0)
    .map(it => "{it.jump.name} +{it.taken} -{it.missed}")
}

test "walking down a page is one miss for each heading, and not for each item" {
  route = List.filled(8, Move.next_item)
  expect summary(of_route(page_of("ttthttth", 8), route)) == ["next_heading +0 -2"]
}

test "a shortcut that's taken late isn't missed, unless it saved nothing by then" {
  page = page_of("ttth", 4)
  expect summary(of_route(page, [:next_item, :next_heading])) == ["next_heading +1 -0"]
  expect summary(of_route(page, [:next_item, :next_item, :next_item, :next_heading]))
    == ["next_heading +0 -1"]
}

test "each direction of a jump has its own tally" {
  route: List<Move> = [:next_heading, :previous_item, :previous_item]
  expect summary(of_route(page_of("llllth", 4), route))
    == ["next_heading +1 -0", "previous_link +0 -1"]
}

test "a slower jump misses the shortcut too" {
  expect summary(of_route(page_of("ttlttf", 6), [:next_link])) == ["next_field +0 -1"]
}

test "a jump that's switched off isn't missed" {
  page = page_of("ttth", 4, jumps: Jumps { headings: false })
  expect summary(of_route(page, List.filled(4, Move.next_item))).is_empty()
}

test "a jump by level doesn't count as taking Next heading, even if both land on the same item" {
  page = page_of("ttt2", 4, jumps: Jumps { level_2: true })
  expect summary(of_route(page, [:next_level_2])) == ["next_level_2 +1 -0"]
  expect summary(of_route(page, [:next_item, :next_level_2]))
    == ["next_heading +0 -1", "next_level_2 +1 -0"]
}

test "all the levels add up into one habit for each direction" {
  tallies = jumps
    .filter(it => it.level is not none)
    .map(jump => Tally { jump, taken: if jump.is_forward { 1 } else { 2 }, missed: 3 })
  expect total(tallies).filter(it => it.taken + it.missed > 0) == [
    Total { skill: :previous_by_level, taken: 12, missed: 18 },
    Total { skill: :next_by_level, taken: 6, missed: 18 },
  ]
}

test "with all levels off, giving headings levels changes no tally" (
  drawn: DrawnPage,
  presses: List<Move>,
) {
  page = drawn.with_levels_off()
  route = presses.filter(move => move.is_offered(page.jumps))
  expect of_route(page, route) == of_route(pretend_page.without_levels(page), route)
}

test "no shortest route misses anything, whichever way it breaks ties" (
  drawn: DrawnPage,
  picks: List<u8>,
) {
  page = drawn.page()
  left = shortest.distances(page)
  var route = List<Move>(), position = top
  while position != page.target {
    choices = Move.all.filter(move => gets_closer(page, left, position, move))
    route.push(choices[Int(picks.get(route.size) else 0) % choices.size])
    position = moves.end_of(page, route)
  }

  expect route.size == shortest.route(page).size
  expect of_route(page, route).all(tally => tally.missed == 0)
}

test "a jump is neglected if it's missed more often than it's taken" {
  (once, twice) = (
    Tally { jump: :next_link, taken: 1, missed: 1 },
    Tally { jump: :next_link, taken: 1, missed: 2 },
  )
  expect total([twice]).any(it => it.is_neglected())
    and not total([once]).any(it => it.is_neglected())
  expect total([once, twice]).filter(it => it.taken + it.missed > 0)
    == [Total { skill: :next_link, taken: 2, missed: 3 }]
}

import ./pretend_page { DrawnPage, Jumps, all_levels, page_of }

test "the route changes with the jumps that are switched on" {
  letters = "lllthtft"
  expect route(page_of(letters, 8)) == [:next_field, :next_item]
  expect route(page_of(letters, 8, jumps: Jumps { fields: false }))
    == [:next_heading, :next_item, :next_item, :next_item]
  expect route(page_of(letters, 8, jumps: Jumps { fields: false, headings: false }))
    == List.filled(3, Move.next_link) + List.filled(5, Move.next_item)
}

test "of routes that tie, it suggests the one by headings" {
  expect route(page_of("llhlthtl", 8)) == [:next_heading, :next_heading, :next_link]
}

test "if a field and a link tie, it suggests the field" {
  expect route(page_of("tltft", 3)) == [:next_field, :previous_item]
  expect route(page_of("lflflfltft", 8, jumps: Jumps { wrap: true }))[0] == :previous_field
}

test "of jumps that tie, it suggests a forward one, and then a heading, a level and a field" {
  expect route(page_of("tt2", 3, jumps: all_levels)) == [:next_heading]
  expect route(page_of("ht2", 3, jumps: Jumps { ..all_levels, wrap: true })) == [:next_level_2]
  expect route(page_of("htft6t", 4, jumps: all_levels))[0] == :next_level_6
  expect route(page_of("2", 1, jumps: Jumps { ..all_levels, headings: false })) == [:next_level_2]
}

test "of two levels that tie, it suggests the lower, in either direction" {
  (low, is_forward) = (each(1..6), each(true, false))
  (first, second) = each((low, low + 1), (low + 1, low))
  jumps = Jumps { ..all_levels, headings: false, wrap: true }
  page = if is_forward {
    page_of("{first}t{second}", 2, jumps: jumps)
  } else {
    page_of("{first}{second}tt{first}t{second}", 6, jumps: jumps)
  }

  suggested = route(page)[0]
  expect suggested.level == low and suggested.is_forward == is_forward
}

test "levels bring a story in the fourth of six sections from 24 moves away to 6" {
  letters = "2333333".repeat(6)
  by_level = Jumps { level_2: true, level_3: true }
  expect route(page_of(letters, 24)).size == 24
  expect route(page_of(letters, 24, jumps: by_level)).size == 6
}

test "with all levels off, giving headings levels changes no landing and no route" (
  drawn: DrawnPage,
) {
  page = drawn.with_levels_off()
  plain = pretend_page.without_levels(page)
  expect route(page) == route(plain)
  for move in moves.offered(page.jumps) {
    for start in 0..=page.items.size {
      expect landing(page, start, move) == landing(plain, start, move)
    }
  }
}

test "it can be quicker to overshoot and come back" {
  expect route(page_of("lllltth", 4)) == [:next_heading, :previous_link]
}

test "the route goes round the end of the page only if jumps wrap" {
  expect route(page_of("llll", 4, jumps: Jumps { wrap: true })) == [:previous_link]
  expect route(page_of("llll", 4)).size == 4
}

expect route(page_of("t", 1)) == [:next_item]
expect route(page_of("t".repeat(max_items), max_items)).size == max_items
expect route(page_of("t".repeat(max_items - 1) + "h", 80)).size == 71

test "it's as long as trying every move, round by round, says" (drawn: DrawnPage) {
  page = drawn.page()
  var reached = Set.of([top]), rounds = 0
  while not reached.has(page.target) {
    var next = Set<Position>()
    for position in reached {
      for move in moves.offered(page.jumps) { _ = next.add(landing(page, position, move)) }
    }

    (reached, rounds) = (next, rounds + 1)
  }

  expect route(page).size == rounds
}

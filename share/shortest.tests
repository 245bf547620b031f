import ./pretend_page { DrawnPage, Jumps, page_of }

test "the route changes with the jumps that are switched on" {
  letters = "lllthtft"
  expect route(page_of(letters, 8)) == [:next_field, :next_item]
  expect route(page_of(letters, 8, jumps: Jumps { fields: false }))
    == [:next_heading, :next_item, :next_item, :next_item]
  expect route(page_of(letters, 8, jumps: Jumps { fields: false, headings: false }))
    == List.filled(3, Move.next_link) + List.filled(5, Move.next_item)
}

test "of routes that tie, it suggests the one by headings" {
  expect route(page_of("llhlthtl", 8)) == [:next_heading, :next_heading, :next_link]
}

test "if a field and a link tie, it suggests the field" {
  expect route(page_of("tltft", 3)) == [:next_field, :previous_item]
  expect route(page_of("lflflfltft", 8, jumps: Jumps { wrap: true }))[0] == :previous_field
}

test "it can be quicker to overshoot and come back" {
  expect route(page_of("lllltth", 4)) == [:next_heading, :previous_link]
}

test "the route goes round the end of the page only if jumps wrap" {
  expect route(page_of("llll", 4, jumps: Jumps { wrap: true })) == [:previous_link]
  expect route(page_of("llll", 4)).size == 4
}

expect route(page_of("t", 1)) == [:next_item]
expect route(page_of("t".repeat(max_items), max_items)).size == max_items
expect route(page_of("t".repeat(max_items - 1) + "h", 80)).size == 71

test "it's as long as trying every move, round by round, says" (drawn: DrawnPage) {
  page = drawn.page()
  var reached = Set.of([top]), rounds = 0
  while not reached.has(page.target) {
    var next = Set<Position>()
    for position in reached {
      for move in moves.offered(page.jumps) { _ = next.add(landing(page, position, move)) }
    }

    (reached, rounds) = (next, rounds + 1)
  }

  expect route(page).size == rounds
}

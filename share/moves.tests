import ./pretend_page { DrawnPage, page_of }

test "steps go one item at a time, and stop at the ends even where jumps wrap" {
  page = page_of("hlt", 3, jumps: Jumps { wrap: each(false, true) })
  expect [0, 1, 2, 3].map(start => Int(landing(page, start, :next_item))) == [1, 2, 3, 3]
  expect [0, 1, 2, 3].map(start => Int(landing(page, start, :previous_item))) == [0, 1, 1, 2]
}

test "a jump goes to the nearest item of its kind, or stays if there's none" {
  page = page_of("hlthflt", 7)
  expect landing(page, top, :next_heading) == 1
  expect landing(page, 1, :next_heading) == 4
  expect landing(page, 4, :next_heading) == 4
  expect landing(page, 7, :previous_heading) == 4
  expect landing(page, 2, :next_link) == 6
  expect landing(page, 6, :previous_link) == 2
  expect landing(page, top, :next_field) == 5
  expect landing(page, 7, :previous_field) == 5
  expect landing(page, top, :previous_field) == top
}

test "a jump that wraps goes on from the other end" {
  page = page_of("hlthfl", 3, jumps: Jumps { wrap: true })
  expect landing(page, 4, :next_heading) == 1
  expect landing(page, top, :previous_link) == 6
  expect landing(page, 5, :next_field) == 5
}

test "a jump by level passes over every other heading, and the plain jumps over none" {
  page = page_of("23h1t24", 5)
  expect stops(page, List.filled(3, Move.next_level_2)) == [1, 6, 6]
  expect landing(page, 6, :previous_level_2) == 1
  expect landing(page, 7, :previous_level_3) == 2
  expect landing(page, 3, each(:next_level_5, :previous_level_5)) == 3
  expect stops(page, List.filled(6, Move.next_heading)) == [1, 2, 3, 4, 6, 7]
  expect landing(page, 4, :previous_heading) == 3
}

test "a jump by level wraps when the others do" {
  page = page_of("123h23", 1, jumps: Jumps { wrap: true })
  expect landing(page, 5, :next_level_2) == 2
  expect landing(page, top, :previous_level_2) == 5
  expect landing(page, 3, :next_level_6) == 3
}

expect end_of(page_of("hlthflt", 7), [:next_field, :next_field, :previous_link, :next_item]) == 3

expect offered(Jumps { headings: false, fields: false })
  == [:previous_item, :next_item, :previous_link, :next_link]

expect offered(Jumps { headings: false, links: false })
  == [:previous_item, :next_item, :previous_field, :next_field]

expect offered(Jumps { headings: false, links: false, level_6: true, level_1: true })
    .map(it => it.label)
  == [
    "Previous item", "Next item", "Previous field", "Next field",
    "Previous heading level 1", "Next heading level 1", "Previous heading level 6",
    "Next heading level 6",
  ]

test "every move lands where walking item by item would" (drawn: DrawnPage, move: Move) {
  page = drawn.page()
  (direction, some(sought)) =
    move.name.cut('_') else panic("a move's name begins with its direction")
  for start in 0..=page.items.size {
    var cursor: Int = start, expected: Int = start
    for _ in page.items {
      cursor += if direction == "next" { 1 } else { -1 }
      if not (1 <= cursor <= page.items.size) {
        if sought == "item" or not page.jumps.wrap { break }
        cursor = if cursor < 1 { page.items.size } else { 1 }
      }

      item = page.items[cursor - 1]
      has_level = item.level is some(level) and sought == "level_{level}"
      if sought == "item" or item.kind.name == sought or has_level {
        expected = cursor
        break
      }
    }

    expect landing(page, start, move) == expected
  }
}

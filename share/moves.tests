import ./pretend_page { DrawnPage, page_of }

test "steps go one item at a time, and stop at the ends even where jumps wrap" {
  page = page_of("hlt", 3, jumps: Jumps { wrap: each(false, true) })
  expect [0, 1, 2, 3].map(start => Int(landing(page, start, :next_item))) == [1, 2, 3, 3]
  expect [0, 1, 2, 3].map(start => Int(landing(page, start, :previous_item))) == [0, 1, 1, 2]
}

test "a jump goes to the nearest item of its kind, or stays if there's none" {
  page = page_of("hlthflt", 7)
  expect landing(page, top, :next_heading) == 1
  expect landing(page, 1, :next_heading) == 4
  expect landing(page, 4, :next_heading) == 4
  expect landing(page, 7, :previous_heading) == 4
  expect landing(page, 2, :next_link) == 6
  expect landing(page, 6, :previous_link) == 2
  expect landing(page, top, :next_field) == 5
  expect landing(page, 7, :previous_field) == 5
  expect landing(page, top, :previous_field) == top
}

test "a jump that wraps goes on from the other end" {
  page = page_of("hlthfl", 3, jumps: Jumps { wrap: true })
  expect landing(page, 4, :next_heading) == 1
  expect landing(page, top, :previous_link) == 6
  expect landing(page, 5, :next_field) == 5
}

expect end_of(page_of("hlthflt", 7), [:next_field, :next_field, :previous_link, :next_item]) == 3

expect offered(Jumps { headings: false, fields: false })
  == [:previous_item, :next_item, :previous_link, :next_link]

expect offered(Jumps { headings: false, links: false })
  == [:previous_item, :next_item, :previous_field, :next_field]

test "every move lands where walking item by item would" (drawn: DrawnPage, move: Move) {
  page = drawn.page()
  (direction, some(sought)) = move.name.cut('_') else panic("a move's name has two words")
  for start in 0..=page.items.size {
    var cursor: Int = start, expected: Int = start
    for _ in page.items {
      cursor += if direction == "next" { 1 } else { -1 }
      if not (1 <= cursor <= page.items.size) {
        if sought == "item" or not page.jumps.wrap { break }
        cursor = if cursor < 1 { page.items.size } else { 1 }
      }

      if sought == "item" or page.items[cursor - 1].kind.name == sought {
        expected = cursor
        break
      }
    }

    expect landing(page, start, move) == expected
  }
}

import ./pretend_page { page_of }

test "directions join repeats of a move, and say where they end" {
  route = List.filled(3, Move.next_link) + [:next_heading, :next_heading, :next_link]
  expect directions(page_of("lllhhl", 6), route) == [
    "Next link 3 times, to the link “l3”.",
    "Next heading twice, to the heading “h5”.",
    "Next link, to the link “l6”.",
  ]
}

test "a comma keeps a level apart from a count" {
  route = List.filled(3, Move.next_level_2) + [:next_level_3, :next_level_3, :previous_level_1]
  expect directions(page_of("122233", 1), route) == [
    "Next heading level 2, 3 times, to the level 2 heading “h4”.",
    "Next heading level 3, twice, to the level 3 heading “h6”.",
    "Previous heading level 1, to the level 1 heading “h1”.",
  ]
}

expect jumps_offered(Jumps { links: false, fields: false, level_2: true, level_3: true })
  == "Jumps by heading, heading level 2 and heading level 3, which stop at the ends of the page."

expect jumps_offered(Jumps { headings: false, links: false, fields: false, level_6: true })
  == "Jumps by heading level 6, which stop at the ends of the page."

expect jumps_offered(Jumps {})
  == "Jumps by heading, link and field, which stop at the ends of the page."

expect jumps_offered(Jumps { headings: false, fields: false, wrap: true })
  == "Jumps by link, which wrap around the ends of the page."

expect jumps_offered(Jumps { headings: false, links: false, fields: false })
  == "No jumps, only item by item."

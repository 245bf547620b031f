import ./pretend_page { page_of }

test "directions join repeats of a move, and say where they end" {
  route = List.filled(3, Move.next_link) + [:next_heading, :next_heading, :next_link]
  expect directions(page_of("lllhhl", 6), route) == [
    "Next link 3 times, to the link “l3”.",
    "Next heading twice, to the heading “h5”.",
    "Next link, to the link “l6”.",
  ]
}

expect jumps_offered(Jumps {})
  == "Jumps by heading, link and field, which stop at the ends of the page."

expect jumps_offered(Jumps { headings: false, fields: false, wrap: true })
  == "Jumps by link, which wrap around the ends of the page."

expect jumps_offered(Jumps { headings: false, links: false, fields: false })
  == "No jumps, only item by item."

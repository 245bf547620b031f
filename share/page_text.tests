import ./pretend_page { DrawnPage }

expect parse("Heading: Welcome\r\n\n  l :  Open: 9 to 5 \nf:Name\ntext: Hi") == [
  Item { kind: :heading, label: "Welcome" },
  Item { kind: :link, label: "Open: 9 to 5" },
  Item { kind: :field, label: "Name" },
  Item { kind: :text, label: "Hi" },
]

fn mistake_of(text: Str) -> Text? {
  _ = parse(text) catch mistake { return mistake.message }
  none
}

test "a mistake names its line, counting the blank ones" {
  expect mistake_of("h: Hi\n\nbutton: Go")
    == "Line 3, “button: Go”, has to begin with heading:, link:, field: or text:"
  expect mistake_of("link") == "Line 1, “link”, has to begin with heading:, link:, field: or text:"
  expect mistake_of("link: \u{a0}") == "Line 1, “link:”, needs 1 to 200 characters after its colon."
}

test "a heading's level is written in either case, with or without a space" {
  items = parse("{each("heading 2", "heading2", "h2", "h 2", "H2", " HEADING\u{a0} 2 ")}: Sport")
  expect items == [Item { kind: :heading, label: "Sport", level: 2 }]
  expect write(items) == "heading 2: Sport"
}

expect parse("h6: A\nh: 2\nh1: 3: B").map(line_of)
  == ["heading 6: A", "heading: 2", "heading 1: 3: B"]

test "any other level is refused" {
  line = "{each("h0", "h7", "h22", "h02", "heading 99999999999999999999")}: A"
  expect mistake_of("h1: Hi\n\n{line}") == "Line 3, “{line}”, needs a level from 1 to 6, or none."
}

test "so is a level on another kind of item" {
  line = "{each("link 2", "f1", "text 7")}: A"
  expect mistake_of(line) == "Line 1, “{line}”, can't have a level. Only a heading can."
}

test "so is a level that isn't just a digit after its kind" {
  line = "{each("h-2", "h+2", "h2.0", "h 2 2", "h two", "h²", "h٢", "2", "2h")}: A"
  expect mistake_of(line) == "Line 1, “{line}”, has to begin with heading:, link:, field: or text:"
}

test "a page has 1 to 150 items, of up to 200 characters" {
  expect mistake_of(" \n") == "Write at least one item."
  expect mistake_of("t: {"é".repeat(200)}\n".repeat(150)) is none
  expect mistake_of("t: a\n".repeat(151)) == "A page can have at most 150 items."
  expect mistake_of("t: {"é".repeat(201)}") is not none
}

test "a page reads back as it was written" (drawn: DrawnPage) {
  expect parse(write(drawn.page().items)) == drawn.page().items
}

test "any words that are accepted read back the same" (words: Text) {
  items = parse("text: {words}") catch _ { return }
  expect parse(write(items)) == items
}

expect position_of(parse("h: Hours\nl: Hours"), "link: Hours") == 2

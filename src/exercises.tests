import test_tabs { css }
import unicode
import server/scenarios { TestClient, anonymous }
import ./helpers { as_seen, invited, joined, library, play, publish, signed_in }

test "only tutors get the list of exercises, which starts empty" with scenarios, test_tabs {
  play(() => {
    tab = signed_in("admin").open_tab("/exercises")
    expect tab.has_text(css("main"), "There are no exercises yet.")
    expect joined("ann").send(Server.exercises.list()) fails e and e.kind is :forbidden
    expect anonymous().send(Server.exercises.list()) fails e and e.kind is :signed_out
  })
}

test "another tutor can copy an exercise, but only its author or an admin changes it"
    with scenarios {
  play(() => {
    ((tess, _), (tom, _)) = (invited("tess", :tutor), invited("tom", :tutor))
    id = publish(tess, library)
    (seen, renaming) = (as_seen(tom, id), Edit.of(library, Details { ..library, title: "Books" }))
    expect not tom.send(Server.exercises.sheet(id)).may_change
    expect tom.send(Server.exercises.update(id, renaming)) fails e and e.kind is :forbidden
    expect tom.send(Server.exercises.set_published(seen, false)) fails e and e.kind is :forbidden
    expect tom.send(Server.exercises.delete(seen)) fails e and e.kind is :forbidden

    _ = tom.send(Server.exercises.duplicate(id))
    _ = signed_in("admin").send(Server.exercises.update(id, renaming))
    expect tom.send(Server.exercises.list()).map(it => "{it.title}, {it.author}, {it.is_published}")
      == ["Books, tess, true", "Copy of Library, tom, false"]
  })
}

test "a copy is a draft, whose title says that it's a copy if there's room" with scenarios {
  (length, beginning) = each((72, "Copy of "), (73, ""))
  play(() => {
    (tutor, title) = (signed_in("admin"), "é".repeat(length))
    copy_id = tutor.send(Server.exercises.duplicate(publish(tutor, Details { ..library, title })))
    copied = tutor.send(Server.exercises.sheet(copy_id)).exercise
    expect copied.title == "{beginning}{title}" and not copied.is_published
  })
}

test "an exercise isn't saved, published or deleted from a screen that's behind" with scenarios {
  play(() => {
    tutor = signed_in("admin")
    id = tutor.send(Server.exercises.add(library))
    seen = as_seen(tutor, id)
    _ = tutor.send(Server.exercises.update(id, Edit.of(library, Details { ..library, title: "A" })))
    late_edit = Edit.of(library, Details { ..library, title: "B" })
    expect tutor.send(Server.exercises.update(id, late_edit)) fails e
      and e.code == "changed_elsewhere"
    expect tutor.send(Server.exercises.set_published(seen, true)) fails e
      and e.code == "changed_elsewhere"
    expect tutor.send(Server.exercises.delete(seen)) fails e and e.code == "changed_elsewhere"
  })
}

test "the target has to be one item of the page, which no other sounds like" {
  expect content_of(library).page.target == 9
  expect content_of(Details { ..library, lines: "h: Renew\n{library.lines}" }).page.target == 10
  expect content_of(Details { ..library, target: "field: Renew" }) fails e
    and e.message.contains("Choose one of the page's items")
  expect content_of(Details { ..library, lines: "{library.lines}\nl: RENEW" }) fails e
    and e.message.contains("reads the same")
}

test "an item that differs from the target only in what can't be heard is refused" {
  twin = each("Renew now.", "Renew now :", "Renew  now", "Renew\u{a0}now", "Re\u{ad}new\tnow")
  details = Details {
    ..library,
    lines: "l: Renew now\nl: {twin}",
    target: "link: {each("Renew now", twin)}",
  }

  expect content_of(details) fails e and e.message.contains("reads the same")
}

test "so is one that differs only in a curly apostrophe, a pause or a control character" {
  twin = each("Today’s news", "Today's news…", "Today's news,", "Today's\u{1} news")
  details = Details { ..library, lines: "l: Today's news\nl: {twin}", target: "link: {twin}" }
  expect content_of(details) fails e and e.message.contains("reads the same")
}

// Whether a page of these two links is refused, which mustn't depend on which is the target.
fn are_twins(a: Str, b: Str) -> Bool {
  refused = [a, b].map(target => {
    _ = content_of(Details {
      ..library,
      lines: "l: {a}\nl: {b}",
      target: "link: {target}",
    }) catch error {
      expect error.message == "Another item reads the same as the target. Reword one of them."
      return true
    }

    false
  })

  expect refused[0] == refused[1]
  refused[0]
}

test "a mark counts as a space wherever it stands" {
  expect are_twins(
    "Hours—Saturday",
    each(
      "Hours — Saturday",
      "Hours Saturday",
      "Hours -- Saturday",
      "Hours \u{2015} Saturday",
      "Hours:Saturday",
    ),
  )
  expect are_twins("Wait…what", "Wait… what") and are_twins("Fares(adult)", "Fares (adult)")
  expect are_twins("Today's news", "Today\u{2018}s news")
  expect are_twins("Sign-in", each("Sign in", "Sign\u{2011}in"))
}

test "but a space, a symbol or a mark by itself can be heard" {
  (a, b) = each(("We're", "Were"), ("C", "C++"), ("«", "»"), ("-", "+"))
  expect not are_twins(a, b)
  expect not are_twins("Part 1.5", each("Part 15", "Part 1 5", "Part -1.5"))
}

test "brackets, quotes and a dash at the end make twins, but symbols, accents and numbers don't" {
  expect are_twins("(Back)", "Back") and not are_twins("<Back>", "Back")
  expect are_twins("¿Qué?", "QUÉ") and not are_twins("Qué", "Que")
  expect are_twins("Grade A-", "Grade A") and are_twins("1,000", "“1,000”")
  expect not are_twins("1,000", "1 000") and not are_twins("9:30", "9 30")
}

expect are_twins("?", "…")

const marks: List<Text> = [
  " ", "'", "’", "‘", "‛", "ʼ", "ʻ", "´", "`", "′", "＇", "\"", "“", "”", "„", "«", "»", "\u{ff02}",
  "\u{275d}", "「",
  "(", ")", "[", "]", "\{", "}", "（", "】", "⟨",
  ".", ",", ";", ":", "?", "!", "¿", "…", "‥", "‼", "。", "，", "．", "؟", "।", "։", "።", "\u{387}",
  "-", "\u{2010}", "\u{2011}", "‒", "–", "—", "\u{2015}", "−", "－", "⸺", "־", "\u{2043}",
]

type Picks = List<u8> where it.size <= 4

fn picked(picks: Picks) -> Text { picks.map(pick => marks[Int(pick) % marks.size]).join("") }

// Any marks before, between and after two words. There's always one between them.
data Marking { before: Picks, gap: u8, between: Picks, after: Picks }

fn Marking.of(self, first: Str, second: Str) -> Text {
  gap = "{picked([@gap])}{picked(@between)}"
  unicode.trim("{picked(@before)}{first}{gap}{second}{picked(@after)}")
}

test "whatever marks two items have, and wherever, they're twins exactly if their words are the same" (
  a: Marking,
  b: Marking,
) {
  expect are_twins(a.of("fares", "adult"), b.of("Fares", "adult"))
  expect not are_twins(a.of("fares", "adult"), b.of("fares", "child"))
  expect not are_twins(a.of("fares", "adult"), b.of("fare", "sadult"))
}

test "each mark is a space between two words, and between a word and a number" {
  for mark in marks {
    expect are_twins("Gate{mark}B", "Gate B") and are_twins("5{mark}gates", "5 gates")
    expect are_twins("Gate{mark} 5", "Gate 5") and not are_twins("Gate{mark}B", "GateB")
  }
}

test "a number's own marks tell items apart" {
  numbers = [
    "5", "-5", ".5", "-.5", "$5", "-$5", "1 5", "15", "1.5", "1,5", "1:5", "-1.5", "1 -5", "½",
    "-½",
  ]
  (before, after) = each(("", ""), ("Part ", "."), ("Part(", ")"), ("Part:", "…"), ("“", "”"))
  for index, number in numbers {
    expect are_twins("{before}{number}{after}", unicode.trim("{before} {number}"))
    for other in numbers[..index] {
      expect not are_twins("{before}{number}{after}", "{before}{other}{after}")
    }
  }
}

test "a mark that only stands beside a number isn't its own" {
  (a, b) = each(
    ("Covid-19", "Covid 19"),
    ("No.5", "No. 5"),
    ("Wait...5", "Wait 5"),
    ("Gate--5", "Gate 5"),
    ("9–5", "9 – 5"),
    ("9 a.m.-5 p.m.", "9 a.m. - 5 p.m."),
    ("(555)-1234", "555 1234"),
  )

  expect are_twins(a, b)
}

expect are_twins("-5", each("−5", "–5", "\u{2011}5"))

test "items that are nothing but marks aren't all alike" {
  expect are_twins("--", "(--)") and are_twins("»", "» .")
  expect not are_twins("--", each("-", "—", "\u{2015}", "`", "?"))
}

table Quotes  | opening: Str | closing: Str {
  bare        | ""           | ""
  straight    | "\""         | "\""
  curly       | "“"          | "”"
  single      | "‘"          | "’"
  french      | "« "         | " »"
  parentheses | "("          | ")"
}

const pauses: List<Text> = [
  "", ".", ",", ";", ":", "?!", "…", "...", " -", " —", "。", "？", "؟", "।",
]

const gaps: List<Text> = [" ", "  ", "\t", "\u{a0}", " \u{200b}", "\u{1} ", "\u{7f} "]

// One way to write a word, none of which a voice reads out.
data Styling { quotes: Quotes, pause: u8, gap: u8, is_upper: Bool, is_curly: Bool }

fn Styling.of(self, word: Str) -> Text {
  cased = if @is_upper { unicode.upper(word) } else { Text(word) }
  spelled = if @is_curly { cased.replace("'", "’") } else { cased }
  "{@quotes.opening}{spelled}{@quotes.closing}{pauses[Int(@pause) % pauses.size]}{gaps[Int(@gap) % gaps.size]}"
}

test "however two items are punctuated, they clash exactly if their words are the same" (
  a: (Styling, Styling),
  b: (Styling, Styling),
  has_same_words: Bool,
) {
  target = "link: {a.0.of("today's")}{a.1.of("news")}"
  other = "link: {b.0.of("today's")}{b.1.of(if has_same_words { "news" } else { "menu" })}"
  details = Details { ..library, lines: "{other}\n{target}", target: unicode.trim(target) }
  if has_same_words {
    expect content_of(details) fails e and e.message.contains("reads the same")
  } else {
    expect content_of(details).page.target == 2
  }
}

test "one that can be told from it by ear is accepted" {
  lines = "l: Part 1.5\nl: {each("Part 15", "Part 1 5", "Part 1.5+", "Part 1.5%", "Part -1.5", "Part #1.5")}"
  expect content_of(Details { ..library, lines, target: "link: Part 1.5" }).page.target == 1
}

expect content_of(Details { ..library, lines: "l: «\nl: »", target: "link: »" }).page.target == 2

test "headings with the same words differ if both have levels and those differ" {
  target = each("heading 2: Prices", "heading 3: Prices")
  saved =
    details_of(content_of(Details { ..library, lines: "H2: Prices\nheading3: Prices", target }))
  expect saved.lines == "heading 2: Prices\nheading 3: Prices" and saved.target == target
}

test "otherwise they're twins, and neither can be the target" {
  twin = each("heading: Prices", "heading 2: prices.", "heading: Level 2 prices")
  details = Details {
    ..library,
    lines: "h2: Prices\n{twin}",
    target: each("heading 2: Prices", twin),
  }

  expect content_of(details) fails e and e.message.contains("reads the same")
}

test "a heading that's heard with another level, or with its level twice, is no twin" {
  other = each("heading: Level 3 prices", "heading 2: Level 2 prices", "text: Level 2 prices")
  details = Details { ..library, lines: "h2: Prices\n{other}", target: "heading 2: Prices" }
  expect content_of(details).page.target == 1
}

// ## Through the page

test "a tutor reads an exercise, publishes it, copies it and deletes the copy"
    with scenarios, test_tabs {
  play(() => {
    tutor = signed_in("admin")
    _ = tutor.send(Server.exercises.add(library))
    tab = tutor.open_tab("/exercises")
    expect tab.texts(css("td")) == ["Library", "Draft", "Admin", "13"]

    tab.click("Library")
    expect tab.is_visible("3 moves. Item by item, it takes 9.")
    expect tab.texts(css(".directions li"))
      == ["Next heading twice, to the heading “Borrowing”.", "Next link, to the link “Renew”."]
    expect tab.count(css(".outline li")) == 13
    expect tab.texts(css(".is-target")) == ["Link: Renew Target"]

    tab.click("Publish")
    tab.click("Make a copy")
    expect tab.texts(css("h1")) == ["Copy of Library"]
    tab.click("Delete")
    tab.click("Delete it")
    expect tab.texts(css("td")) == ["Library", "Published", "Admin", "13"]
  })
}

test "the editor's preview follows the page and its jumps, and saves what it showed"
    with scenarios, test_tabs {
  play(() => {
    tab = signed_in("admin").open_tab("/exercises")
    tab.click("New exercise")
    tab.type("Title", "Library")
    tab.type("The page", library.lines)
    expect tab.is_visible("Choose a target to see the route to it.")
    tab.type(css("select"), "field: Search")
    expect tab.is_visible("1 move. Item by item, it takes 12.")
    tab.click("By field")
    expect tab.is_visible("6 moves. Item by item, it takes 12.")
    tab.click("Jumps wrap around the ends of the page")
    expect tab.is_visible("2 moves. Item by item, it takes 12.")

    tab.click("Save")
    expect tab.texts(css("h1")) == ["Library"]
    expect tab.is_visible("Jumps by heading and link, which wrap around the ends of the page.")
    expect tab.texts(css(".directions li"))
      == ["Previous link, to the link “Help”.", "Previous item, to the field “Search”."]
  })
}

test "a mistake in an edit is explained, and the target follows its item"
    with scenarios, test_tabs {
  play(() => {
    tutor = signed_in("admin")
    tab = tutor.open_tab("/exercises/{publish(tutor, library)}")
    tab.click("Edit")
    tab.type("The page", "Cookies\n{library.lines}")
    tab.click("Save")
    expect tab.has_text(css(".field-error"), "Line 1, “Cookies”, has to begin with")

    tab.type("The page", "t: Cookies\n{library.lines}")
    tab.click("Save")
    expect tab.texts(css("h1")) == ["Library"]
    expect tab.is_visible("3 moves. Item by item, it takes 10.")
  })
}

test "the editor explains levels, shows them, and gives them back in full"
    with scenarios, test_tabs {
  play(() => {
    tab = signed_in("admin").open_tab("/exercises/new")
    expect tab.has_text(css("#page-hint"), "A heading may have a level from 1 to 6")
    tab.type("Title", "Shop")
    tab.type("The page", "H2: Prices\nh: Offers\nheading3: Prices")
    tab.type(css("select"), "heading 3: Prices")
    outline: List<Text> = [
      "Heading level 2: Prices",
      "Heading: Offers",
      "Heading level 3: Prices Target",
    ]
    expect tab.texts(css(".outline li")) == outline

    tab.click("Save")
    expect tab.texts(css(".outline li")) == outline
    expect tab.has_text(css("main"), "The target is the level 3 heading “Prices”.")
    tab.click("Edit")
    expect tab.value("The page") == "heading 2: Prices\nheading: Offers\nheading 3: Prices"
  })
}

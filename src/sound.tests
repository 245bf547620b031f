// These go through `content_of`, as a page that a tutor saves does.
import ./exercises { Details, content_of }

// Whether a page of these two lines is refused, which mustn't depend on which is the target.
fn are_twin_lines(a: Str, b: Str) -> Bool {
  refused = [(a, 1), (b, 2)].map(((target, position)) => {
    saved = content_of(Details { title: "Twins", lines: "{a}\n{b}", target }) catch error {
      expect error.message == "Another item reads the same as the target. Reword one of them."
      return true
    }

    expect saved.page.target == position
    false
  })

  expect refused[0] == refused[1]
  refused[0]
}

fn are_twins(a: Str, b: Str) -> Bool { are_twin_lines("link: {a}", "link: {b}") }

// ## Words and marks

test "case, spacing and invisible characters make no difference" {
  expect are_twins("Renew now", each("Renew  now", "Renew\u{a0}now", "Re\u{ad}new\tnow"))
  expect are_twins("Today's news", "Today's\u{1} news") and are_twins("¿Qué?", "QUÉ")
}

test "a mark counts as a space wherever it stands" {
  expect are_twins("Renew now", each("Renew now.", "Renew now :"))
  expect are_twins("Today's news", "Today’s news") and are_twins("Today's news", "Today‘s news")
  expect are_twins("Today's news", "Today's news…") and are_twins("Today's news", "Today's news,")
  expect are_twins("Wait…what", "Wait… what") and are_twins("Fares(adult)", "Fares (adult)")
  expect are_twins("(Back)", "Back") and are_twins("Grade A-", "Grade A")
  expect are_twins("Sign-in", "Sign in") and are_twins("Sign-in", "Sign\u{2011}in")
  for gap in [" — ", " ", " -- ", " \u{2015} ", ":"] {
    expect are_twins("Hours—Saturday", "Hours{gap}Saturday")
  }
}

test "but a space, a symbol or an accent can be heard" {
  (a, b) = each(("We're", "Were"), ("C", "C++"), ("<Back>", "Back"), ("Qué", "Que"))
  expect not are_twins(a, b)
}

// Marks of every kind, and then ways to write a space.
const marks: List<Text> = [
  "'", "’", "‘", "‛", "ʼ", "ʻ", "´", "`", "′", "＇", "\"", "“", "”", "„", "«", "»", "\u{ff02}",
  "\u{275d}", "「",
  "(", ")", "[", "]", "\{", "}", "（", "】", "⟨",
  ".", ",", ";", ":", "?", "!", "¿", "…", "‥", "‼", "。", "，", "？", "．", "؟", "।", "։", "።",
  "\u{387}",
  "-", "\u{2010}", "\u{2011}", "‒", "–", "—", "\u{2015}", "−", "－", "⸺", "־", "\u{2043}",
  " ", "  ", "\t", "\u{a0}", " \u{200b}", "\u{1} ", "\u{7f} ",
]

test "each mark is a space between two words, and between a word and a number" {
  for mark in marks {
    expect are_twins("Gate{mark}B", "Gate B") and are_twins("5{mark}gates", "5 gates")
    expect are_twins("Gate{mark} 5", "Gate 5") and not are_twins("Gate{mark}B", "GateB")
  }
}

type Picks = List<u8> where it.size <= 5

fn picked(picks: Picks) -> Text { picks.map(pick => marks[Int(pick) % marks.size]).join("") }

// A word in either case, with either apostrophe, and with any marks before and after it.
data Styling { before: Picks, after: Picks, is_upper: Bool, is_curly: Bool }

fn Styling.of(self, word: Str) -> Text {
  cased = if @is_upper { unicode.upper(word) } else { Text(word) }
  spelled = if @is_curly { cased.replace("'", "’") } else { cased }
  "{picked(@before)}{spelled}{picked(@after)}"
}

// Two such words, which always have a mark or a space between them.
data Writing { first: Styling, gap: u8, second: Styling }

fn Writing.of(self, first: Str, second: Str) -> Text {
  unicode.trim("{@first.of(first)}{picked([@gap])}{@second.of(second)}")
}

test "however two items are written, they're twins exactly if their words are the same" (
  a: Writing,
  b: Writing,
) {
  expect are_twins(a.of("today's", "news"), b.of("Today's", "news"))
  expect not are_twins(a.of("today's", "news"), b.of("today's", "menu"))
  expect not are_twins(a.of("today's", "news"), b.of("today'sn", "ews"))
}

// ## Numbers

test "a number's own marks tell items apart" {
  numbers = [
    "5", "-5", ".5", "-.5", "$5", "-$5", "1 5", "15", "1.5", "1,5", "1:5", "-1.5", "1 -5", "½",
    "-½",
  ]
  (before, after) = each(("", ""), ("Part ", "."), ("Part(", ")"), ("Part:", "…"), ("“", "”"))
  for index, number in numbers {
    expect are_twins("{before}{number}{after}", unicode.trim("{before} {number}"))
    for other in numbers[..index] {
      expect not are_twins("{before}{number}{after}", "{before}{other}{after}")
    }
  }
}

test "so do a symbol beside a number, and the marks of a thousand or a time" {
  expect not are_twins("Part 1.5", each("Part 1.5+", "Part 1.5%", "Part #1.5"))
  expect not are_twins("1,000", "1 000") and not are_twins("9:30", "9 30")
  expect are_twins("1,000", "“1,000”")
}

test "a mark that only stands beside a number isn't its own" {
  (a, b) = each(
    ("Covid-19", "Covid 19"),
    ("No.5", "No. 5"),
    ("Wait...5", "Wait 5"),
    ("Gate--5", "Gate 5"),
    ("9–5", "9 – 5"),
    ("9 a.m.-5 p.m.", "9 a.m. - 5 p.m."),
    ("(555)-1234", "555 1234"),
  )

  expect are_twins(a, b)
}

test "a minus is the same in any shape, and after any quote or bracket that opens its word" {
  expect are_twins("-5", each("−5", "–5", "\u{2011}5", "»-5«", "”-5”", "¿-5?"))
}

// ## Nothing but marks

test "items that are nothing but marks differ if their marks do" {
  expect not are_twins("«", "»") and not are_twins("-", "+")
  expect not are_twins("--", each("-", "—", "\u{2015}", "`", "?"))
}

test "but the pairs that an earlier rule refused are still twins" {
  expect are_twins("--", each("(--)", "--.", "- --")) and are_twins("\u{387}", "·")
  expect are_twins("’", "'") and are_twins("»", "» .") and are_twins("?", "…")
}

// ## Levels

test "headings with the same words are twins, unless both have levels and those differ" {
  expect are_twin_lines("heading 2: Prices", each("heading: Prices", "heading 2: prices."))
  expect not are_twin_lines("heading 2: Prices", "heading 3: Prices")
}

test "a plain heading that spells out another's level is its twin" {
  expect are_twin_lines("heading 2: Prices", "heading: Level 2 prices")
  other = each("heading: Level 3 prices", "heading 2: Level 2 prices", "text: Level 2 prices")
  expect not are_twin_lines("heading 2: Prices", other)
}

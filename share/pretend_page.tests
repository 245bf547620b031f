// Makes a page with an item for each letter. For "hl" they're the heading "h1" and the link "l2".
// A digit makes a heading of that level.
pub fn page_of(letters: Str, target: Position, jumps: Jumps = Jumps {}) -> PretendPage {
  var items = List<Item>()
  for index, letter in letters.bytes {
    level = letter.to_digit(10).map(digit => Level(digit))
    initial: u8 = if level is none { letter } else { 'h' }
    kind = Kind.all.first_where(it => it.name[0] == initial) else panic("no such kind")
    items.push(Item { kind, label: "{Char(initial)}{index + 1}", level })
  }

  PretendPage { items, target, jumps }
}

pub const all_levels = Jumps {
  level_1: true,
  level_2: true,
  level_3: true,
  level_4: true,
  level_5: true,
  level_6: true,
}

pub type DrawnItem = plain(Kind) | heading_at(Level)

fn DrawnItem.letter(self) -> Text {
  match self {
    :plain(kind) => kind.name.first_bytes(1)
    :heading_at(level) => "{level}"
  }
}

// A test's generated parameter, of which every value makes a valid page.
pub data DrawnPage {
  before: List<DrawnItem>,
  target: DrawnItem,
  after: List<DrawnItem>,
  jumps: Jumps,
}

pub fn DrawnPage.page(self) -> PretendPage {
  before = @before[..min(@before.size, 70)]
  items = before + [@target] + @after[..min(@after.size, 70)]
  page_of(items.map(item => item.letter()).join(""), before.size + 1, jumps: @jumps)
}

pub fn DrawnPage.with_levels_off(self) -> PretendPage {
  Jumps { headings, links, fields, wrap, .. } = @jumps
  PretendPage { ..@page(), jumps: Jumps { headings, links, fields, wrap } }
}

pub fn without_levels(page: PretendPage) -> PretendPage {
  PretendPage { ..page, items: page.items.map(item => Item { ..item, level: none }) }
}

expect page_of("hlft", 2).target_item().spoken() == "Link: l2."
expect Item { kind: :text, label: "Lost?" }.spoken() == "Text: Lost?"
expect page_of("hlft", 3).target_item().named() == "the field “f3”"
expect page_of("h3", 2).items.map(item => item.spoken()) == ["Heading: h1.", "Heading level 3: h2."]

expect page_of("h3", 2).items.map(item => item.named())
  == ["the heading “h1”", "the level 3 heading “h2”"]

test "an item is quoted as it's written, but for a single full stop that ends other text" {
  text = each("", "Go", "1.5", "Dr. No", "Really?", "Wait…", "語")
  dots = each("", ".", "..", "...", "....", ". .", ". . .", " . . .")
  label = Label.of("{text}{dots}".trim()) else return
  quoted: Text = if dots == "." and text != "" { text } else { label }
  expect Item { kind: :link, label }.named() == "the link “{quoted}”"
}

// Makes a page with an item for each letter. For "hl" they're the heading "h1" and the link "l2".
pub fn page_of(letters: Str, target: Position, jumps: Jumps = Jumps {}) -> PretendPage {
  var items = List<Item>()
  for index, letter in letters.bytes {
    kind = Kind.all.first_where(it => it.name[0] == letter) else panic("no such kind")
    items.push(Item { kind, label: "{Char(letter)}{index + 1}" })
  }

  PretendPage { items, target, jumps }
}

// A test's generated parameter, of which every value makes a valid page.
pub data DrawnPage { before: List<Kind>, target: Kind, after: List<Kind>, jumps: Jumps }

pub fn DrawnPage.page(self) -> PretendPage {
  before = @before[..min(@before.size, 70)]
  kinds = before + [@target] + @after[..min(@after.size, 70)]
  page_of(kinds.map(kind => "{Char(kind.name[0])}").join(""), before.size + 1, jumps: @jumps)
}

expect page_of("hlft", 2).target_item().spoken() == "Link: l2."
expect Item { kind: :text, label: "Lost?" }.spoken() == "Text: Lost?"
expect page_of("hlft", 3).target_item().named() == "the field “f3”"

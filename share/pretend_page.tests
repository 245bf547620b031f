// Makes a page with an item for each letter. For "hl" they're the heading "h1" and the link "l2".
pub fn page_of(letters: Str, target: Position, jumps: Jumps = Jumps {}) -> PretendPage {
  var items = List<Item>()
  for index, letter in letters.bytes {
    kind = Kind.all.first_where(it => it.name[0] == letter) else panic("no such kind")
    items.push(Item { kind, label: "{Char(letter)}{index + 1}" })
  }

  PretendPage { items, target, jumps }
}

expect page_of("hlft", 2).target_item().spoken() == "l2, link"
expect page_of("hlft", 3).target_item().named() == "the field “f3”"

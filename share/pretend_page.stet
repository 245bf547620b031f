// A pretend web page, which is a list of items as a screen reader would meet them.

pub const max_items = 150
pub const max_label_length = 200

pub table Kind | label: Str {
  heading      | "Heading"
  link         | "Link"
  field        | "Field"
  text         | "Text"
}

pub type Label = Text where not it.is_blank() and it.char_count() <= max_label_length

pub type Level = Int where 1 <= it <= 6

pub data Item { kind: Kind, label: Label, level: Level? = none }
  where level is none or kind is :heading

// Items are numbered from 1, and 0 is the top of the page, where every attempt starts.
pub type Position = Int where 0 <= it <= max_items

pub const top: Position = 0

// The jumps that the tutor has switched on, and whether they go on past the ends of the page.
pub data Jumps {
  headings: Bool = true,
  links: Bool = true,
  fields: Bool = true,
  wrap: Bool = false,
  level_1: Bool = false,
  level_2: Bool = false,
  level_3: Bool = false,
  level_4: Bool = false,
  level_5: Bool = false,
  level_6: Bool = false,
}

pub data PretendPage { items: List<Item>, target: Position, jumps: Jumps }
  where 1 <= target <= items.size <= max_items

// There's none at the top of the page.
pub fn PretendPage.item_at(self, position: Position) -> Item? { @items.get(position - 1) }

pub fn PretendPage.target_item(self) -> Item { @items[@target - 1] }

// What a screen reader says before an item's words.
pub fn Item.role(self) -> Text {
  if @level is some(level) { "{@kind.label} level {level}" } else { @kind.label }
}

// What a screen reader would say. It ends as a sentence does, so that the voice pauses after it.
pub fn Item.spoken(self) -> Text {
  has_ending = @label.bytes.last() is some('.' | '?' | '!' | ':')
  "{@role()}: {@label}{if has_ending { "" } else { "." }}"
}

// How a sentence refers to it.
pub fn Item.named(self) -> Text {
  noun: Text = if @level is some(level) { "level {level} {@kind.name}" } else { @kind.name }
  "the {noun} “{without_full_stop(@label)}”"
}

// A dot stays if it's one of several, or all that there is.
fn without_full_stop(label: Str) -> Str {
  rest = label.strip_suffix(".") else return label
  if rest.is_blank() or rest.trim().ends_with(".") { label } else { rest }
}

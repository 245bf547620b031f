// A tutor writes a page as plain text with an item on each line, as in "link: Opening hours".
// That's quick to type, paste and rearrange, with a screen reader or without.
import unicode
import ./pretend_page { Item, Kind, Label, Level, max_items, max_label_length }

pub data Mistake { message: Text }

pub fn line_of(item: Item) -> Text {
  level = item.level else return "{item.kind.name}: {item.label}"
  "{item.kind.name} {level}: {item.label}"
}

pub fn write(items: [Item]) -> Text { items.map(line_of).join("\n") }

// Blank lines are skipped.
pub fn parse(text: Str) -> List<Item> {
  var items = List<Item>()
  for index, line in text.lines() {
    if unicode.trim(line).is_empty() { continue }
    if items.size == max_items {
      fail Mistake { message: "A page can have at most {max_items} items." }
    }

    items.push(parse_line(unicode.trim(line), index + 1))
  }

  if items.is_empty() { fail Mistake { message: "Write at least one item." } }
  items
}

fn parse_line(line: Str, number: Int) -> Item {
  (beginning, rest) = line.cut(':')
  (word, digits) = unicode.split_suffix_where(unicode.trim(beginning), c => c.is_digit())
  (some(kind), some(words)) = (kind_called(word), rest)
    else fail mistake_in(line, number, "has to begin with heading:, link:, field: or text:")
  level = level_called(digits)
  if not digits.is_empty() {
    if kind is not :heading {
      fail mistake_in(line, number, "can't have a level. Only a heading can.")
    }

    if level is none {
      fail mistake_in(line, number, "needs a level from 1 to 6, or none.")
    }
  }

  label = Label.of(unicode.trim(words))
    else fail mistake_in(line, number, "needs 1 to {max_label_length} characters after its colon.")

  Item { kind, label, level }
}

// A kind's first letter will do.
fn kind_called(word: Str) -> Kind? {
  name = unicode.trim(word).lower_ascii()
  Kind.all.first_where(kind => kind.name == name or kind.name.first_bytes(1) == name)
}

fn level_called(digits: Str) -> Level? {
  if digits.size == 1 { Level.of(try digits.to_int()) } else { none }
}

// This quotes the line too, since counting lines is slow by ear.
fn mistake_in(line: Str, number: Int, problem: Str) -> Mistake {
  Mistake { message: "Line {number}, “{line.first_bytes(40)}”, {problem}" }
}

// The position of the item that this line describes.
pub fn position_of(items: [Item], line: Str) -> Int? {
  (try items.find_where(item => line_of(item) == line)) + 1
}

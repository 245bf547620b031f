// Whether a listener can tell a page's target from its other items.
import unicode
import ../share/pretend_page { Item, PretendPage }

pub fn has_clear_target(page: PretendPage) -> Bool {
  target = page.target_item()
  page.items.count(item => sounds_like(item, target)) == 1
}

fn sounds_like(a: Item, b: Item) -> Bool {
  if a.kind != b.kind { return false }
  if a.level is not none and b.level is not none and a.level != b.level { return false }
  sound_of(a.label) == sound_of(b.label) or spells_out(a, b) or spells_out(b, a)
}

// Only a pause tells "Heading: Level 2 parking" from "Heading level 2: Parking".
fn spells_out(plain: Item, other: Item) -> Bool {
  plain.level is none
    and other.level is some(level)
    and sound_of(plain.label) == sound_of("level {level} {other.label}")
}

// A mark counts as a space wherever it stands, unless it's a number's own, or there's nothing else.
fn sound_of(label: Str) -> Text {
  written = tidied(label)
  var spaced = "", before: Char? = none
  for (at, c) in unicode.char_indices(written) {
    if not is_mark(c) {
      spaced.push_char(c)
    } else if is_part_of_number(before, c, written[at + "{c}".size..]) {
      spaced.push_char(if is_dash(c) { '-' } else { c })
    } else {
      spaced.push(' ')
    }

    before = c
  }

  if spaced.is_blank() { written } else { unicode.words(spaced).join(" ") }
}

// Leaves out case, extra spacing, invisible characters, and the commonest marks around a word. It's
// all that is done to an item that's nothing but marks, so that "«" and "»" still differ.
fn tidied(label: Str) -> Text {
  visible = unicode.split_where(label, is_invisible).join("").replace("’", "'")
  words = unicode.words(visible)
  spoken = words.map(without_marks).filter(word => word is not ("" | "-" | "–" | "—"))
  if not spoken.is_empty() { return unicode.name_key(spoken.join(" ")) }

  // A mark is read out if it's all that there is, as in a link that's just "»".
  unicode.split_suffix_where(words.join(" "), c => is_common_pause(c) or c == ' ').0
}

fn without_marks(word: Str) -> Text {
  opened = unicode.split_prefix_where(word, is_quote_or_bracket).1
  unicode.split_suffix_where(opened, c => is_quote_or_bracket(c) or is_common_pause(c)).0
}

// The marks of 1.5, 1,000, 9:30, .5, -5 and -$5, but not those of "No.5", "Covid-19" or "9-5".
fn is_part_of_number(before: Char?, mark: Char, after: Str) -> Bool {
  if is_dash(mark) {
    amount = unicode.split_prefix_where(after, c => unicode.category(c) is :currency_symbol).1
    return may_begin_number(before) and starts_with_digit(amount.strip_prefix(".") else amount)
  }

  if not starts_with_digit(after) { return false }
  if before is some(c) and unicode.is_digit(c) { return ".,:．，：".contains("{mark}") }
  mark == '.' and (may_begin_number(before) or (before is some(c) and is_dash(c)))
}

fn may_begin_number(before: Char?) -> Bool {
  c = before else return true
  c is ' ' | ',' | ';' | ':' | '"' | '\''
    or unicode.category(c) is :open_punctuation | :initial_punctuation
}

fn starts_with_digit(text: Str) -> Bool {
  text.chars.first() is some(c) and unicode.category(c) is :decimal_number | :other_number
}

// Each range of code points is its first and then its last.
const dashes = unicode.property_ranges("Dash") else panic("no such property")

const pauses_of_any_script =
  unicode.property_ranges("Terminal_Punctuation") else panic("no such property")

// These are written for apostrophes, quotes and pauses too, though Unicode files them elsewhere.
const other_apostrophes = "`´ʹʻʼʽ՚׳′ꞌ❛❜＇\u{2035}\u{ff40}"
const other_quotes = "\u{2ba}\u{2ee}\u{5f4}\u{2033}\u{2036}\u{275d}\u{275e}\u{ff02}"
const other_pauses = "·․‥⋯︐︑︓︔︙"
const other_marks = other_apostrophes + other_quotes + other_pauses

// A quote, an apostrophe, a bracket, a pause, a hyphen or a dash, of any shape.
fn is_mark(c: Char) -> Bool {
  is_quote_or_bracket(c)
    or is_common_pause(c)
    or is_dash(c)
    or is_among(pauses_of_any_script, c)
    or other_marks.contains("{c}")
}

fn is_dash(c: Char) -> Bool { is_among(dashes, c) or c is '⁃' | '˗' }

fn is_among(ranges: [Int], c: Char) -> Bool {
  at = ranges.partition_point(code => code < Int(c))
  at % 2 == 1 or ranges.get(at) == Int(c)
}

fn is_invisible(c: Char) -> Bool {
  unicode.is_default_ignorable(c) or (unicode.category(c) is :control and not c.is_space())
}

fn is_quote_or_bracket(c: Char) -> Bool {
  c is '"' | '\'' | '¿' | '¡'
    or unicode.category(c) is :open_punctuation | :close_punctuation | :initial_punctuation
      | :final_punctuation
}

fn is_common_pause(c: Char) -> Bool { ".,;:?!…。、，；：？！،؛؟।".contains("{c}") }

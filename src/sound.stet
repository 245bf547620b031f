// Whether a listener can tell a page's target from its other items. One that they can't is a twin.
import unicode
import ../share/pretend_page { Item, PretendPage }

pub fn has_clear_target(page: PretendPage) -> Bool {
  target = page.target_item()
  page.items.count(item => sounds_like(item, target)) == 1
}

fn sounds_like(a: Item, b: Item) -> Bool {
  if a.kind != b.kind { return false }
  if a.level is not none and b.level is not none and a.level != b.level { return false }
  sound_of(a.label) == sound_of(b.label) or spells_out(a, b) or spells_out(b, a)
}

// Only a pause tells "Heading: Level 2 parking" from "Heading level 2: Parking".
fn spells_out(plain: Item, other: Item) -> Bool {
  plain.level is none
    and other.level is some(level)
    and sound_of(plain.label) == sound_of("level {level} {other.label}")
}

// A label is heard as its words, in any case, with each mark counting as a space. If that leaves
// nothing, as in a link that's just "»", its marks are read out instead.
fn sound_of(label: Str) -> Text {
  visible = unicode.split_where(label, is_invisible).join("")
  spaced = with_marks_as_spaces(unicode.name_key(visible))
  if spaced.is_blank() { marks_read_out(visible) } else { unicode.words(spaced).join(" ") }
}

fn with_marks_as_spaces(text: Str) -> Text {
  var spaced = ""
  for word in unicode.words(text) {
    // A number may begin after any quotes or brackets that open its word, as in »-5« or ¿.5?
    rest = unicode.split_prefix_where(word, is_quote_or_bracket).1
    var before: Char? = none
    for (at, c) in unicode.char_indices(rest) {
      if not is_mark(c) {
        spaced.push_char(c)
      } else if is_part_of_number(before, c, rest[at + c.utf8_size()..]) {
        spaced.push_char(if dashes.has(c) { '-' } else { c })
      } else {
        spaced.push(' ')
      }

      before = c
    }

    spaced.push(' ')
  }

  spaced
}

// ## A number's own marks

// The marks of 1.5, 1,000, 9:30, .5, -5 and -$5, but not those of "No.5", "Covid-19" or "9-5".
// `before` is none at the start of a word.
fn is_part_of_number(before: Char?, mark: Char, after: Str) -> Bool {
  if dashes.has(mark) {
    amount = unicode.split_prefix_where(after, c => unicode.category(c) is :currency_symbol).1
    return may_begin_number(before) and starts_with_digit(amount.strip_prefix(".") else amount)
  }

  if not starts_with_digit(after) { return false }
  if before is some(c) and unicode.is_digit(c) { return ".,:．，：".contains("{mark}") }
  mark == '.' and (may_begin_number(before) or (before is some(c) and dashes.has(c)))
}

fn may_begin_number(before: Char?) -> Bool {
  c = before else return true
  c is ',' | ';' | ':' | '"' | '\'' | '’'
    or unicode.category(c) is :open_punctuation | :initial_punctuation
}

fn starts_with_digit(text: Str) -> Bool {
  text.chars.first() is some(c) and unicode.category(c) is :decimal_number | :other_number
}

// ## Labels that are nothing but marks

// These differ if their marks do, as "«" and "»" do. Each step here is only there to keep a pair
// that an earlier rule refused, which is why it goes by the common pauses and dashes alone.
fn marks_read_out(label: Str) -> Text {
  // "’" is a twin of "'".
  straightened = label.replace("’", "'")
  words = unicode.words(straightened)

  // "(--)", "--." and "- --" are twins of "--", and the Greek U+0387 is a twin of "·".
  runs = words.map(unwrapped).filter(run => not run.is_empty() and not is_single_dash(run))
  if not runs.is_empty() { return unicode.name_key(runs.join(" ")) }

  // "» ." is a twin of "»", and "?" of "…".
  unicode.split_suffix_where(words.join(" "), c => pauses.common.has(c) or c == ' ').0
}

fn unwrapped(word: Str) -> Text {
  opened = unicode.split_prefix_where(word, is_quote_or_bracket).1
  unicode.split_suffix_where(opened, c => is_quote_or_bracket(c) or pauses.common.has(c)).0
}

fn is_single_dash(run: Str) -> Bool {
  run.char_count() == 1 and run.chars.all(c => dashes.common.has(c))
}

// ## Kinds of character

fn is_invisible(c: Char) -> Bool {
  unicode.is_default_ignorable(c) or (unicode.category(c) is :control and not c.is_space())
}

// A quote, an apostrophe, a bracket, a pause, a hyphen or a dash, of any shape.
fn is_mark(c: Char) -> Bool {
  is_quote_or_bracket(c) or quote_lookalikes.has(c) or pauses.has(c) or dashes.has(c)
}

fn is_quote_or_bracket(c: Char) -> Bool {
  c is '"' | '\'' | '¿' | '¡'
    or unicode.category(c) is :open_punctuation | :close_punctuation | :initial_punctuation
      | :final_punctuation
}

// These are written for apostrophes and quotes too, though Unicode files them elsewhere.
const quote_lookalikes = chars_of("`´ʹʻʼʽ՚׳′ꞌ❛❜＇\u{2035}\u{ff40}")
  + chars_of("\u{2ba}\u{2ee}\u{5f4}\u{2033}\u{2036}\u{275d}\u{275e}\u{ff02}")

const pauses = Marks {
  common: chars_of(".,;:?!…。、，；：？！،؛؟।"),
  lookalikes: chars_of("·․‥⋯︐︑︓︔︙"),
  ranges: unicode.property_ranges("Terminal_Punctuation") else panic("no such property"),
}

const dashes = Marks {
  common: chars_of("-–—"),
  lookalikes: chars_of("⁃˗"),
  ranges: unicode.property_ranges("Dash") else panic("no such property"),
}

// One kind of mark. `ranges` has Unicode's own list of them, as the first and then the last code
// point of each range.
data Marks { common: List<Char>, lookalikes: List<Char>, ranges: List<Int> }

fn Marks.has(self, c: Char) -> Bool {
  if @common.has(c) or @lookalikes.has(c) { return true }
  at = @ranges.partition_point(code => code < Int(c))
  at % 2 == 1 or @ranges.get(at) == Int(c)
}

fn chars_of(text: Str) -> List<Char> { text.chars.list() }

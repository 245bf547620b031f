// Whether a listener can tell a page's target from its other items.
import unicode
import ../share/pretend_page { Item, PretendPage }

pub fn has_clear_target(page: PretendPage) -> Bool {
  target = page.target_item()
  page.items.count(item => sounds_like(item, target)) == 1
}

fn sounds_like(a: Item, b: Item) -> Bool {
  if a.kind != b.kind { return false }
  if a.level is not none and b.level is not none and a.level != b.level { return false }
  sound_of(a.label) == sound_of(b.label) or spells_out(a, b) or spells_out(b, a)
}

// Only a pause tells "Heading: Level 2 parking" from "Heading level 2: Parking".
fn spells_out(plain: Item, other: Item) -> Bool {
  plain.level is none
    and other.level is some(level)
    and sound_of(plain.label) == sound_of("level {level} {other.label}")
}

// A listener can't hear case, spacing, invisible characters, or the marks around a word.
fn sound_of(label: Str) -> Text {
  visible = unicode.split_where(label, is_invisible).join("").replace("’", "'")
  words = unicode.words(visible)
  spoken = words.map(without_marks).filter(word => word is not ("" | "-" | "–" | "—"))
  if not spoken.is_empty() { return unicode.name_key(spoken.join(" ")) }

  // A mark is read out if it's all that there is, as in a link that's just "»".
  unicode.split_suffix_where(words.join(" "), c => is_pause(c) or c == ' ').0
}

fn without_marks(word: Str) -> Text {
  opened = unicode.split_prefix_where(word, is_quote_or_bracket).1
  unicode.split_suffix_where(opened, c => is_quote_or_bracket(c) or is_pause(c)).0
}

fn is_invisible(c: Char) -> Bool {
  unicode.is_default_ignorable(c) or (unicode.category(c) is :control and not c.is_space())
}

fn is_quote_or_bracket(c: Char) -> Bool {
  c is '"' | '\'' | '¿' | '¡'
    or unicode.category(c) is :open_punctuation | :close_punctuation | :initial_punctuation
      | :final_punctuation
}

fn is_pause(c: Char) -> Bool { ".,;:?!…。、，；：？！،؛؟।".contains("{c}") }

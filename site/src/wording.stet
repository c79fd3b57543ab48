// Titles and names, which people write in any language.
import unicode

// A letter can have any number of accents, so bytes need a limit too. The longest emoji has 35.
const max_bytes_a_character = 40

// These would break a line, or turn round the numbers that are written after a name.
fn is_control(c: Char) -> Bool {
  c is '\u{0}'..='\u{1f}' | '\u{7f}'..='\u{9f}' | '\u{2028}'..='\u{202e}' | '\u{2066}'..='\u{2069}'
}

// What a field keeps of some typing, if it has space for `limit` characters.
pub fn clip(typed: Str, limit: Size) -> Text {
  var plain = ""
  for c in typed.chars {
    plain.push_char(if is_control(c) { ' ' } else { c })
  }

  unicode.first_graphemes(plain.first_bytes(limit * max_bytes_a_character), limit)
}

// What a finished picture keeps of it.
pub fn tidy(typed: Str, limit: Size) -> Text { unicode.trim(clip(typed, limit)) }

pub fn is_tidy(text: Str, limit: Size) -> Bool { not text.is_empty() and tidy(text, limit) == text }

// Unicode keeps these blocks for right-to-left scripts. U+200F is an invisible letter of theirs.
fn may_run_leftward(c: Char) -> Bool {
  c is '\u{590}'..='\u{8ff}' | '\u{200f}' | '\u{fb1d}'..='\u{fdff}' | '\u{fe70}'..='\u{feff}'
    or c is '\u{10800}'..='\u{10fff}' | '\u{1e800}'..='\u{1efff}'
}

// Lets tidy text run in its own direction within a line, and leave the rest of the line in order.
// This is what <bdi> does in markup. Text that runs as the page does needs no marks.
pub fn isolate(text: Str) -> Text {
  for c in text.chars {
    if may_run_leftward(c) { return "\u{2068}{text}\u{2069}" }
  }

  text
}

test "a character is what a reader sees as one" {
  character = each("a", "猫", "e\u{301}", "कि", "🦉", "👩🏽‍❤️‍💋‍👨🏿")
  expect is_tidy(character.repeat(16), 16)
  expect clip(character.repeat(17), 16) == character.repeat(16)
}

expect tidy("\u{3000} a\tb\u{202e}c\n", 16) == "a b c"
expect not is_tidy("a" + "\u{301}".repeat(5000), 16)

test "tidy text is accepted as it stands" (typed: Text) {
  kept = tidy(typed, 4)
  expect kept.is_empty() or is_tidy(kept, 4)
}

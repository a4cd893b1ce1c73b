// The text that people write.
import unicode

pub type Title = Text
  where 1 <= it.size <= 500 and is_one_line(it),
    "must be one line of at most 500 bytes, and not blank"

pub type Wording = Text
  where 1 <= it.size <= 2_000 and is_one_line(it),
    "must be one line of at most 2,000 bytes, and not blank"

// Marks that set the direction of text are allowed, since Arabic and Hebrew copy needs them.
fn is_one_line(text: Str) -> Bool {
  for char in text.chars {
    if char is '\u{0}'..='\u{1f}' | '\u{7f}'..='\u{9f}' | '\u{2028}' | '\u{2029}' { return false }
  }

  not unicode.trim(text).is_empty()
}

expect is_one_line("Fire at the docks") and is_one_line("\u{200f}שלום")
expect not is_one_line(each("", " \u{a0}", "a\nb", "a\u{2028}b", "\u{1b}[0m"))

// A word is whatever stands between spaces of any kind.
pub fn word_count(text: Str) -> Size { unicode.words(text).size }

expect word_count(" It's a well-known  fact.") == 4
expect word_count("10\u{a0}km — or so") == 5

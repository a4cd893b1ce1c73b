// The text that people write.
import unicode

// These are what's saved. Older stories may hold invisible text, so they have to allow it.
pub type Wording = Text
  where 1 <= it.size <= 2_000 and is_one_line_with_words(it),
    "must be one line of at most 2,000 bytes, and not blank"

type ShortText = Text
  where 1 <= it.size <= 500 and is_one_line_with_words(it),
    "must be one line of at most 500 bytes, and not blank"

pub type Title = ShortText
pub type NoteText = ShortText

// These are what may be written now.
pub type NonBlankWording = Wording where not is_blank(it), "can't be blank"
pub type NonBlankTitle = Title where not is_blank(it), "can't be blank"
pub type NonBlankNoteText = NoteText where not is_blank(it), "can't be blank"

fn is_blank(text: Str) -> Bool {
  for char in text.chars {
    if not char.is_space() and not is_invisible(char) { return false }
  }

  true
}

fn is_invisible(char: Char) -> Bool {
  char is '\u{ad}' | '\u{200b}'..='\u{200f}' | '\u{202a}'..='\u{202e}' | '\u{2060}'..='\u{206f}'
    | '\u{feff}'
}

// Marks that set the direction of text are allowed, since Arabic and Hebrew copy needs them.
fn is_one_line_with_words(text: Str) -> Bool {
  for char in text.chars {
    if char is '\u{0}'..='\u{1f}' | '\u{7f}'..='\u{9f}' | '\u{2028}' | '\u{2029}' { return false }
  }

  not unicode.trim(text).is_empty()
}

expect is_one_line_with_words("Fire at the docks") and is_one_line_with_words("\u{200f}שלום")
expect not is_one_line_with_words(each("", " \u{a0}", "a\nb", "a\u{2028}b", "\u{1b}[0m"))

// Unicode's White_Space characters, by code point.
spec fn is_space(char: Int) -> Bool {
  char is 0x9..=0xd | 0x20 | 0x85 | 0xa0 | 0x1680 | 0x2000..=0x200a | 0x2028 | 0x2029 | 0x202f
    | 0x205f | 0x3000
}

// A word is whatever stands between spaces of any kind, so one starts at each other character that
// comes first or follows a space.
spec fn word_starts(chars: [Int]) -> Int {
  claim 0 <= result <= chars.size

  last = chars.last() else return 0
  earlier = chars[..chars.size - 1]
  word_starts(earlier) + if not is_space(last) and is_between_words(earlier) { 1 } else { 0 }
}

spec fn is_between_words(chars: [Int]) -> Bool { is_space(chars.last() else 0x20) }

pub spec fn words_in_text(text: [u8]) -> Int { word_starts(utf8_chars(text)) }

pub fn word_count(text: Str) -> Size {
  claim result == words_in_text(text)

  var count = 0, is_in_word = false
  spec var seen: List<Int> = []
  for char in text.chars {
    invariant seen + utf8_chars(_rest) == utf8_chars(text)
    invariant count == word_starts(seen) and is_in_word != is_between_words(seen)

    if not is_in_word and not char.is_space() { count += 1 }
    is_in_word = not char.is_space()
    spec seen = seen + [Int(char)]
  }

  count
}

proof fn space_parts_words(left: [Int], right: [Int]) {
  claim word_starts(left + [0x20] + right) == word_starts(left) + word_starts(right)
}

// Putting a space between texts neither makes a word nor runs two together.
pub proof fn joining_keeps_words(texts: [Text]) {
  claim is_utf8(texts.join(" "))
  claim words_in_text(texts.join(" ")) == texts.sum(text => words_in_text(text))

  if texts.size > 1 {
    (earlier, last) = (texts[..texts.size - 1], texts[texts.size - 1])
    joining_keeps_words(earlier)
    utf8_chars_join(earlier.join(" "), " ")
    utf8_chars_join(earlier.join(" ") + " ", last)
    space_parts_words(utf8_chars(earlier.join(" ")), utf8_chars(last))
  }
}

expect word_count(" It's a well-known  fact.") == 4
expect word_count("10\u{a0}km — or so") == 5

test "words are counted as the unicode package splits them" (parts: List<Text>) {
  text = parts.join(each("", " ", "\u{a0}", " \u{3000}"))
  expect word_count(text) == unicode.words(text).size
}

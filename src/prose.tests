// The characters besides spaces that README.md calls blank.
const invisible =
  "\u{ad}\u{200b}\u{200c}\u{200d}\u{200e}\u{200f}\u{202a}\u{202b}\u{202c}\u{202d}\u{202e}"
    + "\u{2060}\u{2061}\u{2062}\u{2063}\u{2064}\u{2065}\u{2066}\u{2067}\u{2068}\u{2069}"
    + "\u{206a}\u{206b}\u{206c}\u{206d}\u{206e}\u{206f}\u{feff}"

test "a character can be written alone just if it's neither a space nor invisible" {
  for code in 0..=0x10ffff {
    char = Char.of(u32(code)) else continue
    text = "{char}"
    is_allowed = Wording.of(text) is not none and not invisible.contains(text)
    expect (NonBlankWording.of(text) is not none) == is_allowed
    expect (NonBlankTitle.of(text) is not none) == is_allowed
    expect (NonBlankNoteText.of(text) is not none) == is_allowed
  }
}

test "no mix of spaces and invisible characters can be written, until it has a letter" (
  picks: List<u8>,
) {
  blanks = "{invisible} \u{a0}\u{3000}".char_list()
  parts = picks.first_items(100).map(pick => "{blanks[Int(pick) % blanks.size]}")
  expect NonBlankWording.of(parts.join("")) is none and NonBlankTitle.of(parts.join("")) is none
  expect NonBlankNoteText.of(parts.join("")) is none
  for at in 0..=parts.size {
    text = parts[..at].join("") + "a" + parts[at..].join("")
    expect NonBlankWording.of(text) == text and NonBlankTitle.of(text) == text
    expect NonBlankNoteText.of(text) == text
  }
}

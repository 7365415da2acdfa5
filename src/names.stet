// Compares the names that people type for swimmers, teams and events.
import text_search
import unicode

// Trims the name, and leaves one space between its words.
pub fn tidy(name: Str) -> Text { unicode.words(name).join(" ") }

// Removes the invisible characters, and tidies what's left.
pub fn visible(text: Str) -> Text {
  if text.is_ascii() { return tidy(text) }

  var kept = ""
  kept.reserve(text.size)
  for char in text.chars {
    if not unicode.is_default_ignorable(char) { kept.push_char(char) }
  }

  tidy(kept)
}

// Phones, word processors and keyboards put these in place of the plain apostrophe and hyphen.
// U+1FEF and U+1FFD are Unicode's other codes for the backtick and the acute accent.
table plain_mark(char: Char) -> Char {
  '\u{2018}' or '\u{2019}' or '\u{2bc}'      => '\''
  '`' or '\u{b4}' or '\u{2bb}' or '\u{2032}' => '\''
  '\u{1fef}' or '\u{1ffd}'                   => '\''
  '\u{2010}'..='\u{2014}' or '\u{2212}'      => '-'
  else                                       => char
}

fn with_plain_marks(name: Str) -> Text {
  var plain = ""
  plain.reserve(name.size)
  for char in name.chars { plain.push_char(plain_mark(char)) }
  plain
}

// Names have the same key if they differ only in case, spacing, invisible characters, or how an
// accent, an apostrophe or a dash was typed.
pub fn key(name: Str) -> Text {
  // Most names are ASCII, whose only character that's removed or replaced here is the backtick.
  // Once such a name is tidy, `name_key` would only change its case.
  if name.is_ascii() and not name.has('`') { return tidy(name).lower_ascii() }

  unicode.name_key(visible(with_plain_marks(name)))
}

// Like `key`, but accents don't count either. It mustn't decide anything on the sheet, since two
// people can share it, and a later release of the library may ignore more.
pub fn bare_key(name: Str) -> Text { text_search.fold(key(name)) }

// True if all that shows is one or more quote marks.
pub fn is_ditto_mark(name: Str) -> Bool {
  name.chars.all(char => is_quote(char) or char.is_space() or unicode.is_default_ignorable(char))
    and name.chars.any(is_quote)
}

fn is_quote(char: Char) -> Bool { plain_mark(char) is '\'' | '"' | '“' | '”' | '\u{3003}' }

// Names that differ only by leading zeros are sorted as they're spelled, but with plain marks.
pub fn sort_key(name: Str) -> (Runs, Text) { (runs(name), with_plain_marks(name)) }

type Runs = List<(List<u8>, Int, List<u8>)>

// Sorts names by their keys, but compares numbers by value, so "Event 9" is before "Event 10".
fn runs(name: Str) -> Runs {
  key(name).bytes.chunks_by(byte => byte.is_digit()).map(run => {
    if not run[0].is_digit() { return (copy run, 0, []) }
    digits = run[run.skip(0, "0")..]
    ([], digits.size, copy digits)
  })
}

expect tidy("  Ann \u{a0} Lee ") == "Ann Lee"
expect key("ZOË  Lee") == key("Zoe\u{308} \u{200b}lee")
expect key("Zoë Lee") != key("Zoe Lee")
expect sort_key("Event 9") < sort_key("event 10")
expect sort_key("Event 009") < sort_key("Event 10")
expect sort_key("10 Back") < sort_key("10 Free")
expect sort_key("10 Free") < sort_key("Back")

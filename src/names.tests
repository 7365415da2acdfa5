// The proofs take `key` on trust, as what makes two spellings one name.

// A soft hyphen, a grapheme joiner, zero-width spaces and joiners, a variation selector and a BOM.
const invisible: Str = "\u{ad}\u{34f}\u{200b}\u{200c}\u{200d}\u{2060}\u{fe0f}\u{feff}"

test "an invisible character anywhere in a name leaves its key alone" (before: Text, after: Text) {
  for char in invisible.chars { expect key("{before}{char}{after}") == key(before + after) }
}

test "the amount and kind of space don't change a key" (first: Text, last: Text) {
  for gap in ["  ", "\t", "\u{a0}", "\u{3000}", " \u{200b} "] {
    expect key("{gap}{first}{gap}{last}{gap}") == key("{first} {last}")
  }
}

// Unicode makes the last two the same characters as the acute accent and the backtick.
const apostrophes: Str = "\u{2018}\u{2019}\u{2bc}\u{b4}`\u{2bb}\u{2032}\u{1ffd}\u{1fef}"
const dashes: Str = "\u{2010}\u{2011}\u{2012}\u{2013}\u{2014}\u{2212}"

test "any apostrophe or dash, anywhere, counts as the plain one" (before: Text, after: Text) {
  for (marks, plain) in [(apostrophes, "'"), (dashes, "-")] {
    for mark in marks.chars {
      expect key("{before}{mark}{after}") == key("{before}{plain}{after}")
      expect sort_key("{before}{mark}{after}") == sort_key("{before}{plain}{after}")
    }
  }
}

test "characters that Unicode counts as the same have the same key" {
  for code in 0..0x10000 {
    char = Char.of(u32(code)) else continue
    expect key("a{char}b") == key(unicode.nfd("a{char}b"))
  }
}

// A key that changed would redraw published ties.
test "no other visible character's key is changed" {
  for code in 0..0x10000 {
    char = Char.of(u32(code)) else continue
    if char.is_space() or unicode.is_default_ignorable(char) { continue }
    if apostrophes.chars.has(char) or dashes.chars.has(char) { continue }
    expect key("{char}") == unicode.name_key("{char}")
  }
}

test "a name has the same key in capitals, or once it's tidied" (name: Text) {
  expect key(name.upper_ascii()) == key(name)
  expect key(tidy(name)) == key(name)
}

test "case is ignored beyond ASCII" {
  expect key("ΟΔΥΣΣΕΥΣ STRASSE Ёж") == key("Οδυσσευς Straße ёЖ")
}

test "letters, accents, digits, punctuation and where words end all count" {
  different = [
    "Jo Ann", "Joann", "Jo-Ann", "Jo Anne", "Jo Änn", "Jo Ann 2", "Ann Jo", "李娜", "李那",
  ]
  expect Set.of(different.map(name => key(name))).size == different.size
}

test "an ASCII name has the key that it would get the long way" {
  char = Char(u8(each(0..128)))
  name = each(" Ann{char}Lee", "{char}Ann{char}")
  expect key(name) == key("{name}\u{200b}")
}

test "a bare key ignores accents and strokes, but no other respelling" {
  expect bare_key("ZOË Łukasz Søren Nguyễn Ёж Αθήνα")
    == bare_key("zoe lukasz soren nguyen еж αθηνα")

  different = ["Jon", "John", "Jo n", "Jo-n", "Jo'n", "李娜", "李那", "कुमार", "कमार"]
  expect Set.of(different.map(name => bare_key(name))).size == different.size
}

// Compares the names that people type for swimmers, teams and events.
import unicode

// Trims the name, and leaves one space between its words.
pub fn tidy(name: Str) -> Text { unicode.words(name).join(" ") }

// Names have the same key if they differ only in case, spacing, invisible characters or how an
// accent was typed.
pub fn key(name: Str) -> Text {
  var visible = ""
  for char in name.chars {
    if not unicode.is_default_ignorable(char) { visible.push_char(char) }
  }

  unicode.name_key(tidy(visible))
}

expect tidy("  Ann \u{a0} Lee ") == "Ann Lee"
expect key("ZOË  Lee") == key("Zoe\u{308} \u{200b}lee")
expect key("Zoë Lee") != key("Zoe Lee")

// The rules for reading any of the organizer's files, each of which is CSV with a header row.
import csv
import unicode
import ./names

pub data Problem { line: Int, message: Text }

pub fn describe_error(error: csv.ParseError) -> Problem {
  Problem { line: error.line, message: "{error.kind.message()}" }
}

pub fn decode(file: [u8]) -> Str {
  file.utf8() else {
    at = file.split('\n').list().find_where(line => line.utf8() is none)
      else panic("text that isn't UTF-8 has a line that isn't")
    fail Problem { line: at + 1, message: "this isn't UTF-8 text; save the file as CSV UTF-8" }
  }
}

const separators: List<csv.Separator> = [',', ';', '\t', '|']

// A guess from the first few rows would depend on their order. It's only used to say what's wrong
// with a header that no separator makes sense of.
pub fn find_separator(text: Str, is_header: fn([Text]) -> Bool) -> csv.Separator {
  for separator in separators {
    var reader = csv.reader(text, separator)
    has_row = next_row(edit reader) catch _ { continue }
    if has_row and is_header(reader.row) { return separator }
  }

  csv.guess_separator(text)
}

// Skips the rows of empty cells that spreadsheets leave behind.
pub fn next_row(edit reader: csv.Reader) -> Bool {
  while reader.next() {
    if not reader.row.all(cell => cell.is_blank()) { return true }
  }

  false
}

// `keys` has the key of each of the header's titles.
pub fn refuse_repeated_columns(keys: [Text], titles: [Str], line: Int) {
  for title in titles {
    if keys.count(key => key == title) > 1 {
      fail Problem { line, message: "the header has more than one {title} column" }
    }
  }
}

pub fn refuse_wrong_size(row: [Text], column_count: Size, line: Int) {
  if row.size != column_count {
    cells = row.size.with_noun("cell", "cells")
    fail Problem { line, message: "the row has {cells}, but the header has {column_count}" }
  }
}

pub fn refuse_blank(name: Str, column: Str, line: Int) {
  if names.key(name).is_empty() { fail Problem { line, message: "the {column} is blank" } }
}

pub fn read_name(cell: Str, column: Str, line: Int) -> Text {
  refuse_control_chars(cell, column, line)

  // A ditto mark can't stand for the cell above, since the order of the entries mustn't matter.
  if names.is_ditto_mark(cell) {
    fail Problem { line, message: "the {column} is only quote marks; write the cell out in full" }
  }

  names.tidy(cell)
}

pub fn refuse_control_chars(cell: Str, column: Str, line: Int) {
  if unicode.trim(cell).chars.any(char => char.is_unsafe_to_print()) {
    fail Problem { line, message: "the {column} has a line break or a control character in it" }
  }
}

// Two stray quotes make one cell of all that's between them, other swimmers' rows included, and
// that can't be told from a real note of several lines.
pub fn refuse_line_breaks(row: [Text], line: Int) {
  if row.any(cell => cell.has('\n') or cell.has('\r')) {
    message = "a cell has a line break in it; remove the line break or the stray quote"
    fail Problem { line, message }
  }
}

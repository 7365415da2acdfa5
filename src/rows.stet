// The rules for reading any of the organizer's files, each of which is CSV with a header row.
import csv
import unicode
import ./names

pub data Problem { line: Int, message: Text }

// What was read from a file. `columns` is none if the header couldn't be read.
pub data Table<Columns, Item> {
  columns: Columns? = none,
  items: List<Item> = [],
  problems: List<Problem> = [],
}

// Each row that isn't blank gives an item or a problem, in line order. After a problem with the
// header, the encoding or the quotes, the rest of the file isn't read. `noun` is what a message
// calls the items, and each function's last argument is the line number.
pub fn read<Columns: Copy + Owned, Item: Owned>(
  file: [u8],
  noun: Str,
  read_header: fn([Text], Int) -> Columns fails Problem,
  read_item: fn([Text], Columns, Int) -> Item fails Problem,
) -> Table<Columns, Item> {
  var found = Table<Columns, Item> {}
  {
    text = decode(file)
    var reader = csv.reader(text, find_separator(text, read_header))
    read_into(edit found, edit reader, noun, read_header, read_item)
  } catch e {
    found.problems.push(match e {
      Problem(problem) => problem
      csv.ParseError(error) => Problem { line: error.line, message: "{error.kind.message()}" }
    })
  }

  found
}

fn read_into<Columns: Copy + Owned, Item: Owned>(
  edit found: Table<Columns, Item>,
  edit reader: csv.Reader,
  noun: Str,
  read_header: fn([Text], Int) -> Columns fails Problem,
  read_item: fn([Text], Columns, Int) -> Item fails Problem,
) {
  require found.items.is_empty(), found.problems.is_empty()

  // It reads to the end, and each row after the header gives one item or one problem.
  claim if succeeds { last next_row returned false }
  claim if succeeds {
    found.items.size + found.problems.size == next_row.calls.size - 2
  }

  if not next_row(edit reader) { fail Problem { line: 1, message: "the file is empty" } }
  (header_line, column_count) = (reader.line, reader.row.size)
  refuse_line_breaks(reader.row, header_line)
  columns = read_header(reader.row, header_line)
  found.columns = columns

  while next_row(edit reader) {
    invariant found.items.size + found.problems.size == next_row.calls.size - 1

    item = {
      refuse_bad_shape(reader.row, column_count, reader.line)
      read_item(reader.row, columns, reader.line)
    } catch problem {
      found.problems.push(problem)
      continue
    }

    found.items.push(item)
  }

  if found.items.is_empty() and found.problems.is_empty() {
    fail Problem { line: header_line, message: "there are no {noun} after the header" }
  }
}

fn decode(file: [u8]) -> Str {
  file.utf8() else {
    at = file.split('\n').list().find_where(line => line.utf8() is none)
      else panic("text that isn't UTF-8 has a line that isn't")
    fail Problem { line: at + 1, message: "this isn't UTF-8 text; save the file as CSV UTF-8" }
  }
}

const separators: List<csv.Separator> = [',', ';', '\t', '|']

// A guess from the first few rows would depend on their order. It's only used to say what's wrong
// with a header that no separator makes sense of.
fn find_separator<Columns>(
  text: Str,
  read_header: fn([Text], Int) -> Columns fails Problem,
) -> csv.Separator {
  for separator in separators {
    var reader = csv.reader(text, separator)
    has_row = next_row(edit reader) catch _ { continue }
    if not has_row { continue }
    _ = read_header(reader.row, reader.line) catch _ { continue }
    return separator
  }

  csv.guess_separator(text)
}

// Skips the rows of empty cells that spreadsheets leave behind.
fn next_row(edit reader: csv.Reader) -> Bool {
  while reader.next() {
    if not reader.row.all(cell => cell.is_blank()) { return true }
  }

  false
}

// `keys` has the key of each of the header's titles.
pub fn refuse_repeated_columns(keys: [Text], titles: [Str], line: Int) {
  for title in titles {
    if keys.count(key => key == title) > 1 {
      fail Problem { line, message: "the header has more than one {title} column" }
    }
  }
}

// A row has to be one line, with a cell for each column.
fn refuse_bad_shape(row: [Text], column_count: Size, line: Int) {
  refuse_line_breaks(row, line)
  if row.size != column_count {
    cells = row.size.with_noun("cell", "cells")
    fail Problem { line, message: "the row has {cells}, but the header has {column_count}" }
  }
}

pub fn refuse_blank(name: Str, column: Str, line: Int) {
  if names.key(name).is_empty() { fail Problem { line, message: "the {column} is blank" } }
}

pub fn read_name(cell: Str, column: Str, line: Int) -> Text {
  refuse_control_chars(cell, column, line)

  // A ditto mark can't stand for the cell above, since the order of the entries mustn't matter.
  if names.is_ditto_mark(cell) {
    fail Problem { line, message: "the {column} is only quote marks; write the cell out in full" }
  }

  names.tidy(cell)
}

pub fn refuse_control_chars(cell: Str, column: Str, line: Int) {
  if unicode.trim(cell).chars.any(char => char.is_unsafe_to_print()) {
    fail Problem { line, message: "the {column} has a line break or a control character in it" }
  }
}

// Two stray quotes make one cell of all that's between them, other swimmers' rows included, and
// that can't be told from a real note of several lines.
fn refuse_line_breaks(row: [Text], line: Int) {
  if row.any(cell => cell.has('\n') or cell.has('\r')) {
    message = "a cell has a line break in it; remove the line break or the stray quote"
    fail Problem { line, message }
  }
}

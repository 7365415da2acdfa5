// Reads the entries file, which is CSV with a header row.
import csv
import unicode
import ./names
import ./ranking { Entrant }
import ./times

pub data Entry { line: Int, event: Text, entrant: Entrant }

pub data Problem { line: Int, message: Text }

// Each row that isn't blank is an entry or a problem. After a problem with the header, the encoding
// or the quotes, the rest of the file isn't read.
pub data Contents { entries: List<Entry> = [], problems: List<Problem> = [] }

// Where each column is in a row, and how many there are.
data Columns { event: Size, name: Size, team: Size?, time: Size, count: Size }

// Each entry that `read_entry` has given so far, in order.
spec fn entries_read() -> [Entry] { read_entry.calls.filter_map(call => call.result) }

pub fn read(file: [u8]) -> Contents {
  // No entry is lost, added or changed once it's been read, and no bad row is forgotten.
  claim result.entries == entries_read()
  claim if read_entry failed _ { not result.problems.is_empty() }

  // A file that isn't read to its end has a problem.
  claim if result.problems.is_empty() { read_into returned _ }

  var contents = Contents {}
  {
    text = decode(file)
    read_into(edit contents, text, find_separator(text))
  } catch e {
    contents.problems.push(match e {
      Problem(problem) => problem
      csv.ParseError(error) => Problem { line: error.line, message: "{error.kind.message()}" }
    })
  }

  contents
}

fn read_into(edit contents: Contents, text: Str, separator: csv.Separator) {
  require contents == Contents {}

  // It reads to the end, and each row after the header gives one entry or one problem.
  claim if succeeds { last next_row returned false }
  claim if succeeds {
    contents.entries.size + contents.problems.size == next_row.calls.size - 2
  }

  claim contents.entries == entries_read()
  claim if read_entry failed _ { not contents.problems.is_empty() }

  // Each entry is read from the latest row, by the header's columns.
  claim before read_entry(cells, places, _) {
    last find_columns returned found
      and found == places
      and last next_row(at) returned true
      and at.row == cells
  }

  var reader = csv.reader(text, separator)
  if not next_row(edit reader) { fail Problem { line: 1, message: "the file is empty" } }
  header_line = reader.line
  refuse_line_breaks(reader.row, header_line)
  columns = find_columns(reader.row, header_line)

  while next_row(edit reader) {
    invariant contents.entries.size + contents.problems.size == next_row.calls.size - 1
    invariant contents.entries == entries_read()
    invariant if read_entry failed _ { not contents.problems.is_empty() }

    entry = read_entry(reader.row, columns, reader.line) catch problem {
      contents.problems.push(problem)
      continue
    }

    contents.entries.push(entry)
  }

  if contents.entries.is_empty() and contents.problems.is_empty() {
    fail Problem { line: header_line, message: "there are no entries after the header" }
  }
}

fn decode(file: [u8]) -> Str {
  file.utf8() else {
    at = file.split('\n').list().find_where(line => line.utf8() is none)
      else panic("text that isn't UTF-8 has a line that isn't")
    fail Problem { line: at + 1, message: "this isn't UTF-8 text; save the file as CSV UTF-8" }
  }
}

const separators: List<csv.Separator> = [',', ';', '\t', '|']

// A guess from the first few rows would depend on the order of the entries. It's only used to say
// what's wrong with a header that no separator makes sense of.
fn find_separator(text: Str) -> csv.Separator {
  separators.first_where(separator => has_header(text, separator)) else csv.guess_separator(text)
}

fn has_header(text: Str, separator: csv.Separator) -> Bool {
  var reader = csv.reader(text, separator)
  has_row = next_row(edit reader) catch _ { return false }
  if not has_row { return false }
  _ = find_columns(reader.row, reader.line) catch _ { return false }
  true
}

// Skips the rows of empty cells that spreadsheets leave behind.
fn next_row(edit reader: csv.Reader) -> Bool {
  while reader.next() {
    if not reader.row.all(cell => cell.is_blank()) { return true }
  }

  false
}

fn find_columns(header: [Text], line: Int) -> Columns {
  claim if succeeds {
    names.key(header[result.event]) == "event"
      and names.key(header[result.name]) == "name"
      and names.key(header[result.time]) == "time"
      and result.team == header.find_where(title => names.key(title) == "team")
  }

  keys = header.map(title => names.key(title))
  for title in ["event", "name", "team", "time"] {
    if keys.count(key => key == title) > 1 {
      fail Problem { line, message: "the header has more than one {title} column" }
    }
  }

  (some(event), some(name), some(time)) = (keys.find("event"), keys.find("name"), keys.find("time"))
    else fail Problem { line, message: "the header needs the columns event, name and time" }
  Columns { event, name, team: keys.find("team"), time, count: header.size }
}

fn read_entry(row: [Text], columns: Columns, line: Int) -> Entry {
  claim if succeeds {
    result.event == names.tidy(row[columns.event])
      and result.entrant.name == names.tidy(row[columns.name])
      and result.entrant.team == (if columns.team is some(at) { names.tidy(row[at]) } else { "" })
      and result.entrant.time == times.parse(names.visible(row[columns.time]))
  }

  refuse_line_breaks(row, line)
  if row.size != columns.count {
    cells = row.size.with_noun("cell", "cells")
    fail Problem { line, message: "the row has {cells}, but the header has {columns.count}" }
  }

  event = read_name(row[columns.event], "event", line)
  name = read_name(row[columns.name], "name", line)
  team = if columns.team is some(at) { read_name(row[at], "team", line) } else { "" }
  refuse_control_chars(row[columns.time], "time", line)
  typed_time = names.visible(row[columns.time])

  if names.key(event).is_empty() { fail Problem { line, message: "the event is blank" } }
  if names.key(name).is_empty() { fail Problem { line, message: "the name is blank" } }
  time = times.parse(typed_time) catch e {
    fault = match e {
      times.NotATime(_) => "isn't a time; write 28.50, 1:02.45 or NT"
      times.TooFast(_) =>
        "is too fast, at under 8.00 seconds; write minutes as in 1:02.00, or NT for no time"
    }

    fail Problem { line, message: "\"{typed_time}\" {fault}" }
  }

  Entry { line, event, entrant: Entrant { name, team, time } }
}

fn read_name(cell: Str, column: Str, line: Int) -> Text {
  refuse_control_chars(cell, column, line)

  // A ditto mark can't stand for the cell above, since the order of the entries mustn't matter.
  if names.is_ditto_mark(cell) {
    fail Problem { line, message: "the {column} is only quote marks; write the cell out in full" }
  }

  names.tidy(cell)
}

fn refuse_control_chars(cell: Str, column: Str, line: Int) {
  if unicode.trim(cell).chars.any(char => char.is_unsafe_to_print()) {
    fail Problem { line, message: "the {column} has a line break or a control character in it" }
  }
}

// Two stray quotes make one cell of all that's between them, other swimmers' rows included, and
// that can't be told from a real note of several lines.
fn refuse_line_breaks(row: [Text], line: Int) {
  if row.any(cell => cell.has('\n') or cell.has('\r')) {
    message = "a cell has a line break in it; remove the line break or the stray quote"
    fail Problem { line, message }
  }
}

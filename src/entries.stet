// Reads the entries file, which is CSV with a header row.
import ./names
import ./ranking { Entrant }
import ./rows { Problem }
import ./times

// `details` has the row's cell, as it was typed, in each of the file's detail columns.
pub data Entry { line: Int, event: Text, entrant: Entrant, details: List<Text> = [] }

// A column that the sheet doesn't use, but that may tell two swimmers or two times apart, such as
// club or course. That's any other column but the notes.
pub data DetailColumn { at: Size, title: Text }

// The entries and the problems are in line order. If there are problems, the file can't be used.
pub data Contents {
  entries: List<Entry> = [],
  detail_columns: List<DetailColumn> = [],
  problems: List<Problem> = [],
}

// The titles of the columns that the sheet is made from.
const sheet_titles: List<Text> = ["event", "name", "team", "time"]

// Where each column is in a row.
data Columns { event: Size, name: Size, team: Size?, time: Size, details: List<DetailColumn> }

// A proof only knows about a call inside a `filter` if that call is known to return.
pub spec fn has_keys(all: [Entry]) -> Bool {
  every entry in all { names.key(entry.event) returns _ }
}

// Each entry that `read_entry` has given so far, in order.
spec fn entries_read() -> [Entry] { read_entry.calls.filter_map(call => call.result) }

pub fn read(file: [u8]) -> Contents {
  // No entry is lost, added or changed once it's been read, and no bad row is forgotten.
  claim result.entries == entries_read()
  claim if rows.refuse_bad_shape failed _ or read_entry failed _ { not result.problems.is_empty() }

  // A file that isn't read to its end has a problem.
  claim if result.problems.is_empty() { rows.read_into returned _ }

  // Each entry is read from the latest row, by the header's columns.
  claim before read_entry(cells, places, _) {
    last find_columns returned columns
      and columns == places
      and last rows.next_row(at) returned true
      and at.row == cells
  }

  found = rows.read(file, "entries", find_columns, read_entry)
  detail_columns = found.columns?.details else []
  Contents { entries: found.items, detail_columns, problems: found.problems }
}

fn find_columns(header: [Text], line: Int) -> Columns {
  claim if succeeds {
    names.key(header[result.event]) == "event"
      and names.key(header[result.name]) == "name"
      and names.key(header[result.time]) == "time"
      and result.team == header.find_where(title => names.key(title) == "team")
  }

  claim if succeeds { are_detail_columns(result.details, header) }

  keys = header.map(title => names.key(title))
  rows.refuse_repeated_columns(keys, sheet_titles, line)

  (some(event), some(name), some(time)) = (keys.find("event"), keys.find("name"), keys.find("time"))
    else fail Problem { line, message: "the header needs the columns event, name and time" }
  details = find_detail_columns(header)
  Columns { event, name, team: keys.find("team"), time, details }
}

// True if these are just the columns with some other title than the sheet's four and notes.
spec fn are_detail_columns(columns: [DetailColumn], header: [Text]) -> Bool {
  every at, title in header {
    columns.any(column => column.at == at)
      == (names.key(title) is not "event" | "name" | "team" | "time" | "notes")
  }
}

fn find_detail_columns(header: [Text]) -> List<DetailColumn> {
  claim are_detail_columns(result, header)

  var columns = List<DetailColumn>()
  for at, title in header {
    key = names.key(title)
    if sheet_titles.has(key) or key == "notes" { continue }
    columns.push(DetailColumn { at, title: names.visible(title) })
  }

  columns
}

fn read_entry(row: [Text], columns: Columns, line: Int) -> Entry {
  claim if succeeds {
    result.event == names.tidy(row[columns.event])
      and result.entrant.name == names.tidy(row[columns.name])
      and result.entrant.team == (if columns.team is some(at) { names.tidy(row[at]) } else { "" })
      and result.entrant.time == times.parse(names.visible(row[columns.time]))
      and result.details.size == columns.details.size
      and every at, column in columns.details { result.details[at] == row[column.at] }
  }

  event = rows.read_name(row[columns.event], "event", line)
  name = rows.read_name(row[columns.name], "name", line)
  team = if columns.team is some(at) { rows.read_name(row[at], "team", line) } else { "" }
  rows.refuse_control_chars(row[columns.time], "time", line)
  typed_time = names.visible(row[columns.time])

  rows.refuse_blank(event, "event", line)
  rows.refuse_blank(name, "name", line)
  time = times.parse(typed_time) catch e {
    fault = match e {
      times.NotATime(_) => "isn't a time; write 28.50, 1:02.45 or NT"
      times.TooFast(_) =>
        "is too fast, at under 8.00 seconds; write minutes as in 1:02.00, or NT for no time"
    }

    fail Problem { line, message: "\"{typed_time}\" {fault}" }
  }

  details = columns.details.map(column => copy row[column.at])
  Entry { line, event, entrant: Entrant { name, team, time }, details }
}

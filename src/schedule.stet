// Reads the events file, which is CSV with a header row, and a row for each of the meet's events.
import csv
import ./names
import ./rows { Problem, next_row }
import ./rules { Order, Rules }

pub data Listing { title: Text, rules: Rules }

// The problems are in line order.
pub data BadEvents { problems: List<Problem> }

const settings: List<Text> = ["lanes", "circle", "min-heat", "order", "limit"]

// Returns the events in the file's order. `usual` stands in for a blank cell or a missing column.
pub fn read(file: [u8], usual: Rules) -> List<Listing> {
  claim if succeeds { not result.is_empty() and are_different_events(result) }
  claim if succeeds { have_room_for_minimum(result) }

  var problems = List<Problem>()
  listed = {
    text = rows.decode(file)
    read_rows(text, rows.find_separator(text, is_header), usual, edit problems)
  } catch e {
    problems.push(match e {
      Problem(problem) => problem
      csv.ParseError(error) => rows.describe_error(error)
    })

    fail BadEvents { problems }
  }

  if not problems.is_empty() { fail BadEvents { problems } }
  listed
}

// True if no event is listed twice, under any spelling.
pub spec fn are_different_events(listed: [Listing]) -> Bool {
  listed.all_distinct(listing => names.key(listing.title))
}

spec fn have_room_for_minimum(listed: [Listing]) -> Bool {
  every listing in listed { listing.rules.min_heat <= listing.rules.lanes }
}

// Each row that isn't blank gives a listing or a problem. After a problem with the header or the
// quotes, it fails, and the rest of the file isn't read.
fn read_rows(
  text: Str,
  separator: csv.Separator,
  usual: Rules,
  edit problems: List<Problem>,
) -> List<Listing> {
  claim if succeeds {
    are_different_events(result) and have_room_for_minimum(result)
  }

  claim if succeeds and problems.is_empty() { not result.is_empty() }

  var reader = csv.reader(text, separator)
  if not next_row(edit reader) { fail Problem { line: 1, message: "the file is empty" } }
  header_line = reader.line
  rows.refuse_line_breaks(reader.row, header_line)
  columns = read_header(reader.row, header_line)

  var listed = List<Listing>(), first_lines = Map<Text, Int>()
  while next_row(edit reader) {
    invariant are_different_events(listed) and have_room_for_minimum(listed)
    invariant every earlier in listed { first_lines.has(names.key(earlier.title)) }

    row = Row { cells: reader.row, columns, line: reader.line }
    listing = {
      rows.refuse_line_breaks(row.cells, row.line)
      rows.refuse_wrong_size(row.cells, columns.size, row.line)
      title = row.title()

      // This comes before the settings, so that a bad one doesn't hide a repeat further down.
      refuse_repeat(title, row.line, edit first_lines)
      Listing { title, rules: row.rules(usual) }
    } catch problem {
      problems.push(problem)
      continue
    }

    listed.push(listing)
  }

  if listed.is_empty() and problems.is_empty() {
    fail Problem { line: header_line, message: "there are no events after the header" }
  }

  listed
}

fn is_header(row: [Text]) -> Bool {
  _ = read_header(row, 1) catch _ { return false }
  true
}

// Returns the key of each column's title.
fn read_header(header: [Text], line: Int) -> List<Text> {
  keys = header.map(title => names.key(title))
  rows.refuse_repeated_columns(keys, ["event"] + settings, line)
  if not keys.has("event") {
    fail Problem { line, message: "the header needs the column event" }
  }

  known = ["event"] + settings + ["notes"]
  unknown = header.filter(title => not known.has(names.key(title)))
  if not unknown.is_empty() {
    quoted = unknown.map(title => "\"{names.tidy(title)}\"").join(", ")
    fail Problem { line, message: "a column can't be {quoted}; use {known.join(", ")}" }
  }

  keys
}

fn refuse_repeat(title: Str, line: Int, edit first_lines: Map<Text, Int>) {
  key = names.key(title)
  if first_lines.get(key) is some(first) {
    fail Problem { line, message: "{title} is already listed, on line {first}" }
  }

  first_lines[key] = line
}

// `columns` has the key of each column's title.
type Row { cells: [Text], columns: [Text], line: Int }

// A column that the file doesn't have is blank.
fn Row.cell(self, column: Str) -> Str {
  if @columns.find(column) is some(at) { @cells[at] } else { "" }
}

fn Row.title(self) -> Text {
  title = rows.read_name(@cell("event"), "event", @line)
  rows.refuse_blank(title, "event", @line)
  title
}

fn Row.rules(self, usual: Rules) -> Rules {
  lanes = @number("lanes", least: 1) else usual.lanes
  circle_heats = @number("circle", least: 0) else usual.circle_heats
  min_heat = @number("min-heat", least: 1) else usual.min_heat
  if min_heat > lanes {
    pool = lanes.with_noun("lane", "lanes")
    message =
      "a minimum heat size of {min_heat} is impossible in {pool}; set min-heat to {lanes} or less"
    fail Problem { line: @line, message }
  }

  Rules { lanes, circle_heats, min_heat, order: @order(), limit: @number("limit", least: 1) }
}

fn Row.order(self) -> Order {
  typed = @setting("order") else return :slowest_first
  match names.key(typed) {
    "slowest first" => :slowest_first
    "fastest first" => :fastest_first
    else => {
      message = "order can't be \"{typed}\"; write slowest first or fastest first"
      fail Problem { line: @line, message }
    }
  }
}

// Returns what shows in a setting's cell, or none if it's blank.
fn Row.setting(self, column: Str) -> Text? {
  rows.refuse_control_chars(@cell(column), "{column} setting", @line)
  typed = names.visible(@cell(column))
  if typed.is_empty() { none } else { typed }
}

fn Row.number(self, column: Str, least: Int) -> Int? {
  typed = try @setting(column)
  if typed.to_int() is some(number) and number >= least { return number }
  message = "{column} can't be \"{typed}\"; write a whole number from {least} up"
  fail Problem { line: @line, message }
}

// Reads the events file, which is CSV with a header row, and a row for each of the meet's events.
import ./names
import ./rows { Problem }
import ./rules { Order, Rules }

pub data Listing { title: Text, rules: Rules }

// Both lists are in line order. If there are problems, the file can't be used.
pub data Contents { listed: List<Listing>, problems: List<Problem> }

const settings: List<Text> = ["lanes", "circle", "min-heat", "order", "limit"]

// `usual` stands in for a blank cell or a missing column.
pub fn read(file: [u8], usual: Rules) -> Contents {
  claim if result.problems.is_empty() { not result.listed.is_empty() }
  claim are_different_events(result.listed) and have_room_for_minimum(result.listed)

  var first_lines = Map<Text, Int>()
  spec var so_far: [Listing] = []
  found = rows.read(file, "events", find_columns, (cells, columns, line) => {
    // `so_far` stands for the list that `rows.read` is building, which can't be named here.
    invariant are_different_events(so_far) and have_room_for_minimum(so_far)
    invariant every earlier in so_far { first_lines.has(names.key(earlier.title)) }

    listing = read_listing(Row { cells, columns, line }, usual, edit first_lines)
    spec so_far += [listing]
    listing
  })

  prove found.items == so_far
  Contents { listed: found.items, problems: found.problems }
}

// True if no event is listed twice, under any spelling.
pub spec fn are_different_events(listed: [Listing]) -> Bool {
  listed.all_distinct(listing => names.key(listing.title))
}

spec fn have_room_for_minimum(listed: [Listing]) -> Bool {
  every listing in listed { listing.rules.min_heat <= listing.rules.lanes }
}

// Returns the key of each column's title.
fn find_columns(header: [Text], line: Int) -> List<Text> {
  keys = header.map(title => names.key(title))
  rows.refuse_repeated_columns(keys, ["event"] + settings, line)
  if not keys.has("event") {
    fail Problem { line, message: "the header needs the column event" }
  }

  known = ["event"] + settings + ["notes"]
  unknown = header.filter(title => not known.has(names.key(title)))
  if not unknown.is_empty() {
    quoted = unknown.map(title => "\"{names.tidy(title)}\"").join(", ")
    fail Problem { line, message: "a column can't be {quoted}; use {known.join(", ")}" }
  }

  keys
}

fn read_listing(row: Row, usual: Rules, edit first_lines: Map<Text, Int>) -> Listing {
  title = row.title()

  // This comes before the settings, so that a bad one doesn't hide a repeat further down.
  refuse_repeat(title, row.line, edit first_lines)
  Listing { title, rules: row.rules(usual) }
}

fn refuse_repeat(title: Str, line: Int, edit first_lines: Map<Text, Int>) {
  key = names.key(title)
  if first_lines.get(key) is some(first) {
    fail Problem { line, message: "{title} is already listed, on line {first}" }
  }

  first_lines[key] = line
}

// `columns` has the key of each column's title.
type Row { cells: [Text], columns: [Text], line: Int }

// A column that the file doesn't have is blank.
fn Row.cell(self, column: Str) -> Str {
  if @columns.find(column) is some(at) { @cells[at] } else { "" }
}

fn Row.title(self) -> Text {
  title = rows.read_name(@cell("event"), "event", @line)
  rows.refuse_blank(title, "event", @line)
  title
}

fn Row.rules(self, usual: Rules) -> Rules {
  lanes = @number("lanes", least: 1) else usual.lanes
  circle_heats = @number("circle", least: 0) else usual.circle_heats
  min_heat = @number("min-heat", least: 1) else usual.min_heat
  if min_heat > lanes {
    pool = lanes.with_noun("lane", "lanes")
    message =
      "a minimum heat size of {min_heat} is impossible in {pool}; set min-heat to {lanes} or less"
    fail Problem { line: @line, message }
  }

  Rules { lanes, circle_heats, min_heat, order: @order(), limit: @number("limit", least: 1) }
}

fn Row.order(self) -> Order {
  typed = @setting("order") else return :slowest_first
  match names.key(typed) {
    "slowest first" => :slowest_first
    "fastest first" => :fastest_first
    else => {
      message = "order can't be \"{typed}\"; write slowest first or fastest first"
      fail Problem { line: @line, message }
    }
  }
}

// Returns what shows in a setting's cell, or none if it's blank.
fn Row.setting(self, column: Str) -> Text? {
  rows.refuse_control_chars(@cell(column), "{column} setting", @line)
  typed = names.visible(@cell(column))
  if typed.is_empty() { none } else { typed }
}

fn Row.number(self, column: Str, least: Int) -> Int? {
  typed = try @setting(column)
  if typed.to_int() is some(number) and number >= least { return number }
  message = "{column} can't be \"{typed}\"; write a whole number from {least} up"
  fail Problem { line: @line, message }
}

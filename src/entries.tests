import random
import unicode

const header = "event,name,team,time\n"
const line_break = "a cell has a line break in it; remove the line break or the stray quote"

fn problems(file: [u8]) -> List<Text> {
  read(file).problems.map(problem => "{problem.line}: {problem.message}")
}

fn entry(line: Int, name: Str, team: Str, time: times.Time?) -> Entry {
  Entry { line, event: "50 Free", entrant: Entrant { name, team, time } }
}

test "each row is an entry" {
  expect read("{header}50 Free,\"Lee, Ann\",Otters,28.50\n 50  Free , Bo ,, NT ")
    == Contents { entries: [entry(2, "Lee, Ann", "Otters", 2850), entry(3, "Bo", "", none)] }
}

test "a spreadsheet's export is read, with any columns in any order and no team" {
  file = "\u{feff}Time,Age, NAME ,Event\r\n,,,\r\n\r\n28.5,12,Ann,50 Free\r\n,,,\r\n"
  expect read(file.replace(",", each(",", ";", "\t", "|"))) == Contents {
    entries: [Entry { ..entry(4, "Ann", "", 2850), details: ["12"] }],
    detail_columns: [DetailColumn { at: 1, title: "Age" }],
  }
}

test "the header alone decides the separator, so the order of the rows can't" {
  rows = List.filled_by(30, at => "50 Free;Lee, Ann {at};NT;") + ["50 Free;Bo;NT;"]
  ordered = each(rows, rows.reversed())
  contents = read("event;name;time;paid (cash, card, check, bank, owed)\n{ordered.join("\n")}")
  expect contents.problems == []
  expect contents.entries.size == 31
}

test "every bad row is reported, with its line" {
  rows = [
    ",Ann,Otters,28.50",
    "50 Free,\u{200b},Otters,28.50",
    "50 Free,Cy,Otters,28:50",
    "50 Free,Di,Otters,28.50",
    "50 Free,Lee, Ed,Otters,28.50",
    "50 Free,Flo,28.50",
    "50 Free,Gus,\u{1b}[2J,28.50",
  ]
  expect problems(header + rows.join("\n")) == [
    "2: the event is blank",
    "3: the name is blank",
    "4: \"28:50\" isn't a time; write 28.50, 1:02.45 or NT",
    "6: the row has 5 cells, but the header has 4",
    "7: the row has 3 cells, but the header has 4",
    "8: the team has a line break or a control character in it",
  ]
}

test "stray quotes can't swallow a swimmer" {
  expect problems("{header}50 Free,\"Ann,Otters,28.50\n50 Free,Bo\",Otters,29.00\n")
    == ["2: {line_break}"]
  expect problems("{header}50 Free,\"Ann,Otters,28.50\n50 Free,Bo,Otters,29.00\n")
    == ["2: a quote isn't closed"]
}

test "stray quotes can't swallow a swimmer in a column that the sheet doesn't use" {
  ditto_marks = "event,name,time,notes\n50 Free,Ann,NT,\"\n50 Free,Bo,NT,\"\n50 Free,Cy,NT,\n"
  expect problems(ditto_marks.replace(",", each(",", ";", "\t"))) == ["2: {line_break}"]
  expect problems("notes,event,name,time\n\",50 Free,Ann,NT\n\",50 Free,Bo,NT\n")
    == ["2: {line_break}"]
  expect problems("event,name,time,\"notes\n50 Free,Ann,NT,6'2\"\n50 Free,Bo,NT,\n")
    == ["1: {line_break}"]
}

test "ditto marks can't swallow a swimmer when a row is short of cells, or ends in a CR" {
  file = each(
    "event,name,time,notes,paid\n50 Free,Ann,28.50,\"\n50 Free,Bo,35.00,\",yes\n",
    "event,name,team,notes,time\n50 Free,Ann,Eels,\",28.50\n50 Free,Bo,\",35.00\n",
    "event,name,time,team\n50 Free,Ann,28.50,\"\n50 Free,Bo,\"\n",
    "event,name,time,notes\n50 Free,Ann,28.50,\"\r50 Free,Bo,35.00,\"\n",
  )
  expect problems(file) == ["2: {line_break}"]
}

// Draws a file that has a line for each swimmer, as a person might type it. The columns are in any
// order, any cell may be a ditto mark, and a row may leave off its last cells.
fn typed_by_hand(swimmers: Size, edit rng: random.Rng) -> Text {
  var titles = ["event", "name", "time", "team", "notes", "age", "paid"].list()
  titles.truncate(3 + rng.below(5))
  rng.shuffle(edit titles)

  separator = [",", ";", "\t", "|"][rng.below(4)]
  var lines: List<Text> = [titles.join(separator)]
  for swimmer in 0..swimmers {
    var cells = List<Text>()
    for title in titles {
      cells.push(match title {
        "event" => "50 Free"
        "name" => "Swimmer {swimmer}"
        "time" => "28.50"
        else => ["", "x"][rng.below(2)]
      })
    }

    if rng.below(2) == 0 { cells.truncate(1 + rng.below(cells.size)) }
    for _ in 0..rng.below(3) { cells[rng.below(cells.size)] = ["\"", "\" "][rng.below(2)] }
    lines.push(cells.join(separator))
  }

  lines.join(["\n", "\r\n"][rng.below(2)])
}

test "an accepted file has each of its swimmers, wherever its ditto marks are" (seed: Int) {
  var rng = random.new(seed)
  for _ in 0..200 {
    file = typed_by_hand(1 + rng.below(4), edit rng)
    contents = read(file)
    if contents.problems.is_empty() {
      named = file.lines().filter(line => line.contains("Swimmer"))
      expect contents.entries.size == named.size
      for at, line in named { expect line.contains(contents.entries[at].entrant.name) }
    }
  }
}

// Returns the file with a quote in each pair of places where a cell begins or ends.
fn with_stray_quotes(file: Str) -> List<Text> {
  edges = List.filled_by(file.size + 1, at => at).filter(at => {
    [at - 1, at].any(side => (file.get(side) else '\n') is ',' | '\r' | '\n')
  })

  var files = List<Text>()
  for count, close in edges {
    for open in edges[..count] {
      files.push("{file[..open]}\"{file[open..close]}\"{file[close..]}")
    }
  }

  files
}

test "in an accepted file, each line that isn't blank is one swimmer, wherever two quotes stray" {
  titles = each(
    "event,name,time,notes",
    "notes,event,name,time",
    "event,name,notes,time",
    "event,name,time,team",
  )
  rows = ["Ann", "Bo", "Cy"].map(name => titles.replace("name", name).replace("time", "28.50"))
  maybe_short = rows[1].split(',').list().first_items(each(1..=4)).join(",")
  lines: List<Text> = [titles, rows[0], maybe_short, ",,,", rows[2]]

  for file in with_stray_quotes(lines.join(each("\n", "\r\n"))) {
    contents = read(file)
    if contents.problems.is_empty() {
      expect contents.entries.map(found => "{found.line} {found.entrant.name}")
        == ["2 Ann", "3 Bo", "5 Cy"]
    }
  }
}

table Mark | text: Str {
  double   | "\""
  left     | "“"
  right    | "”"
  ditto    | "\u{3003}"
  single   | "'"
  opening  | "‘"
  closing  | "’"
  modifier | "ʼ"
  acute    | "\u{b4}"
  backtick | "`"
  okina    | "\u{2bb}"
  prime    | "\u{2032}"
}

// Returns a file whose one entry has `cell` in this column, quoted as a spreadsheet would save it.
fn saved_with(column: Str, cell: Str) -> Text {
  titles = "event,name,team,time,notes"
  row = titles.replace("time", "NT").replace(column, "\"{cell.replace("\"", "\"\"")}\"")
  "{titles}\n{row}\n"
}

test "quote marks are refused just when they're all of an event, a name or a team" (
  first: Mark,
  others: List<Mark>,
) {
  for gap in ["", " ", "\u{a0}", " \u{200b}"] {
    marks = "{gap}{first.text}{gap}{others.map(mark => mark.text).join(gap)}"
    expect problems(saved_with("notes", marks)) == []
    for column in ["event", "name", "team"] {
      expect problems(saved_with(column, marks))
        == ["2: the {column} is only quote marks; write the cell out in full"]
      expect problems(saved_with(column, "{marks}B")) == []
      expect problems(saved_with(column, "李{marks}")) == []
    }
  }
}

test "an invisible character is ignored in a time, unless it's refused in a name" {
  (typed, time) = each(("1:02.45", some(6245)), (" NT ", none), ("", none))
  for code in 0..0x110000 {
    char = Char.of(u32(code)) else continue
    if not unicode.is_default_ignorable(char) { continue }

    is_refused = problems("{header}50 Free,A{char}nn,,NT") != []
    at = code % (typed.size + 1)
    file = "{header}50 Free,Ann,,{typed[..at]}{char}{typed[at..]}"
    if is_refused {
      expect problems(file) == ["2: the time has a line break or a control character in it"]
    } else {
      expect read(file) == Contents { entries: [entry(2, "Ann", "", time)] }
    }
  }
}

test "a mark that changes the direction of text is refused in a time" {
  expect problems("{header}50 Free,Ann,,28.50{each('\u{61c}', '\u{200e}', '\u{202e}', '\u{2066}')}")
    == ["2: the time has a line break or a control character in it"]
}

test "a note may have commas" {
  note = each("a, b, c, d, e", ", a")
  expect read("event,name,time,notes\n50 Free,Ann,NT,\"{note}\"\n")
    == Contents { entries: [entry(2, "Ann", "", none)] }
}

test "a real note of several lines is refused" {
  note = each("Deaf,\nneeds a strobe, please", " Deaf\r\n\r\n", "\n")
  expect problems("event,name,time,notes\n50 Free,Ann,NT,\"{note}\"\n") == ["2: {line_break}"]
}

test "a line break is refused anywhere in any cell, in the header too" {
  var rows = ["event,name,team,time,notes", "50 Free,Ann,Eels,28.50,fast"].map(row => {
    row.split(',').map(cell => copy cell)
  })

  row = each(0..2)
  edit cell = rows[row][each(0..5)]
  cell.insert(each(0, 2, cell.size), each("\n", "\r", "\r\n"))
  file = rows.map(cells => "\"{cells.join("\",\"")}\"\n").join("")
  expect problems(file) == ["{row + 1}: {line_break}"]
}

test "a line break is reported before the cells that it displaced, and later rows are still read" {
  expect problems("{header}50 Free,Ann,\"Eels,28.50\n50 Free,Bo,Eels,29.10\"\n,Cy,Eels,NT\n")
    == ["2: {line_break}", "4: the event is blank"]
}

test "a row of blank cells is skipped, even if one has a line break" {
  expect read("{header},\"\n\", ,\n50 Free,Ann,,NT\n")
    == Contents { entries: [entry(4, "Ann", "", none)] }
}

test "a file that can't be used at all is reported" {
  expect problems(each("", "\n\n")) == ["1: the file is empty"]
  expect problems(header) == ["1: there are no entries after the header"]
  expect problems("50 Free,Ann,Otters,28.50\n")
    == ["1: the header needs the columns event, name and time"]
  expect problems("event,name,time,Time\n") == ["1: the header has more than one time column"]
  expect problems(concat([header, "50 Free,Zo", [0xeb], ",Otters,28.50\n"]))
    == ["2: this isn't UTF-8 text; save the file as CSV UTF-8"]
}

test "a damaged file gives entries or problems" (position: u16, new_byte: u8?) {
  var file = copy "{header}50 Free,\"Lee, Zoë\",Otters,1:02.45\r\n50 Free,Bo,,NT\n".bytes
  at = Int(position) % file.size
  if new_byte is some(byte) { file[at] = byte } else { file.truncate(at) }
  expect read(file) != Contents {}
}

test "a time that was rounded to tenths is taken as exact" {
  expect read("{header}50 Free,Ann,Eels,01:02.4\n")
    == Contents { entries: [entry(2, "Ann", "Eels", 6240)] }
}

test "a decimal comma passes for a separator in a row that's a cell short" {
  expect read("event,name,team,time,notes\n50 Free,Ann,Eels,28,50\n")
    == Contents { entries: [entry(2, "Ann", "Eels", 2800)] }
}

const usual = Rules { lanes: 8, circle_heats: 3, min_heat: 3 }

fn problems(file: [u8]) -> List<Text> {
  read(file, usual).problems.map(problem => "{problem.line}: {problem.message}")
}

// Expects the file to have no problems.
fn listings(file: [u8]) -> List<Listing> {
  contents = read(file, usual)
  expect contents.problems == []
  contents.listed
}

test "events keep the file's order and spelling, and the command's settings" {
  expect listings("event\n50 free\n\n 10  Women’s; Fly \n") == [
    Listing { title: "50 free", rules: usual },
    Listing { title: "10 Women’s; Fly", rules: usual },
  ]
}

test "each setting is the row's own, unless its cell is blank" {
  file = "event,lanes,circle,min-heat\nA,6,,\nB, ,0,\u{200b}\nC,,,8\nD,1,1,1\n"
  expect listings(file).map(listing => listing.rules) == [
    Rules { ..usual, lanes: 6 },
    Rules { ..usual, circle_heats: 0 },
    Rules { ..usual, min_heat: 8 },
    Rules { lanes: 1, circle_heats: 1, min_heat: 1 },
  ]
}

test "a spreadsheet's export is read, with its columns in any order and its notes ignored" {
  file = "\u{feff}Notes, MIN–Heat ,Event,notes\r\n,,,\r\n\"\"\"\",2,50 Free,x\r\n,,,\r\n"
  expect listings(file.replace(",", each(",", ";", "\t", "|")))
    == [Listing { title: "50 Free", rules: Rules { ..usual, min_heat: 2 } }]
}

test "a number is read as an option's is" {
  expect listings("event,lanes\nA,{each("6", "+6", "06", " 6\u{200b} ")}")[0].rules.lanes == 6
}

test "a number that isn't allowed is refused" {
  (column, least) = each(("lanes", 1), ("circle", 0), ("min-heat", 1), ("limit", 1))
  typed = each("{least - 1}", "6.0", "six", "6 6", "9223372036854775808")
  expect problems("event,{column}\nA,{typed}")
    == ["2: {column} can't be \"{typed}\"; write a whole number from {least} up"]
}

test "the order is slowest first unless it's fastest first, in any case" {
  file = "event,order\nA,\nB,Slowest first\nC,fastest first\nD, FASTEST  First\n"
  expect listings(file).map(listing => listing.rules.order)
    == [:slowest_first, :slowest_first, :fastest_first, :fastest_first]
}

test "a blank limit is none, and a limit may be below the minimum" {
  expect listings("event,limit\nA,\nB,1\nC,12\n").map(listing => listing.rules.limit)
    == [none, 1, 12]
}

test "any other order is refused" {
  typed = each("fastest", "fastestfirst", "fastest-first", "fastest last", "1")
  expect problems("event,order\nA,{typed}")
    == ["2: order can't be \"{typed}\"; write slowest first or fastest first"]
}

test "a minimum above the lanes is refused, wherever either number came from" {
  expect problems("event,lanes,min-heat\nA,2,\nB,,9\nC,1,2\nD,3,\nE,,8\nF,9,9\n") == [
    "2: a minimum heat size of 3 is impossible in 2 lanes; set min-heat to 2 or less",
    "3: a minimum heat size of 9 is impossible in 8 lanes; set min-heat to 8 or less",
    "4: a minimum heat size of 2 is impossible in 1 lane; set min-heat to 1 or less",
  ]
}

test "an event that's listed twice is refused, under any spelling and after a bad setting" {
  expect problems("event,circle\nMen's Fly,x\n50 Free,\nMEN’S  fly,\n50 Free,\n50Free,\n") == [
    "2: circle can't be \"x\"; write a whole number from 0 up",
    "4: MEN’S fly is already listed, on line 2",
    "5: 50 Free is already listed, on line 3",
  ]
}

test "every row that the entries' rules refuse is reported, with its line" {
  lines = [
    "event,lanes,notes",
    "\u{200b},6,",
    "\u{3003},6,",
    "A\u{202e},6,",
    "B,6\u{200e},",
    "C,6",
    "D,6,,",
    "E,6,\"prelims\nF,6,\"",
    "G,6,\"",
  ]
  expect problems(lines.join("\n")) == [
    "2: the event is blank",
    "3: the event is only quote marks; write the cell out in full",
    "4: the event has a line break or a control character in it",
    "5: the lanes setting has a line break or a control character in it",
    "6: the row has 2 cells, but the header has 3",
    "7: the row has 4 cells, but the header has 3",
    "8: a cell has a line break in it; remove the line break or the stray quote",
    "10: a quote isn't closed",
  ]
}

test "an unknown column is refused, whatever the separator" {
  use = "use event, lanes, circle, min-heat, order, limit, notes"
  expect problems("event,circel,min heat,\nA,1,1,\n".replace(",", each(",", ";", "\t", "|")))
    == ["1: a column can't be \"circel\", \"min heat\", \"\"; {use}"]
}

test "a file that can't be used at all is reported" {
  expect problems(each("", "\n\n")) == ["1: the file is empty"]
  expect problems("\nevent,lanes\n,\n") == ["2: there are no events after the header"]
  expect problems(each("50 Free\n", "lanes\n6\n")) == ["1: the header needs the column event"]
  expect problems("event,lanes,Lanes\nA,,\n") == ["1: the header has more than one lanes column"]
  expect problems("event,Event\nA,B\n") == ["1: the header has more than one event column"]
  expect problems("event,\"notes\n\"\nA,\n")
    == ["1: a cell has a line break in it; remove the line break or the stray quote"]
  expect problems(concat(["event\nM", [0xe4], "dchen\n"]))
    == ["2: this isn't UTF-8 text; save the file as CSV UTF-8"]
}

test "a damaged file gives events or problems" (position: u16, new_byte: u8?) {
  var file = copy "lanes,event,min-heat\r\n6,\"Mädchen, 50\",2\r\n,50 Free,\n".bytes
  at = Int(position) % file.size
  if new_byte is some(byte) { file[at] = byte } else { file.truncate(at) }
  expect not problems(file).is_empty() or not listings(file).is_empty()
}

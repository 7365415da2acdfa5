// These tests run the real main on a simulated machine.
import system { FakeEnv, FakeStdin, FakeStdout }
import server/scenarios { CommandResult, run_command, start_command, write_file }

const example_entries: Str = embed "../examples/entries.csv"
const example_sheet: Str = embed "../examples/sheet.txt"
const example_events: Str = embed "../examples/events.csv"
const example_meet: Str = embed "../examples/meet.txt"

// Runs `scene` on a simulated machine, where entries.csv has the example's entries.
pub fn with_tool(scene: fn()) {
  scenarios.run(main, autostart: false, files: [("entries.csv", example_entries)], scene)
}

// Runs the command on these rows in four lanes, where any heat is large enough.
pub fn run_rows(rows: [Str], options: Str = "") -> CommandResult {
  run_command("- --lanes 4 --draw 1 --min-heat 1 {options}", input: "{rows.join("\n")}\n")
}

// Runs the command on these two files, in four lanes.
fn run_meet(entries: Str, events: Str, draw: Int = 1) -> CommandResult {
  write_file("entries.csv", entries)
  write_file("events.csv", events)
  run_command("entries.csv --events events.csv --lanes 4 --draw {draw}")
}

// What the command gives when it refuses a file for these problems.
fn refused(problems: [Str]) -> CommandResult {
  listed = problems.map(problem => "heats: {problem}\n").join("")
  CommandResult { exit_code: 1, stderr: "{listed}heats: no sheet was printed\n" }
}

// Expects these rows to be refused with these problems, and no sheet.
fn expect_bad_entries(rows: [Str], problems: [Str]) { expect run_rows(rows) == refused(problems) }

// Expects the command to stop with this message before it checks any file.
fn expect_refusal(arguments: Str, message: Str) {
  expect run_command(arguments) == CommandResult { exit_code: 2, stderr: "heats: {message}\n" }
}

test "the example gives its sheet, from a file or standard input" with scenarios {
  with_tool(() => {
    settings = "--lanes 4 --circle 2 --draw 2027"
    expect run_command("entries.csv {settings}") == CommandResult { stdout: example_sheet }
    expect run_command("- {settings}", input: example_entries)
      == CommandResult { stdout: example_sheet }
  })
}

test "the example events file gives its sheet" with scenarios {
  with_tool(() => {
    expect run_meet(example_entries, example_events, draw: 2027)
      == CommandResult { stdout: example_meet }
  })
}

test "an impossible minimum is reported, and everyone still swims" with scenarios {
  with_tool(() => {
    input = "event,name,team,time\n50 Free,Ann,Eels,NT\n50 Free,Bo,Eels,31.00\n"
    expect run_command("- --lanes 8 --draw 1", input: input) == CommandResult {
      exit_code: 3,
      stdout: """
        HEAT SHEET
        8 lanes, 3 heats circle seeded, minimum heat size 3, draw 1

        50 Free
        =======
        Note: a minimum heat size of 3 is impossible with 2 entrants in 1 heat.
        Heat  Lane  Name  Team   Time
           1     4  Bo    Eels  31.00
           1     5  Ann   Eels     NT

        """,
      stderr: "heats: 50 Free: a minimum heat size of 3 is impossible with 2 entrants in 1 heat\n",
    }
  })
}

test "each event that misses the minimum gets a note and a warning, and no other" with scenarios {
  with_tool(() => {
    input = "event,name,time\n3,Ann,NT\n2,Ann,NT\n2,Bo,NT\n1,Ann,NT\n1,Bo,NT\n1,Cy,NT\n"
    ran = run_command("- --lanes 2 --min-heat 2 --draw 1", input: input)
    first = "a minimum heat size of 2 is impossible with 3 entrants in 2 heats"
    third = "a minimum heat size of 2 is impossible with 1 entrant in 1 heat"
    expect ran.exit_code == 3
    expect ran.stderr == "heats: 1: {first}\nheats: 3: {third}\n"
    expect ran.stdout.lines().filter(line => line.size == 1 or line.starts_with("Note"))
      == ["1", "=", "Note: {first}.", "2", "=", "3", "=", "Note: {third}."]
  })
}

test "bad entries are all listed, and there's no sheet" with scenarios {
  with_tool(() => {
    input = "event,name,time\n50 Free,Ann,NT\n50 Free,Bo,soon\n50 Free,Ann,31.00\n"
    expect run_command("- --lanes 8 --draw 1", input: input) == CommandResult {
      exit_code: 1,
      stderr: """
        heats: line 3: "soon" isn't a time; write 28.50, 1:02.45 or NT
        heats: line 4: Ann is already entered in 50 Free, on line 2
        heats: no sheet was printed

        """,
    }
  })
}

test "a scratch that changes how the event is spelled redraws nobody" with scenarios {
  with_tool(() => {
    tied = ["Bo", "Cy", "Di"].map(name => "50 free\u{200b},{name},NT\n").join("")
    for first_row in ["50 Free,Ann,NT\n", ""] {
      input = "event,name,time\n{first_row}{tied}"

      // In one lane, the heats are the ranking, from last to first.
      printed = run_command("- --lanes 1 --min-heat 1 --draw 1", input: input).stdout
      expect printed.words().filter(word => word is "Bo" | "Cy" | "Di") == ["Bo", "Di", "Cy"]
    }
  })
}

test "a cell with a line break is refused, at the line where its row begins" with scenarios {
  with_tool(() => {
    header = "event,name,time,notes"
    message = "a cell has a line break in it; remove the line break or the stray quote"
    expect_bad_entries(
      [header, `50 Free,Ann,28.50,"fast`, `50 Free,Bo,29.10"`, "50 Free,Cy,30.00,"],
      ["line 2: {message}"],
    )
    expect_bad_entries(
      [header, "50 Free,Ann,28.50,", `50 Free,Bo,29.10,"Deaf`, `needs a strobe"`],
      ["line 3: {message}"],
    )
  })
}

test "an event is seeded as one, whichever apostrophe or dash was typed" with scenarios {
  with_tool(() => {
    input = """
      event,name,team,time
      Women’s 11–12 50 Free,Ann,Eels,28.50
      Women's 11-12 50 Free,Bo,Eels,29.10
      Women’s 11-12 50 Free,Kim O’Neil,Otters,27.99
      """
    expect run_command("- --lanes 4 --draw 1", input: input) == CommandResult {
      stdout: """
        HEAT SHEET
        4 lanes, 3 heats circle seeded, minimum heat size 3, draw 1

        Women's 11-12 50 Free
        =====================
        Heat  Lane  Name        Team     Time
           1     1  Bo          Eels    29.10
           1     2  Kim O’Neil  Otters  27.99
           1     3  Ann         Eels    28.50

        """,
    }
  })
}

test "another apostrophe or dash doesn't get a swimmer a second lane" with scenarios {
  with_tool(() => {
    expect_bad_entries(
      [
        "event,name,team,time",
        "50 Free,Kim O'Neil,Tri-City,28.50",
        "50 Free,Kim O’Neil,Tri–City,28.50",
      ],
      ["line 3: Kim O’Neil is already entered in 50 Free, on line 2"],
    )
  })
}

test "a tie is drawn as if the plain marks had been typed" with scenarios {
  with_tool(() => {
    input = """
      event,name,team,time
      50 Free,Kim O’Neil,Eels,NT
      50 Free,Ann Lee–Park,Eels,NT
      50 Free,Bo Chen,St Mary’s,NT
      50 Free,Cy Diaz,Otters,NT
      """
    expect run_command("- --lanes 4 --draw 2027 --min-heat 1", input: input) == CommandResult {
      stdout: """
        HEAT SHEET
        4 lanes, 3 heats circle seeded, minimum heat size 1, draw 2027

        50 Free
        =======
        Heat  Lane  Name          Team       Time
           1     1  Cy Diaz       Otters       NT
           1     2  Bo Chen       St Mary’s    NT
           1     3  Ann Lee–Park  Eels         NT
           1     4  Kim O’Neil    Eels         NT

        """,
    }
  })
}

test "a time under 8.00 seconds is refused as too fast" with scenarios {
  with_tool(() => {
    too_fast = "is too fast, at under 8.00 seconds; write minutes as in 1:02.00, or NT for no time"
    expect_bad_entries(
      [
        "event,name,team,time",
        "100 Free,Ann,Eels,58.50",
        "100 Free,Bo,Eels,1.02",
        "25 Free,Cy,Eels,0:07.99",
      ],
      ["line 3: \"1.02\" {too_fast}", "line 4: \"0:07.99\" {too_fast}"],
    )
  })
}

test "a ditto mark that a spreadsheet saved isn't an event" with scenarios {
  with_tool(() => {
    expect_bad_entries(
      ["event,name,team,time", "100 Free,Ann,Eels,58.50", `"""",Bo,Eels,59.02`],
      ["line 3: the event is only quote marks; write the cell out in full"],
    )
  })
}

test "a pasted time is read, as are 8.00, a nickname and ditto marks in notes" with scenarios {
  with_tool(() => {
    rows = [
      "event,name,team,time,notes",
      `25 Free,Ann,Eels,8.00,"Deaf, needs a strobe"`,
      "25 Free,\"Robert \"\"Bo\"\" Chen\",Eels,28.50\u{200b},\"\"\"\"",
    ]
    expect run_command("- --lanes 4 --draw 1 --min-heat 1", input: rows.join("\n"))
      == CommandResult {
        stdout: """
          HEAT SHEET
          4 lanes, 3 heats circle seeded, minimum heat size 1, draw 1

          25 Free
          =======
          Heat  Lane  Name              Team   Time
             1     2  Ann               Eels   8.00
             1     3  Robert "Bo" Chen  Eels  28.50

          """,
      }
  })
}

test "wrong options and a missing file are refused" with scenarios {
  with_tool(() => {
    expect_refusal("x --lanes 8 --draw 1", "\"x\": no such file or folder")
    expect_refusal("entries.csv --lanes 8", "--draw is needed (see --help)")
    expect_refusal("entries.csv --draw 1", "--lanes is needed (see --help)")
    expect_refusal("entries.csv --draw 1 --lanes 0", "--lanes: must be at least 1 (see --help)")

    valid = "entries.csv --lanes 8 --draw 1"
    expect_refusal("{valid} --circle -1", "--circle: can't be negative (see --help)")
    expect_refusal("{valid} --min-heat 0", "--min-heat: must be at least 1 (see --help)")
    expect_refusal(
      "{valid} --min-heat 9",
      "the minimum heat size is impossible: set --min-heat to --lanes or less (see --help)",
    )
  })
}

test "a reader that goes away ends the tool with 141" with scenarios {
  with_tool(() => {
    process = start_command("entries.csv --lanes 8 --draw 1")
    process.close_output()
    expect process.wait_for_exit(1m) == 141
  })
}

test "each listed event is seeded by its own settings, in the file's order" with scenarios {
  with_tool(() => {
    entries = """
      event,name,team,time
      Girls 50 Free,Ada,Otters,28.00
      Girls 50 Free,Bea,Marlins,28.50
      Girls 50 Free,Cora,Otters,29.00
      Girls 50 Free,Dina,Marlins,29.50
      Girls 50 Free,Elsa,Otters,30.00
      Girls 50 Free,Fay,Marlins,30.50
      Girls 50 Free,Gita,Otters,31.00
      Girls 50 Back,Ada,Otters,32.00
      Girls 50 Back,Bea,Marlins,32.50
      Girls 50 Back,Cora,Otters,33.00
      Girls 50 Back,Dina,Marlins,33.50
      Girls 50 Back,Elsa,Otters,34.00
      Girls 50 Back,Fay,Marlins,34.50
      Girls 50 Back,Gita,Otters,35.00
      Girls 25 Fly,Ada,Otters,15.00
      Girls 25 Fly,Bea,Marlins,16.00
      Girls 25 Fly,Cora,Otters,17.00
      """
    events = """
      event,lanes,circle,min-heat,notes
      Girls 50 Free,,,,prelims
      Girls 50 Back,,1,,timed final
      Girls 25 Fly,2,0,1,
      """
    expect run_meet(entries, events) == CommandResult {
      stdout: """
        HEAT SHEET
        4 lanes, 3 heats circle seeded, minimum heat size 3, draw 1

        Girls 50 Free
        =============
        4 lanes, 3 heats circle seeded, minimum heat size 3
        Heat  Lane  Name  Team      Time
           1     1  Fay   Marlins  30.50
           1     2  Bea   Marlins  28.50
           1     3  Dina  Marlins  29.50

           2     1  Elsa  Otters   30.00
           2     2  Ada   Otters   28.00
           2     3  Cora  Otters   29.00
           2     4  Gita  Otters   31.00

        Girls 50 Back
        =============
        4 lanes, 1 heat circle seeded, minimum heat size 3
        Heat  Lane  Name  Team      Time
           1     1  Gita  Otters   35.00
           1     2  Elsa  Otters   34.00
           1     3  Fay   Marlins  34.50

           2     1  Cora  Otters   33.00
           2     2  Ada   Otters   32.00
           2     3  Bea   Marlins  32.50
           2     4  Dina  Marlins  33.50

        Girls 25 Fly
        ============
        2 lanes, 0 heats circle seeded, minimum heat size 1
        Heat  Lane  Name  Team      Time
           1     1  Cora  Otters   17.00

           2     1  Ada   Otters   15.00
           2     2  Bea   Marlins  16.00

        """,
    }
  })
}

test "an event that nobody entered is printed, and doesn't miss the minimum" with scenarios {
  with_tool(() => {
    expect run_meet("event,name,time\nB,Ann,NT\n", "event,min-heat\nA,\nB,1\n") == CommandResult {
      stdout: """
        HEAT SHEET
        4 lanes, 3 heats circle seeded, minimum heat size 3, draw 1

        A
        =
        4 lanes, 3 heats circle seeded, minimum heat size 3
        No entries.

        B
        =
        4 lanes, 3 heats circle seeded, minimum heat size 1
        Heat  Lane  Name  Team  Time
           1     2  Ann           NT

        """,
    }
  })
}

test "a warning gives the event's own minimum and spelling" with scenarios {
  with_tool(() => {
    ran = run_meet("event,name,time\n50 FREE,Ann,NT\n", "event,min-heat\n50 free,2\n")
    expect ran.exit_code == 3
    expect ran.stderr
      == "heats: 50 free: a minimum heat size of 2 is impossible with 1 entrant in 1 heat\n"
  })
}

const three_entries = """
  event,name,team,time
  50 Free,Ada,Otters,29.00
  50 Free,Bea,Marlins,30.00
  50 Free,Cora,Otters,31.00
  """

test "an entry for an unlisted event is a bad entry" with scenarios {
  with_tool(() => {
    expect run_meet("{three_entries}\n50 Fere,Dina,Marlins,32.00\n", "event\n50 Free\n")
      == refused(["line 5: \"50 Fere\" isn't in the events file"])
  })
}

test "a bad events file is reported, and the entries aren't checked" with scenarios {
  with_tool(() => {
    entries = each(three_entries, "event,name,time\n50 Free,Ann,soon\n")
    too_large = "a minimum heat size of 3 is impossible in 2 lanes; set min-heat to 2 or less"
    expect run_meet(entries, "event,lanes\n50 Free,\n25 Free,2\n")
      == refused(["events line 3: {too_large}"])

    use = "use event, lanes, circle, min-heat, order, limit, notes"
    expect run_meet(entries, "event,circel\n50 Free,1\n")
      == refused(["events line 1: a column can't be \"circel\"; {use}"])
  })
}

test "either file may be standard input, but not both" with scenarios {
  with_tool(() => {
    (events, settings) = ("event\n50 Free\n", "--lanes 4 --draw 1")
    from_files = run_meet(three_entries, events)
    expect from_files.exit_code == 0
    expect run_command("entries.csv --events - {settings}", input: events) == from_files
    expect run_command("- --events events.csv {settings}", input: three_entries) == from_files
    expect_refusal(
      "- --events - {settings}",
      "the entries and --events can't both be standard input (see --help)",
    )
  })
}

test "an unreadable file or a wrong option is refused before either file is checked"
    with scenarios {
  with_tool(() => {
    write_file("bad.csv", "")
    missing = "\"x\": no such file or folder"
    expect_refusal("bad.csv --events x --lanes 4 --draw 1", missing)
    expect_refusal("x --events bad.csv --lanes 4 --draw 1", missing)
    expect_refusal(
      "bad.csv --events bad.csv --lanes 2 --draw 1",
      "the minimum heat size is impossible: set --min-heat to --lanes or less (see --help)",
    )
  })
}

test "an event that's swum fastest first says so, and has the fastest in heat 1" with scenarios {
  with_tool(() => {
    events = "event,lanes,min-heat,order\n50 Free,2,1,fastest first\n"
    expect run_meet(three_entries, events) == CommandResult {
      stdout: """
        HEAT SHEET
        4 lanes, 3 heats circle seeded, minimum heat size 3, draw 1

        50 Free
        =======
        2 lanes, 3 heats circle seeded, minimum heat size 1, fastest first
        Heat  Lane  Name  Team      Time
           1     1  Ada   Otters   29.00
           1     2  Cora  Otters   31.00

           2     1  Bea   Marlins  30.00

        """,
    }
  })
}

test "a limit leaves the slowest as alternates, after heats that are swum in reverse"
    with scenarios {
  with_tool(() => {
    entries = """
      event,name,team,time
      800 Free,Ada,Otters,9:30.00
      800 Free,Bea,Marlins,9:33.00
      800 Free,Cora,Otters,9:36.00
      800 Free,Dina,Marlins,9:39.00
      800 Free,Elsa,Otters,9:42.00
      800 Free,Fay,Marlins,9:45.00
      800 Free,Gita,Otters,9:48.00
      800 Free,Hana,Marlins,9:51.00
      800 Free,Ines,Otters,9:54.00
      800 Free,Jo,Marlins,NT
      """
    events = """
      event,circle,order,limit
      800 Free,1,Fastest First,9
      """
    expect run_meet(entries, events) == CommandResult {
      stdout: """
        HEAT SHEET
        4 lanes, 3 heats circle seeded, minimum heat size 3, draw 1

        800 Free
        ========
        4 lanes, 1 heat circle seeded, minimum heat size 3, fastest first, limit 9
         Heat  Lane  Name  Team        Time
            1     1  Cora  Otters   9:36.00
            1     2  Ada   Otters   9:30.00
            1     3  Bea   Marlins  9:33.00

            2     1  Fay   Marlins  9:45.00
            2     2  Dina  Marlins  9:39.00
            2     3  Elsa  Otters   9:42.00

            3     1  Ines  Otters   9:54.00
            3     2  Gita  Otters   9:48.00
            3     3  Hana  Marlins  9:51.00

        Alt 1        Jo    Marlins       NT

        """,
    }
  })
}

test "a tie at the limit is drawn and noted, and the exit code is still 0" with scenarios {
  with_tool(() => {
    entries = """
      event,name,team,time
      400 IM,Ada,Otters,5:00.00
      400 IM,Bea,Marlins,5:01.00
      400 IM,Cora,Otters,5:02.00
      400 IM,Dina,Marlins,5:03.00
      400 IM,Elsa,Otters,5:03.00
      400 IM,Fay,Marlins,5:03.00
      400 IM,Gita,Otters,NT
      """
    events = """
      event,limit
      400 IM,4
      """
    expect run_meet(entries, events, draw: 2027) == CommandResult {
      stdout: """
        HEAT SHEET
        4 lanes, 3 heats circle seeded, minimum heat size 3, draw 2027

        400 IM
        ======
        4 lanes, 3 heats circle seeded, minimum heat size 3, limit 4
        Note: the draw decided who made the limit.
         Heat  Lane  Name  Team        Time
            1     1  Cora  Otters   5:02.00
            1     2  Ada   Otters   5:00.00
            1     3  Bea   Marlins  5:01.00
            1     4  Elsa  Otters   5:03.00

        Alt 1        Dina  Marlins  5:03.00
        Alt 2        Fay   Marlins  5:03.00
        Alt 3        Gita  Otters        NT

        """,
    }
  })
}

test "the minimum counts only the swimmers who have lanes" with scenarios {
  with_tool(() => {
    entries = """
      event,name,team,time
      women’s  200 fly,Ada,Otters,2:30.00
      women’s  200 fly,Bea,Marlins,2:31.00
      women’s  200 fly,Cora,Otters,2:32.00
      women’s  200 fly,Dina,Marlins,2:33.00
      women’s  200 fly,Elsa,Otters,2:34.00
      women’s  200 fly,Fay,Marlins,2:35.00
      50 Free,Ada,Otters,29.00
      50 Free,Bea,Marlins,30.00
      50 Free,Cora,Otters,NT
      """
    write_file("entries.csv", entries)
    events = "Limit;Event\n5;Women's 200 Fly\n;Men's 200 Fly\n3;50 Free\n"
    shortfall = "a minimum heat size of 3 is impossible with 5 entrants in 2 heats"
    expect run_command("entries.csv --events - --lanes 4 --draw 1", input: events)
      == CommandResult {
        exit_code: 3,
        stdout: """
          HEAT SHEET
          4 lanes, 3 heats circle seeded, minimum heat size 3, draw 1

          Women's 200 Fly
          ===============
          4 lanes, 3 heats circle seeded, minimum heat size 3, limit 5
          Note: {shortfall}.
           Heat  Lane  Name  Team        Time
              1     2  Bea   Marlins  2:31.00
              1     3  Dina  Marlins  2:33.00

              2     1  Elsa  Otters   2:34.00
              2     2  Ada   Otters   2:30.00
              2     3  Cora  Otters   2:32.00

          Alt 1        Fay   Marlins  2:35.00

          Men's 200 Fly
          =============
          4 lanes, 3 heats circle seeded, minimum heat size 3
          No entries.

          50 Free
          =======
          4 lanes, 3 heats circle seeded, minimum heat size 3, limit 3
          Heat  Lane  Name  Team      Time
             1     1  Cora  Otters      NT
             1     2  Ada   Otters   29.00
             1     3  Bea   Marlins  30.00

          """,
        stderr: "heats: Women's 200 Fly: {shortfall}\n",
      }
  })
}

test "the note on the minimum comes before the note on the limit" with scenarios {
  with_tool(() => {
    ran = run_meet("event,name,time\nA,Ann,NT\nA,Bo,NT\n", "event,limit\nA,1\n")
    expect ran.exit_code == 3
    expect ran.stdout.lines()[5..8] == [
      "4 lanes, 3 heats circle seeded, minimum heat size 3, limit 1",
      "Note: a minimum heat size of 3 is impossible with 1 entrant in 1 heat.",
      "Note: the draw decided who made the limit.",
    ]
  })
}

test "all of an events file's problems are listed" with scenarios {
  with_tool(() => {
    entries = three_entries.replace("50 Free", "11-12 Free")
    expect run_meet(entries, "event,limit\n11-12 Free,0\n50 Back,\n50 BACK,\n") == refused([
      "events line 2: limit can't be \"0\"; write a whole number from 1 up",
      "events line 4: 50 BACK is already listed, on line 3",
    ])
  })
}

const resent_entries = """
  event,name,team,time
  1 Girls 100 Free,Ada Okafor,Otters,1:00.10
  1 Girls 100 Free,Bea Lind,Otters,1:01.00
  1 Girls 100 Free,Cora Diaz,Marlins,1:00.00
  1 Girls 100 Free,Dina Haddad,Marlins,1:03.00
  1 Girls 100 Free,Ada Okafor,Otters,59.90
  1 Girls 100 Free,Bea Lind,Otters,1:04.00
  """

test "--keep-fastest keeps the fastest line, and reports the others" with scenarios {
  with_tool(() => {
    ran = run_command("- --lanes 6 --draw 1 --keep-fastest", input: resent_entries)
    expect ran == CommandResult {
      stdout: """
        HEAT SHEET
        6 lanes, 3 heats circle seeded, minimum heat size 3, draw 1

        1 Girls 100 Free
        ================
        Heat  Lane  Name         Team        Time
           1     2  Bea Lind     Otters   1:01.00
           1     3  Ada Okafor   Otters     59.90
           1     4  Cora Diaz    Marlins  1:00.00
           1     5  Dina Haddad  Marlins  1:03.00

        """,
      stderr: """
        heats: line 2: left out Ada Okafor, since line 6 is kept
        heats: line 7: left out Bea Lind, since line 3 is kept

        """,
    }
  })
}

test "without --keep-fastest, a faster repeat is refused like a slower one" with scenarios {
  with_tool(() => {
    expect run_command("- --lanes 6 --draw 1", input: resent_entries) == refused([
      "line 6: Ada Okafor is already entered in 1 Girls 100 Free, on line 2",
      "line 7: Bea Lind is already entered in 1 Girls 100 Free, on line 3",
    ])
  })
}

test "the sheet has the kept line's spelling, and each report its own line's" with scenarios {
  with_tool(() => {
    input = """
      event,name,team,time
      1 GIRLS 100 FREE,EVA O'NEIL,OTTERS,NT
      1 Girls 100 Free,Eva O’Neil,Otters,1:02.00
      1 Girls 100 Free,Fay Chen,Marlins,1:05.00
      1 Girls 100 Free,eva o'neil,otters,1:09.00
      1 Girls 100 Free,Gita Rao,Marlins,NT
      """
    ran = run_command("- --lanes 4 --draw 2 --keep-fastest", input: input)
    expect ran == CommandResult {
      stdout: """
        HEAT SHEET
        4 lanes, 3 heats circle seeded, minimum heat size 3, draw 2

        1 Girls 100 Free
        ================
        Heat  Lane  Name        Team        Time
           1     1  Gita Rao    Marlins       NT
           1     2  Eva O’Neil  Otters   1:02.00
           1     3  Fay Chen    Marlins  1:05.00

        """,
      stderr: """
        heats: line 2: left out EVA O'NEIL, since line 3 is kept
        heats: line 5: left out eva o'neil, since line 3 is kept

        """,
    }
  })
}

test "one of two equal lines is kept, and so is another team's namesake" with scenarios {
  with_tool(() => {
    input = """
      event,name,team,time
      2 Girls 50 Back,Ada Okafor,Otters,35.50
      2 Girls 50 Back,Ada Okafor,Otters,35.50
      2 Girls 50 Back,Ada Okafor,Marlins,36.00
      2 Girls 50 Back,Cora Diaz,Marlins,NT
      2 Girls 50 Back,Cora Diaz,Marlins,NT
      1 Girls 100 Free,Ada Okafor,Otters,59.90
      1 Girls 100 Free,Bea Lind,Otters,1:01.00
      1 Girls 100 Free,Cora Diaz,Marlins,1:00.00
      """
    ran = run_command("- --lanes 4 --draw 3 --keep-fastest", input: input)
    expect ran == CommandResult {
      stdout: """
        HEAT SHEET
        4 lanes, 3 heats circle seeded, minimum heat size 3, draw 3

        1 Girls 100 Free
        ================
        Heat  Lane  Name        Team        Time
           1     1  Bea Lind    Otters   1:01.00
           1     2  Ada Okafor  Otters     59.90
           1     3  Cora Diaz   Marlins  1:00.00

        2 Girls 50 Back
        ===============
        Heat  Lane  Name        Team      Time
           1     1  Cora Diaz   Marlins     NT
           1     2  Ada Okafor  Otters   35.50
           1     3  Ada Okafor  Marlins  36.00

        """,
      stderr: """
        heats: line 3: left out Ada Okafor, since line 2 is kept
        heats: line 6: left out Cora Diaz, since line 5 is kept

        """,
    }
  })
}

test "a repeated swimmer counts once toward the minimum, whose warning is last" with scenarios {
  with_tool(() => {
    input = """
      event,name,team,time
      2 Girls 50 Back,Ada Okafor,Otters,35.50
      2 Girls 50 Back,Bea Lind,Otters,37.00
      2 Girls 50 Back,Bea Lind,Otters,34.80
      """
    ran = run_command("- --lanes 4 --draw 4 --keep-fastest", input: input)
    expect ran == CommandResult {
      exit_code: 3,
      stdout: """
        HEAT SHEET
        4 lanes, 3 heats circle seeded, minimum heat size 3, draw 4

        2 Girls 50 Back
        ===============
        Note: a minimum heat size of 3 is impossible with 2 entrants in 1 heat.
        Heat  Lane  Name        Team     Time
           1     2  Bea Lind    Otters  34.80
           1     3  Ada Okafor  Otters  35.50

        """,
      stderr: """
        heats: line 3: left out Bea Lind, since line 4 is kept
        heats: 2 Girls 50 Back: a minimum heat size of 3 is impossible with 2 entrants in 1 heat

        """,
    }
  })
}

test "a repeated swimmer counts once toward a limit, at their fastest" with scenarios {
  with_tool(() => {
    input = """
      event,name,team,time
      2 Girls 50 Back,Ada Okafor,Otters,33.00
      2 Girls 50 Back,Ada Okafor,Otters,33.40
      2 Girls 50 Back,Bea Lind,Otters,34.00
      2 Girls 50 Back,Cora Diaz,Marlins,35.00
      2 Girls 50 Back,Dina Haddad,Marlins,38.00
      2 Girls 50 Back,Elsa Novak,Otters,36.00
      2 Girls 50 Back,Dina Haddad,Marlins,34.50
      """
    write_file("events.csv", "event,limit\n2 Girls 50 Back,3\n")
    ran = run_command("- --lanes 4 --draw 5 --keep-fastest --events events.csv", input: input)
    expect ran == CommandResult {
      stdout: """
        HEAT SHEET
        4 lanes, 3 heats circle seeded, minimum heat size 3, draw 5

        2 Girls 50 Back
        ===============
        4 lanes, 3 heats circle seeded, minimum heat size 3, limit 3
         Heat  Lane  Name         Team      Time
            1     1  Dina Haddad  Marlins  34.50
            1     2  Ada Okafor   Otters   33.00
            1     3  Bea Lind     Otters   34.00

        Alt 1        Cora Diaz    Marlins  35.00
        Alt 2        Elsa Novak   Otters   36.00

        """,
      stderr: """
        heats: line 3: left out Ada Okafor, since line 2 is kept
        heats: line 6: left out Dina Haddad, since line 8 is kept

        """,
    }
  })
}

test "a bad line is refused though it's a repeat, and then no repeat is reported" with scenarios {
  with_tool(() => {
    lines = resent_entries.replace("59.90", "1:2.45").lines().map(line => "{line}\n")

    // Line 7 is a repeat with nothing wrong.
    input = lines[..each(6, 7)].join("")
    expect run_command("- --lanes 6 --draw 1 --keep-fastest", input: input)
      == refused(["line 6: \"1:2.45\" isn't a time; write 28.50, 1:02.45 or NT"])
  })
}

test "--min-heat above --lanes is wrong even if every event has more lanes" with scenarios {
  with_tool(() => {
    write_file("entries.csv", resent_entries.lines()[..5].join("\n"))
    write_file("events.csv", "event,lanes\n1 Girls 100 Free,6\n")
    expect_refusal(
      "entries.csv --lanes 2 --draw 1 --keep-fastest --events events.csv",
      "the minimum heat size is impossible: set --min-heat to --lanes or less (see --help)",
    )
  })
}

test "--keep-fastest refuses namesakes whom an ignored column tells apart" with scenarios {
  with_tool(() => {
    (title, column) =
      each(("club", "column 3 (club)"), (" Surname ", "column 3 (Surname)"), ("", "column 3"))
    rows = ["event,name,{title},time", "50 Free,Ann Lee,Eels,30.00", "50 Free,Ann Lee,Otters,29.00"]
    repeat = "line 3: Ann Lee is already entered in 50 Free, on line 2"
    expect run_rows(rows, "--keep-fastest") == refused(["{repeat}, but {column} differs"])
    expect run_rows(rows) == refused([repeat])
  })
}

test "a blank differs from the swimmer's first line, which needn't be the fastest" with scenarios {
  with_tool(() => {
    rows = [
      "event,name,team,time,course",
      "100 Free,Ann,Eels,1:02.00,LCM",
      "100 Free,Ann,Eels,1:01.50,LCM",
      "100 Free,Bo,Eels,58.00,SCY",
      "100 Free,Ann,Eels,1:05.00,",
    ]
    expect run_rows(rows, "--keep-fastest") == refused([
      "line 5: Ann is already entered in 100 Free, on line 2, but column 5 (course) differs",
    ])
  })
}

test "a swimmer's lines may differ in notes, in spelling and between events" with scenarios {
  with_tool(() => {
    rows = [
      "event,name,team,time,course,Notes",
      "100 Free,Ann,Eels,1:02.00,LCM,first list",
      "100 Free,Bo,Eels,1:03.00,SCY,",
      "100 Free,Ann,Eels,1:01.50, lcm,resent",
      "200 Free,Ann,Eels,2:10.00,SCY,",
    ]
    expect run_rows(rows, "--keep-fastest") == CommandResult {
      stdout: """
        HEAT SHEET
        4 lanes, 3 heats circle seeded, minimum heat size 1, draw 1

        100 Free
        ========
        Heat  Lane  Name  Team     Time
           1     2  Ann   Eels  1:01.50
           1     3  Bo    Eels  1:03.00

        200 Free
        ========
        Heat  Lane  Name  Team     Time
           1     2  Ann   Eels  2:10.00

        """,
      stderr: "heats: line 2: left out Ann, since line 4 is kept\n",
    }
  })
}

test "a swimmer who may have both of a limit's lanes keeps them, with a warning" with scenarios {
  with_tool(() => {
    write_file("events.csv", "event,limit\n50 Free,2\n")
    rows = [
      "event,name,team,time",
      "50 Free,Zoë Lee,Eels,30.00",
      "50 Free,Bo,Eels,31.00",
      "50 Free,Zoe Lee,Eels,29.00",
    ]
    expect run_rows(rows, "--keep-fastest --events events.csv") == CommandResult {
      stdout: """
        HEAT SHEET
        4 lanes, 3 heats circle seeded, minimum heat size 1, draw 1

        50 Free
        =======
        4 lanes, 3 heats circle seeded, minimum heat size 1, limit 2
         Heat  Lane  Name     Team   Time
            1     2  Zoe Lee  Eels  29.00
            1     3  Zoë Lee  Eels  30.00

        Alt 1        Bo       Eels  31.00

        """,
      stderr: "heats: line 4: Zoe Lee may be the swimmer on line 2\n",
    }
  })
}

test "a blank team looks like any other, and a warning names the earliest line" with scenarios {
  with_tool(() => {
    rows = [
      "event,name,team,time",
      "50 Free,Ann,Eels,30.00",
      "50 Free,Ann,Otters,30.50",
      "50 Back,Ann,,35.00",
      "50 Free,Ann,,29.00",
      "50 Free,Ánn,Otters,32.00",
    ]
    expect run_rows(rows) == CommandResult {
      stdout: """
        HEAT SHEET
        4 lanes, 3 heats circle seeded, minimum heat size 1, draw 1

        50 Back
        =======
        Heat  Lane  Name  Team   Time
           1     2  Ann         35.00

        50 Free
        =======
        Heat  Lane  Name  Team     Time
           1     1  Ann   Otters  30.50
           1     2  Ann           29.00
           1     3  Ann   Eels    30.00
           1     4  Ánn   Otters  32.00

        """,
      stderr: """
        heats: line 5: Ann may be the swimmer on line 2
        heats: line 6: Ánn may be the swimmer on line 3

        """,
    }
  })
}

test "look-alikes come between the left-out lines, which don't count, and the minimum"
    with scenarios {
  with_tool(() => {
    input =
      "event,name,team,time\n50 Free,Ann,Eels,31.00\n50 Free,Ann,,29.00\n50 Free,Ann,Eels,30.00\n"
    expect run_command("- --lanes 4 --draw 1 --keep-fastest", input: input) == CommandResult {
      exit_code: 3,
      stdout: """
        HEAT SHEET
        4 lanes, 3 heats circle seeded, minimum heat size 3, draw 1

        50 Free
        =======
        Note: a minimum heat size of 3 is impossible with 2 entrants in 1 heat.
        Heat  Lane  Name  Team   Time
           1     2  Ann         29.00
           1     3  Ann   Eels  30.00

        """,
      stderr: """
        heats: line 2: left out Ann, since line 4 is kept
        heats: line 4: Ann may be the swimmer on line 3
        heats: 50 Free: a minimum heat size of 3 is impossible with 2 entrants in 1 heat

        """,
    }
  })
}

test "there's no warning of a look-alike if the file is refused" with scenarios {
  with_tool(() => {
    expect_bad_entries(
      ["event,name,time", "50 Free,Zoë,NT", "50 Free,Zoe,NT", "50 Free,,NT"],
      ["line 4: the name is blank"],
    )
  })
}

test "accents, backticks and primes that are typed as apostrophes make one event and one draw"
    with scenarios {
  with_tool(() => {
    input = """
      event,name,team,time
      Women's Free,Kim O`Neil,Eels,NT
      Women´s Free,Bo Chen,Hawaiʻi,NT
      Women`s Free,Cy D´Arcy,Otters,NT
      Women′s Free,Di Park,Otters,NT
      """
    expect run_command("- --lanes 4 --draw 2027", input: input) == CommandResult {
      stdout: """
        HEAT SHEET
        4 lanes, 3 heats circle seeded, minimum heat size 3, draw 2027

        Women's Free
        ============
        Heat  Lane  Name        Team     Time
           1     1  Cy D´Arcy   Otters     NT
           1     2  Kim O`Neil  Eels       NT
           1     3  Di Park     Otters     NT
           1     4  Bo Chen     Hawaiʻi    NT

        """,
    }
  })
}

test "a backtick for an apostrophe doesn't get a swimmer a second lane" with scenarios {
  with_tool(() => {
    expect_bad_entries(
      ["event,name,team,time", "50 Free,Kim O'Neil,Eels,28.50", "50 Free,Kim O`Neil,Eels,28.40"],
      ["line 3: Kim O`Neil is already entered in 50 Free, on line 2"],
    )
  })
}

// Loses the write at one position, as a disk does that's full for a moment.
shared type LossyStderr { lost_write: Int, writes: Int = 0, written: List<u8> = [] }

LossyStderr is Stderr {
  fn write(edit self, bytes: [u8]) -> Stderr.write {
    @writes += 1
    if @writes == @lost_write { return :failed(:full) }
    @written.extend(bytes)
    :done
  }
}

const troubled_entries = """
  event,name,time
  50 Free,Ann,30.00
  50 Free,Ann,29.00
  50 Free,Ánn,31.00
  50 Free,Ann,NT
  """

test "whichever message is lost, a sheet is printed just when every left-out line was reported" {
  arguments: List<Text> = ["-", "--lanes", "4", "--draw", "1", "--keep-fastest"]
  reports = """
    heats: line 2: left out Ann, since line 3 is kept
    heats: line 5: left out Ann, since line 3 is kept

    """

  // After the two reports come a look-alike and the minimum.
  lost_write = each(1..=5)
  with Env = FakeEnv { arguments, trusts_arguments: true },
      Stdin = FakeStdin.new(troubled_entries),
      Stdout, Console = FakeStdout.new(),
      Stderr = LossyStderr { lost_write } {
    exit_code = main()
    expect Stderr.written.starts_with(reports) == (lost_write > 2)
    expect (exit_code, Stdout.out.is_empty()) == if lost_write > 2 { (3, false) } else { (4, true) }
  }
}

test "the help says what each option takes" with scenarios {
  with_tool(() => {
    expect run_command(each("--help", "-h")) == CommandResult {
      stdout: """
        usage: heats [options] FILE
        Prints a swim meet's heat sheet. FILE is CSV, with the columns event, name, time and, if you
        like, team. Write a time as 28.50, 1:02.45 or NT.
          --lanes N       how many lanes the pool has (required)
          --draw N        a whole number, from which ties are drawn (required)
          --events FILE   CSV with each event's own settings (- for standard input)
          --circle N      how many of each event's last heats are circle seeded (3 by default)
          --min-heat N    the fewest swimmers that a heat should have (3 by default)
          --keep-fastest  keep a swimmer's fastest entry in an event, and report the others
          -h, --help

        """,
    }
  })
}

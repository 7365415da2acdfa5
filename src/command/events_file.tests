// The events file: what each setting does, and what's refused.
import server/scenarios { CommandResult, run_command, write_file }
import ../main { expect_refusal, refused, run_meet, with_tool }

const three_entries = """
  event,name,team,time
  50 Free,Ada,Otters,29.00
  50 Free,Bea,Marlins,30.00
  50 Free,Cora,Otters,31.00
  """

test "each listed event is seeded by its own settings, in the file's order" with scenarios {
  with_tool(() => {
    entries = """
      event,name,team,time
      Girls 50 Free,Ada,Otters,28.00
      Girls 50 Free,Bea,Marlins,28.50
      Girls 50 Free,Cora,Otters,29.00
      Girls 50 Free,Dina,Marlins,29.50
      Girls 50 Free,Elsa,Otters,30.00
      Girls 50 Free,Fay,Marlins,30.50
      Girls 50 Free,Gita,Otters,31.00
      Girls 50 Back,Ada,Otters,32.00
      Girls 50 Back,Bea,Marlins,32.50
      Girls 50 Back,Cora,Otters,33.00
      Girls 50 Back,Dina,Marlins,33.50
      Girls 50 Back,Elsa,Otters,34.00
      Girls 50 Back,Fay,Marlins,34.50
      Girls 50 Back,Gita,Otters,35.00
      Girls 25 Fly,Ada,Otters,15.00
      Girls 25 Fly,Bea,Marlins,16.00
      Girls 25 Fly,Cora,Otters,17.00
      """
    events = """
      event,lanes,circle,min-heat,notes
      Girls 50 Free,,,,prelims
      Girls 50 Back,,1,,timed final
      Girls 25 Fly,2,0,1,
      """
    expect run_meet(entries, events) == CommandResult {
      stdout: """
        HEAT SHEET
        4 lanes, 3 heats circle seeded, minimum heat size 3, draw 1

        Girls 50 Free
        =============
        4 lanes, 3 heats circle seeded, minimum heat size 3
        Heat  Lane  Name  Team      Time
           1     1  Fay   Marlins  30.50
           1     2  Bea   Marlins  28.50
           1     3  Dina  Marlins  29.50

           2     1  Elsa  Otters   30.00
           2     2  Ada   Otters   28.00
           2     3  Cora  Otters   29.00
           2     4  Gita  Otters   31.00

        Girls 50 Back
        =============
        4 lanes, 1 heat circle seeded, minimum heat size 3
        Heat  Lane  Name  Team      Time
           1     1  Gita  Otters   35.00
           1     2  Elsa  Otters   34.00
           1     3  Fay   Marlins  34.50

           2     1  Cora  Otters   33.00
           2     2  Ada   Otters   32.00
           2     3  Bea   Marlins  32.50
           2     4  Dina  Marlins  33.50

        Girls 25 Fly
        ============
        2 lanes, 0 heats circle seeded, minimum heat size 1
        Heat  Lane  Name  Team      Time
           1     1  Cora  Otters   17.00

           2     1  Ada   Otters   15.00
           2     2  Bea   Marlins  16.00

        """,
    }
  })
}

test "an event that nobody entered is printed, and doesn't miss the minimum" with scenarios {
  with_tool(() => {
    expect run_meet("event,name,time\nB,Ann,NT\n", "event,min-heat\nA,\nB,1\n") == CommandResult {
      stdout: """
        HEAT SHEET
        4 lanes, 3 heats circle seeded, minimum heat size 3, draw 1

        A
        =
        4 lanes, 3 heats circle seeded, minimum heat size 3
        No entries.

        B
        =
        4 lanes, 3 heats circle seeded, minimum heat size 1
        Heat  Lane  Name  Team  Time
           1     2  Ann           NT

        """,
    }
  })
}

test "a warning gives the event's own minimum and spelling" with scenarios {
  with_tool(() => {
    ran = run_meet("event,name,time\n50 FREE,Ann,NT\n", "event,min-heat\n50 free,2\n")
    expect ran.exit_code == 3
    expect ran.stderr
      == "heats: 50 free: a minimum heat size of 2 is impossible with 1 entrant in 1 heat\n"
  })
}

test "an event that's swum fastest first says so, and has the fastest in heat 1" with scenarios {
  with_tool(() => {
    events = "event,lanes,min-heat,order\n50 Free,2,1,fastest first\n"
    expect run_meet(three_entries, events) == CommandResult {
      stdout: """
        HEAT SHEET
        4 lanes, 3 heats circle seeded, minimum heat size 3, draw 1

        50 Free
        =======
        2 lanes, 3 heats circle seeded, minimum heat size 1, fastest first
        Heat  Lane  Name  Team      Time
           1     1  Ada   Otters   29.00
           1     2  Cora  Otters   31.00

           2     1  Bea   Marlins  30.00

        """,
    }
  })
}

test "a limit leaves the slowest as alternates, after heats that are swum in reverse"
    with scenarios {
  with_tool(() => {
    entries = """
      event,name,team,time
      800 Free,Ada,Otters,9:30.00
      800 Free,Bea,Marlins,9:33.00
      800 Free,Cora,Otters,9:36.00
      800 Free,Dina,Marlins,9:39.00
      800 Free,Elsa,Otters,9:42.00
      800 Free,Fay,Marlins,9:45.00
      800 Free,Gita,Otters,9:48.00
      800 Free,Hana,Marlins,9:51.00
      800 Free,Ines,Otters,9:54.00
      800 Free,Jo,Marlins,NT
      """
    events = """
      event,circle,order,limit
      800 Free,1,Fastest First,9
      """
    expect run_meet(entries, events) == CommandResult {
      stdout: """
        HEAT SHEET
        4 lanes, 3 heats circle seeded, minimum heat size 3, draw 1

        800 Free
        ========
        4 lanes, 1 heat circle seeded, minimum heat size 3, fastest first, limit 9
         Heat  Lane  Name  Team        Time
            1     1  Cora  Otters   9:36.00
            1     2  Ada   Otters   9:30.00
            1     3  Bea   Marlins  9:33.00

            2     1  Fay   Marlins  9:45.00
            2     2  Dina  Marlins  9:39.00
            2     3  Elsa  Otters   9:42.00

            3     1  Ines  Otters   9:54.00
            3     2  Gita  Otters   9:48.00
            3     3  Hana  Marlins  9:51.00

        Alt 1        Jo    Marlins       NT

        """,
    }
  })
}

test "a tie at the limit is drawn and noted, and the exit code is still 0" with scenarios {
  with_tool(() => {
    entries = """
      event,name,team,time
      400 IM,Ada,Otters,5:00.00
      400 IM,Bea,Marlins,5:01.00
      400 IM,Cora,Otters,5:02.00
      400 IM,Dina,Marlins,5:03.00
      400 IM,Elsa,Otters,5:03.00
      400 IM,Fay,Marlins,5:03.00
      400 IM,Gita,Otters,NT
      """
    events = """
      event,limit
      400 IM,4
      """
    expect run_meet(entries, events, draw: 2027) == CommandResult {
      stdout: """
        HEAT SHEET
        4 lanes, 3 heats circle seeded, minimum heat size 3, draw 2027

        400 IM
        ======
        4 lanes, 3 heats circle seeded, minimum heat size 3, limit 4
        Note: the draw decided who made the limit.
         Heat  Lane  Name  Team        Time
            1     1  Cora  Otters   5:02.00
            1     2  Ada   Otters   5:00.00
            1     3  Bea   Marlins  5:01.00
            1     4  Elsa  Otters   5:03.00

        Alt 1        Dina  Marlins  5:03.00
        Alt 2        Fay   Marlins  5:03.00
        Alt 3        Gita  Otters        NT

        """,
    }
  })
}

test "the minimum counts only the swimmers who have lanes" with scenarios {
  with_tool(() => {
    entries = """
      event,name,team,time
      women’s  200 fly,Ada,Otters,2:30.00
      women’s  200 fly,Bea,Marlins,2:31.00
      women’s  200 fly,Cora,Otters,2:32.00
      women’s  200 fly,Dina,Marlins,2:33.00
      women’s  200 fly,Elsa,Otters,2:34.00
      women’s  200 fly,Fay,Marlins,2:35.00
      50 Free,Ada,Otters,29.00
      50 Free,Bea,Marlins,30.00
      50 Free,Cora,Otters,NT
      """
    write_file("entries.csv", entries)
    events = "Limit;Event\n5;Women's 200 Fly\n;Men's 200 Fly\n3;50 Free\n"
    shortfall = "a minimum heat size of 3 is impossible with 5 entrants in 2 heats"
    expect run_command("entries.csv --events - --lanes 4 --draw 1", input: events)
      == CommandResult {
        exit_code: 3,
        stdout: """
          HEAT SHEET
          4 lanes, 3 heats circle seeded, minimum heat size 3, draw 1

          Women's 200 Fly
          ===============
          4 lanes, 3 heats circle seeded, minimum heat size 3, limit 5
          Note: {shortfall}.
           Heat  Lane  Name  Team        Time
              1     2  Bea   Marlins  2:31.00
              1     3  Dina  Marlins  2:33.00

              2     1  Elsa  Otters   2:34.00
              2     2  Ada   Otters   2:30.00
              2     3  Cora  Otters   2:32.00

          Alt 1        Fay   Marlins  2:35.00

          Men's 200 Fly
          =============
          4 lanes, 3 heats circle seeded, minimum heat size 3
          No entries.

          50 Free
          =======
          4 lanes, 3 heats circle seeded, minimum heat size 3, limit 3
          Heat  Lane  Name  Team      Time
             1     1  Cora  Otters      NT
             1     2  Ada   Otters   29.00
             1     3  Bea   Marlins  30.00

          """,
        stderr: "heats: Women's 200 Fly: {shortfall}\n",
      }
  })
}

test "the note on the minimum comes before the note on the limit" with scenarios {
  with_tool(() => {
    ran = run_meet("event,name,time\nA,Ann,NT\nA,Bo,NT\n", "event,limit\nA,1\n")
    expect ran.exit_code == 3
    expect ran.stdout.lines()[5..8] == [
      "4 lanes, 3 heats circle seeded, minimum heat size 3, limit 1",
      "Note: a minimum heat size of 3 is impossible with 1 entrant in 1 heat.",
      "Note: the draw decided who made the limit.",
    ]
  })
}

test "an entry for an unlisted event is a bad entry" with scenarios {
  with_tool(() => {
    expect run_meet("{three_entries}\n50 Fere,Dina,Marlins,32.00\n", "event\n50 Free\n")
      == refused(["line 5: \"50 Fere\" isn't in the events file"])
  })
}

test "a bad events file is reported, and the entries aren't checked" with scenarios {
  with_tool(() => {
    entries = each(three_entries, "event,name,time\n50 Free,Ann,soon\n")
    too_large = "a minimum heat size of 3 is impossible in 2 lanes; set min-heat to 2 or less"
    expect run_meet(entries, "event,lanes\n50 Free,\n25 Free,2\n")
      == refused(["events line 3: {too_large}"])

    use = "use event, lanes, circle, min-heat, order, limit, notes"
    expect run_meet(entries, "event,circel\n50 Free,1\n")
      == refused(["events line 1: a column can't be \"circel\"; {use}"])
  })
}

test "an events file with only a header is refused at that line" with scenarios {
  with_tool(() => {
    expect run_meet("event,name,time\n50 Free,Ann,soon\n", "\nevent,lanes\n,\n")
      == refused(["events line 2: there are no events after the header"])
  })
}

test "all of an events file's problems are listed" with scenarios {
  with_tool(() => {
    entries = three_entries.replace("50 Free", "11-12 Free")
    expect run_meet(entries, "event,limit\n11-12 Free,0\n50 Back,\n50 BACK,\n") == refused([
      "events line 2: limit can't be \"0\"; write a whole number from 1 up",
      "events line 4: 50 BACK is already listed, on line 3",
    ])
  })
}

test "either file may be standard input, but not both" with scenarios {
  with_tool(() => {
    (events, settings) = ("event\n50 Free\n", "--lanes 4 --draw 1")
    from_files = run_meet(three_entries, events)
    expect from_files.exit_code == 0
    expect run_command("entries.csv --events - {settings}", input: events) == from_files
    expect run_command("- --events events.csv {settings}", input: three_entries) == from_files
    expect_refusal(
      "- --events - {settings}",
      "the entries and --events can't both be standard input (see --help)",
    )
  })
}

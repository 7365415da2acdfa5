// The warnings about swimmers who may be one person.
import server/scenarios { CommandResult, run_command, write_file }
import ../main { expect_bad_entries, run_rows, with_tool }

test "a swimmer who may have both of a limit's lanes keeps them, with a warning" with scenarios {
  with_tool(() => {
    write_file("events.csv", "event,limit\n50 Free,2\n")
    rows = [
      "event,name,team,time",
      "50 Free,Zoë Lee,Eels,30.00",
      "50 Free,Bo,Eels,31.00",
      "50 Free,Zoe Lee,Eels,29.00",
    ]
    expect run_rows(rows, "--keep-fastest --events events.csv") == CommandResult {
      stdout: """
        HEAT SHEET
        4 lanes, 3 heats circle seeded, minimum heat size 1, draw 1

        50 Free
        =======
        4 lanes, 3 heats circle seeded, minimum heat size 1, limit 2
         Heat  Lane  Name     Team   Time
            1     2  Zoe Lee  Eels  29.00
            1     3  Zoë Lee  Eels  30.00

        Alt 1        Bo       Eels  31.00

        """,
      stderr: "heats: line 4: Zoe Lee may be the swimmer on line 2\n",
    }
  })
}

test "alternates can look alike, and a stroke counts as an accent" with scenarios {
  with_tool(() => {
    write_file("events.csv", "event,limit\n50 Free,1\n")
    input = """
      event,name,team,time
      50 Free,ann lee,Eels,30.00
      50 Free,Ann Lee,Eels,30.00
      50 Free,Søren,Otters,31.00
      50 Free,Soren,Otters,32.00
      """
    ran = run_command(
      "- --events events.csv --lanes 4 --draw 1 --min-heat 1 --keep-fastest",
      input: input,
    )
    expect ran == CommandResult {
      stdout: """
        HEAT SHEET
        4 lanes, 3 heats circle seeded, minimum heat size 1, draw 1

        50 Free
        =======
        4 lanes, 3 heats circle seeded, minimum heat size 1, limit 1
         Heat  Lane  Name     Team     Time
            1     2  Ann Lee  Eels    30.00

        Alt 1        Søren    Otters  31.00
        Alt 2        Soren    Otters  32.00

        """,
      stderr: """
        heats: line 2: left out ann lee, since line 3 is kept
        heats: line 5: Soren may be the swimmer on line 4

        """,
    }
  })
}

test "a blank team looks like any other, and a warning names the earliest line" with scenarios {
  with_tool(() => {
    rows = [
      "event,name,team,time",
      "50 Free,Ann,Eels,30.00",
      "50 Free,Ann,Otters,30.50",
      "50 Back,Ann,,35.00",
      "50 Free,Ann,,29.00",
      "50 Free,Ánn,Otters,32.00",
    ]
    expect run_rows(rows) == CommandResult {
      stdout: """
        HEAT SHEET
        4 lanes, 3 heats circle seeded, minimum heat size 1, draw 1

        50 Back
        =======
        Heat  Lane  Name  Team   Time
           1     2  Ann         35.00

        50 Free
        =======
        Heat  Lane  Name  Team     Time
           1     1  Ann   Otters  30.50
           1     2  Ann           29.00
           1     3  Ann   Eels    30.00
           1     4  Ánn   Otters  32.00

        """,
      stderr: """
        heats: line 5: Ann may be the swimmer on line 2
        heats: line 6: Ánn may be the swimmer on line 3

        """,
    }
  })
}

test "look-alikes come between the left-out lines, which don't count, and the minimum"
    with scenarios {
  with_tool(() => {
    input =
      "event,name,team,time\n50 Free,Ann,Eels,31.00\n50 Free,Ann,,29.00\n50 Free,Ann,Eels,30.00\n"
    expect run_command("- --lanes 4 --draw 1 --keep-fastest", input: input) == CommandResult {
      exit_code: 3,
      stdout: """
        HEAT SHEET
        4 lanes, 3 heats circle seeded, minimum heat size 3, draw 1

        50 Free
        =======
        Note: a minimum heat size of 3 is impossible with 2 entrants in 1 heat.
        Heat  Lane  Name  Team   Time
           1     2  Ann         29.00
           1     3  Ann   Eels  30.00

        """,
      stderr: """
        heats: line 2: left out Ann, since line 4 is kept
        heats: line 4: Ann may be the swimmer on line 3
        heats: 50 Free: a minimum heat size of 3 is impossible with 2 entrants in 1 heat

        """,
    }
  })
}

test "there's no warning of a look-alike if the file is refused" with scenarios {
  with_tool(() => {
    expect_bad_entries(
      ["event,name,time", "50 Free,Zoë,NT", "50 Free,Zoe,NT", "50 Free,,NT"],
      ["line 4: the name is blank"],
    )
  })
}

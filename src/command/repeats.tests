// Swimmers who are entered more than once in an event, with and without --keep-fastest.
import server/scenarios { CommandResult, run_command, write_file }
import ../main { refused, run_rows, with_tool }

const resent_entries = """
  event,name,team,time
  1 Girls 100 Free,Ada Okafor,Otters,1:00.10
  1 Girls 100 Free,Bea Lind,Otters,1:01.00
  1 Girls 100 Free,Cora Diaz,Marlins,1:00.00
  1 Girls 100 Free,Dina Haddad,Marlins,1:03.00
  1 Girls 100 Free,Ada Okafor,Otters,59.90
  1 Girls 100 Free,Bea Lind,Otters,1:04.00
  """

test "without --keep-fastest, a faster repeat is refused like a slower one" with scenarios {
  with_tool(() => {
    expect run_command("- --lanes 6 --draw 1", input: resent_entries) == refused([
      "line 6: Ada Okafor is already entered in 1 Girls 100 Free, on line 2",
      "line 7: Bea Lind is already entered in 1 Girls 100 Free, on line 3",
    ])
  })
}

test "--keep-fastest keeps the fastest line, and reports the others" with scenarios {
  with_tool(() => {
    ran = run_command("- --lanes 6 --draw 1 --keep-fastest", input: resent_entries)
    expect ran == CommandResult {
      stdout: """
        HEAT SHEET
        6 lanes, 3 heats circle seeded, minimum heat size 3, draw 1

        1 Girls 100 Free
        ================
        Heat  Lane  Name         Team        Time
           1     2  Bea Lind     Otters   1:01.00
           1     3  Ada Okafor   Otters     59.90
           1     4  Cora Diaz    Marlins  1:00.00
           1     5  Dina Haddad  Marlins  1:03.00

        """,
      stderr: """
        heats: line 2: left out Ada Okafor, since line 6 is kept
        heats: line 7: left out Bea Lind, since line 3 is kept

        """,
    }
  })
}

test "the sheet has the kept line's spelling, and each report its own line's" with scenarios {
  with_tool(() => {
    input = """
      event,name,team,time
      1 GIRLS 100 FREE,EVA O'NEIL,OTTERS,NT
      1 Girls 100 Free,Eva O’Neil,Otters,1:02.00
      1 Girls 100 Free,Fay Chen,Marlins,1:05.00
      1 Girls 100 Free,eva o'neil,otters,1:09.00
      1 Girls 100 Free,Gita Rao,Marlins,NT
      """
    ran = run_command("- --lanes 4 --draw 2 --keep-fastest", input: input)
    expect ran == CommandResult {
      stdout: """
        HEAT SHEET
        4 lanes, 3 heats circle seeded, minimum heat size 3, draw 2

        1 Girls 100 Free
        ================
        Heat  Lane  Name        Team        Time
           1     1  Gita Rao    Marlins       NT
           1     2  Eva O’Neil  Otters   1:02.00
           1     3  Fay Chen    Marlins  1:05.00

        """,
      stderr: """
        heats: line 2: left out EVA O'NEIL, since line 3 is kept
        heats: line 5: left out eva o'neil, since line 3 is kept

        """,
    }
  })
}

test "one of two equal lines is kept, and so is another team's namesake" with scenarios {
  with_tool(() => {
    input = """
      event,name,team,time
      2 Girls 50 Back,Ada Okafor,Otters,35.50
      2 Girls 50 Back,Ada Okafor,Otters,35.50
      2 Girls 50 Back,Ada Okafor,Marlins,36.00
      2 Girls 50 Back,Cora Diaz,Marlins,NT
      2 Girls 50 Back,Cora Diaz,Marlins,NT
      1 Girls 100 Free,Ada Okafor,Otters,59.90
      1 Girls 100 Free,Bea Lind,Otters,1:01.00
      1 Girls 100 Free,Cora Diaz,Marlins,1:00.00
      """
    ran = run_command("- --lanes 4 --draw 3 --keep-fastest", input: input)
    expect ran == CommandResult {
      stdout: """
        HEAT SHEET
        4 lanes, 3 heats circle seeded, minimum heat size 3, draw 3

        1 Girls 100 Free
        ================
        Heat  Lane  Name        Team        Time
           1     1  Bea Lind    Otters   1:01.00
           1     2  Ada Okafor  Otters     59.90
           1     3  Cora Diaz   Marlins  1:00.00

        2 Girls 50 Back
        ===============
        Heat  Lane  Name        Team      Time
           1     1  Cora Diaz   Marlins     NT
           1     2  Ada Okafor  Otters   35.50
           1     3  Ada Okafor  Marlins  36.00

        """,
      stderr: """
        heats: line 3: left out Ada Okafor, since line 2 is kept
        heats: line 6: left out Cora Diaz, since line 5 is kept

        """,
    }
  })
}

test "a repeated swimmer counts once toward the minimum, whose warning is last" with scenarios {
  with_tool(() => {
    input = """
      event,name,team,time
      2 Girls 50 Back,Ada Okafor,Otters,35.50
      2 Girls 50 Back,Bea Lind,Otters,37.00
      2 Girls 50 Back,Bea Lind,Otters,34.80
      """
    ran = run_command("- --lanes 4 --draw 4 --keep-fastest", input: input)
    expect ran == CommandResult {
      exit_code: 3,
      stdout: """
        HEAT SHEET
        4 lanes, 3 heats circle seeded, minimum heat size 3, draw 4

        2 Girls 50 Back
        ===============
        Note: a minimum heat size of 3 is impossible with 2 entrants in 1 heat.
        Heat  Lane  Name        Team     Time
           1     2  Bea Lind    Otters  34.80
           1     3  Ada Okafor  Otters  35.50

        """,
      stderr: """
        heats: line 3: left out Bea Lind, since line 4 is kept
        heats: 2 Girls 50 Back: a minimum heat size of 3 is impossible with 2 entrants in 1 heat

        """,
    }
  })
}

test "a repeated swimmer counts once toward a limit, at their fastest" with scenarios {
  with_tool(() => {
    input = """
      event,name,team,time
      2 Girls 50 Back,Ada Okafor,Otters,33.00
      2 Girls 50 Back,Ada Okafor,Otters,33.40
      2 Girls 50 Back,Bea Lind,Otters,34.00
      2 Girls 50 Back,Cora Diaz,Marlins,35.00
      2 Girls 50 Back,Dina Haddad,Marlins,38.00
      2 Girls 50 Back,Elsa Novak,Otters,36.00
      2 Girls 50 Back,Dina Haddad,Marlins,34.50
      """
    write_file("events.csv", "event,limit\n2 Girls 50 Back,3\n")
    ran = run_command("- --lanes 4 --draw 5 --keep-fastest --events events.csv", input: input)
    expect ran == CommandResult {
      stdout: """
        HEAT SHEET
        4 lanes, 3 heats circle seeded, minimum heat size 3, draw 5

        2 Girls 50 Back
        ===============
        4 lanes, 3 heats circle seeded, minimum heat size 3, limit 3
         Heat  Lane  Name         Team      Time
            1     1  Dina Haddad  Marlins  34.50
            1     2  Ada Okafor   Otters   33.00
            1     3  Bea Lind     Otters   34.00

        Alt 1        Cora Diaz    Marlins  35.00
        Alt 2        Elsa Novak   Otters   36.00

        """,
      stderr: """
        heats: line 3: left out Ada Okafor, since line 2 is kept
        heats: line 6: left out Dina Haddad, since line 8 is kept

        """,
    }
  })
}

test "a bad line is refused though it's a repeat, and then no repeat is reported" with scenarios {
  with_tool(() => {
    lines = resent_entries.replace("59.90", "1:2.45").lines().map(line => "{line}\n")

    // Line 7 is a repeat with nothing wrong.
    input = lines[..each(6, 7)].join("")
    expect run_command("- --lanes 6 --draw 1 --keep-fastest", input: input)
      == refused(["line 6: \"1:2.45\" isn't a time; write 28.50, 1:02.45 or NT"])
  })
}

test "--keep-fastest refuses namesakes whom a detail column tells apart" with scenarios {
  with_tool(() => {
    (title, column) =
      each(("club", "column 3 (club)"), (" Surname ", "column 3 (Surname)"), ("", "column 3"))
    rows = ["event,name,{title},time", "50 Free,Ann Lee,Eels,30.00", "50 Free,Ann Lee,Otters,29.00"]
    repeat = "line 3: Ann Lee is already entered in 50 Free, on line 2"
    expect run_rows(rows, "--keep-fastest") == refused(["{repeat}, but {column} differs"])
    expect run_rows(rows) == refused([repeat])
  })
}

test "a blank differs from the swimmer's first line, which needn't be the fastest" with scenarios {
  with_tool(() => {
    rows = [
      "event,name,team,time,course",
      "100 Free,Ann,Eels,1:02.00,LCM",
      "100 Free,Ann,Eels,1:01.50,LCM",
      "100 Free,Bo,Eels,58.00,SCY",
      "100 Free,Ann,Eels,1:05.00,",
    ]
    expect run_rows(rows, "--keep-fastest") == refused([
      "line 5: Ann is already entered in 100 Free, on line 2, but column 5 (course) differs",
    ])
  })
}

test "a disagreement is listed among the other problems, and a bad line isn't the first"
    with scenarios {
  with_tool(() => {
    write_file("events.csv", "event\n50 Free\n")
    input = """
      event,name,time,
      50 Free,Ann,soon,x
      50 Free,Ann,30.00,y
      50 Fere,Bo,31.00,y
      50 Free,Ann,29.00,x
      50 Free,,NT,y
      """
    ran = run_command("- --events events.csv --lanes 4 --draw 1 --keep-fastest", input: input)
    expect ran == refused([
      "line 2: \"soon\" isn't a time; write 28.50, 1:02.45 or NT",
      "line 4: \"50 Fere\" isn't in the events file",
      "line 5: Ann is already entered in 50 Free, on line 3, but column 4 differs",
      "line 6: the name is blank",
    ])
  })
}

test "a swimmer's lines may differ in notes, in spelling and between events" with scenarios {
  with_tool(() => {
    rows = [
      "event,name,team,time,course,Notes",
      "100 Free,Ann,Eels,1:02.00,LCM,first list",
      "100 Free,Bo,Eels,1:03.00,SCY,",
      "100 Free,Ann,Eels,1:01.50, lcm,resent",
      "200 Free,Ann,Eels,2:10.00,SCY,",
    ]
    expect run_rows(rows, "--keep-fastest") == CommandResult {
      stdout: """
        HEAT SHEET
        4 lanes, 3 heats circle seeded, minimum heat size 1, draw 1

        100 Free
        ========
        Heat  Lane  Name  Team     Time
           1     2  Ann   Eels  1:01.50
           1     3  Bo    Eels  1:03.00

        200 Free
        ========
        Heat  Lane  Name  Team     Time
           1     2  Ann   Eels  2:10.00

        """,
      stderr: "heats: line 2: left out Ann, since line 4 is kept\n",
    }
  })
}

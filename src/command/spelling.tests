// Other spellings of a name, a team or an event, such as those with another apostrophe or dash.
import server/scenarios { CommandResult, run_command }
import ../main { expect_bad_entries, with_tool }

test "an event is seeded as one, whichever apostrophe or dash was typed" with scenarios {
  with_tool(() => {
    input = """
      event,name,team,time
      Women’s 11–12 50 Free,Ann,Eels,28.50
      Women's 11-12 50 Free,Bo,Eels,29.10
      Women’s 11-12 50 Free,Kim O’Neil,Otters,27.99
      """
    expect run_command("- --lanes 4 --draw 1", input: input) == CommandResult {
      stdout: """
        HEAT SHEET
        4 lanes, 3 heats circle seeded, minimum heat size 3, draw 1

        Women's 11-12 50 Free
        =====================
        Heat  Lane  Name        Team     Time
           1     1  Bo          Eels    29.10
           1     2  Kim O’Neil  Otters  27.99
           1     3  Ann         Eels    28.50

        """,
    }
  })
}

test "accents, backticks and primes that are typed as apostrophes make one event and one draw"
    with scenarios {
  with_tool(() => {
    input = """
      event,name,team,time
      Women's Free,Kim O`Neil,Eels,NT
      Women´s Free,Bo Chen,Hawaiʻi,NT
      Women`s Free,Cy D´Arcy,Otters,NT
      Women′s Free,Di Park,Otters,NT
      """
    expect run_command("- --lanes 4 --draw 2027", input: input) == CommandResult {
      stdout: """
        HEAT SHEET
        4 lanes, 3 heats circle seeded, minimum heat size 3, draw 2027

        Women's Free
        ============
        Heat  Lane  Name        Team     Time
           1     1  Cy D´Arcy   Otters     NT
           1     2  Kim O`Neil  Eels       NT
           1     3  Di Park     Otters     NT
           1     4  Bo Chen     Hawaiʻi    NT

        """,
    }
  })
}

test "a tie is drawn as if the plain marks had been typed" with scenarios {
  with_tool(() => {
    input = """
      event,name,team,time
      50 Free,Kim O’Neil,Eels,NT
      50 Free,Ann Lee–Park,Eels,NT
      50 Free,Bo Chen,St Mary’s,NT
      50 Free,Cy Diaz,Otters,NT
      """
    expect run_command("- --lanes 4 --draw 2027 --min-heat 1", input: input) == CommandResult {
      stdout: """
        HEAT SHEET
        4 lanes, 3 heats circle seeded, minimum heat size 1, draw 2027

        50 Free
        =======
        Heat  Lane  Name          Team       Time
           1     1  Cy Diaz       Otters       NT
           1     2  Bo Chen       St Mary’s    NT
           1     3  Ann Lee–Park  Eels         NT
           1     4  Kim O’Neil    Eels         NT

        """,
    }
  })
}

test "a scratch that changes how the event is spelled redraws nobody" with scenarios {
  with_tool(() => {
    tied = ["Bo", "Cy", "Di"].map(name => "50 free\u{200b},{name},NT\n").join("")
    for first_row in ["50 Free,Ann,NT\n", ""] {
      input = "event,name,time\n{first_row}{tied}"

      // In one lane, the heats are the ranking, from last to first.
      printed = run_command("- --lanes 1 --min-heat 1 --draw 1", input: input).stdout
      expect printed.words().filter(word => word is "Bo" | "Cy" | "Di") == ["Bo", "Di", "Cy"]
    }
  })
}

test "another apostrophe or dash doesn't get a swimmer a second lane" with scenarios {
  with_tool(() => {
    expect_bad_entries(
      [
        "event,name,team,time",
        "50 Free,Kim O'Neil,Tri-City,28.50",
        "50 Free,Kim O’Neil,Tri–City,28.50",
      ],
      ["line 3: Kim O’Neil is already entered in 50 Free, on line 2"],
    )
  })
}

test "a backtick for an apostrophe doesn't get a swimmer a second lane" with scenarios {
  with_tool(() => {
    expect_bad_entries(
      ["event,name,team,time", "50 Free,Kim O'Neil,Eels,28.50", "50 Free,Kim O`Neil,Eels,28.40"],
      ["line 3: Kim O`Neil is already entered in 50 Free, on line 2"],
    )
  })
}

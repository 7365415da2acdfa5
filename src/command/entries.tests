// Which entries are read, and which are refused.
import server/scenarios { CommandResult, run_command }
import ../main { expect_bad_entries, refused, with_tool }

test "bad entries are all listed, and there's no sheet" with scenarios {
  with_tool(() => {
    input = "event,name,time\n50 Free,Ann,NT\n50 Free,Bo,soon\n50 Free,Ann,31.00\n"
    expect run_command("- --lanes 8 --draw 1", input: input) == CommandResult {
      exit_code: 1,
      stderr: """
        heats: line 3: "soon" isn't a time; write 28.50, 1:02.45 or NT
        heats: line 4: Ann is already entered in 50 Free, on line 2
        heats: no sheet was printed

        """,
    }
  })
}

test "the problems above a quote that isn't closed are listed too" with scenarios {
  with_tool(() => {
    input = """
      event,name,time
      50 Free,Ann,28:50
      50 Free,Bo,30.00
      50 Free,Bo,31.00
      50 Free,"Cy,32.00
      """
    ran = run_command("- --lanes 4 --draw 1", input: input)
    expect ran == refused([
      "line 2: \"28:50\" isn't a time; write 28.50, 1:02.45 or NT",
      "line 4: Bo is already entered in 50 Free, on line 3",
      "line 5: a quote isn't closed",
    ])
  })
}

test "a cell with a line break is refused, at the line where its row begins" with scenarios {
  with_tool(() => {
    header = "event,name,time,notes"
    message = "a cell has a line break in it; remove the line break or the stray quote"
    expect_bad_entries(
      [header, `50 Free,Ann,28.50,"fast`, `50 Free,Bo,29.10"`, "50 Free,Cy,30.00,"],
      ["line 2: {message}"],
    )
    expect_bad_entries(
      [header, "50 Free,Ann,28.50,", `50 Free,Bo,29.10,"Deaf`, `needs a strobe"`],
      ["line 3: {message}"],
    )
  })
}

test "a ditto mark that a spreadsheet saved isn't an event" with scenarios {
  with_tool(() => {
    expect_bad_entries(
      ["event,name,team,time", "100 Free,Ann,Eels,58.50", `"""",Bo,Eels,59.02`],
      ["line 3: the event is only quote marks; write the cell out in full"],
    )
  })
}

test "a time under 8.00 seconds is refused as too fast" with scenarios {
  with_tool(() => {
    too_fast = "is too fast, at under 8.00 seconds; write minutes as in 1:02.00, or NT for no time"
    expect_bad_entries(
      [
        "event,name,team,time",
        "100 Free,Ann,Eels,58.50",
        "100 Free,Bo,Eels,1.02",
        "25 Free,Cy,Eels,0:07.99",
      ],
      ["line 3: \"1.02\" {too_fast}", "line 4: \"0:07.99\" {too_fast}"],
    )
  })
}

test "a pasted time is read, as are 8.00, a nickname and ditto marks in notes" with scenarios {
  with_tool(() => {
    rows = [
      "event,name,team,time,notes",
      `25 Free,Ann,Eels,8.00,"Deaf, needs a strobe"`,
      "25 Free,\"Robert \"\"Bo\"\" Chen\",Eels,28.50\u{200b},\"\"\"\"",
    ]
    expect run_command("- --lanes 4 --draw 1 --min-heat 1", input: rows.join("\n"))
      == CommandResult {
        stdout: """
          HEAT SHEET
          4 lanes, 3 heats circle seeded, minimum heat size 1, draw 1

          25 Free
          =======
          Heat  Lane  Name              Team   Time
             1     2  Ann               Eels   8.00
             1     3  Robert "Bo" Chen  Eels  28.50

          """,
      }
  })
}

test "a spreadsheet's export is seeded, with event 9 before event 10" with scenarios {
  with_tool(() => {
    rows = """
      Time;Age;NAME;Event
      ;;;
      30;12;Ada;10 Fly
      30.5;12;Bea;10 Fly
      31;12;Cora;10 Fly
      28;12;Ada;9 Free
      28.5;12;Bea;9 Free
      29;12;Cora;9 Free
      29.5;12;Dina;9 Free
      30;12;Elsa;9 Free
      30.5;12;Fay;9 Free
      31;12;Gita;9 Free

      """
    input = "\u{feff}" + rows.replace("\n", "\r\n")
    ran = run_command("- --lanes 5 --draw 1 --circle 0", input: input)
    expect ran == CommandResult {
      stdout: """
        HEAT SHEET
        5 lanes, 0 heats circle seeded, minimum heat size 3, draw 1

        9 Free
        ======
        Heat  Lane  Name  Team   Time
           1     2  Gita        31.00
           1     3  Elsa        30.00
           1     4  Fay         30.50

           2     2  Cora        29.00
           2     3  Ada         28.00
           2     4  Bea         28.50
           2     5  Dina        29.50

        10 Fly
        ======
        Heat  Lane  Name  Team   Time
           1     2  Cora        31.00
           1     3  Ada         30.00
           1     4  Bea         30.50

        """,
    }
  })
}

test "# starts no comment, so its line is seeded" with scenarios {
  with_tool(() => {
    input = """
      event,name,team,time
      50 Free,Ann,Eels,30.00
      #50 Free,Cy,Eels,29.00
      50 Free,Bo,Eels,31.00
      """
    ran = run_command("- --lanes 4 --draw 1 --min-heat 2", input: input)
    expect ran == CommandResult {
      exit_code: 3,
      stdout: """
        HEAT SHEET
        4 lanes, 3 heats circle seeded, minimum heat size 2, draw 1

        50 Free
        =======
        Heat  Lane  Name  Team   Time
           1     2  Ann   Eels  30.00
           1     3  Bo    Eels  31.00

        #50 Free
        ========
        Note: a minimum heat size of 2 is impossible with 1 entrant in 1 heat.
        Heat  Lane  Name  Team   Time
           1     2  Cy    Eels  29.00

        """,
      stderr: """
        heats: #50 Free: a minimum heat size of 2 is impossible with 1 entrant in 1 heat

        """,
    }
  })
}

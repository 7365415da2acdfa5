// The help, wrong options and files that can't be read.
import server/scenarios { CommandResult, run_command, write_file }
import ../main { expect_refusal, with_tool }

test "the help says what each option takes" with scenarios {
  with_tool(() => {
    expect run_command(each("--help", "-h")) == CommandResult {
      stdout: """
        usage: heats [options] FILE
        Prints a swim meet's heat sheet. FILE is CSV, with the columns event, name, time and, if you
        like, team. Write a time as 28.50, 1:02.45 or NT.
          --lanes N       how many lanes the pool has (required)
          --draw N        a whole number, from which ties are drawn (required)
          --events FILE   CSV with each event's own settings (- for standard input)
          --circle N      how many of each event's last heats are circle seeded (3 by default)
          --min-heat N    the fewest swimmers that a heat should have (3 by default)
          --keep-fastest  keep a swimmer's fastest entry in an event, and report the others
          -h, --help

        """,
    }
  })
}

test "wrong options and a missing file are refused" with scenarios {
  with_tool(() => {
    expect_refusal("x --lanes 8 --draw 1", "\"x\": no such file or folder")
    expect_refusal("entries.csv --lanes 8", "--draw is needed (see --help)")
    expect_refusal("entries.csv --draw 1", "--lanes is needed (see --help)")
    expect_refusal("entries.csv --draw 1 --lanes 0", "--lanes: must be at least 1 (see --help)")

    valid = "entries.csv --lanes 8 --draw 1"
    expect_refusal("{valid} --circle -1", "--circle: can't be negative (see --help)")
    expect_refusal("{valid} --min-heat 0", "--min-heat: must be at least 1 (see --help)")
    expect_refusal(
      "{valid} --min-heat 9",
      "the minimum heat size is impossible: set --min-heat to --lanes or less (see --help)",
    )
  })
}

test "--min-heat above --lanes is wrong even if every event has more lanes" with scenarios {
  with_tool(() => {
    entries = """
      event,name,team,time
      1 Girls 100 Free,Ada Okafor,Otters,1:00.10
      1 Girls 100 Free,Bea Lind,Otters,1:01.00
      1 Girls 100 Free,Cora Diaz,Marlins,1:00.00
      1 Girls 100 Free,Dina Haddad,Marlins,1:03.00
      """
    write_file("entries.csv", entries)
    write_file("events.csv", "event,lanes\n1 Girls 100 Free,6\n")
    expect_refusal(
      "entries.csv --lanes 2 --draw 1 --keep-fastest --events events.csv",
      "the minimum heat size is impossible: set --min-heat to --lanes or less (see --help)",
    )
  })
}

test "an unreadable file or a wrong option is refused before either file is checked"
    with scenarios {
  with_tool(() => {
    write_file("bad.csv", "")
    missing = "\"x\": no such file or folder"
    expect_refusal("bad.csv --events x --lanes 4 --draw 1", missing)
    expect_refusal("x --events bad.csv --lanes 4 --draw 1", missing)
    expect_refusal(
      "bad.csv --events bad.csv --lanes 2 --draw 1",
      "the minimum heat size is impossible: set --min-heat to --lanes or less (see --help)",
    )
  })
}

test "missing entries are reported, and not the events file's unknown column" with scenarios {
  with_tool(() => {
    write_file("events.csv", "event,circel\n50 Free,1\n")
    expect_refusal(
      "missing.csv --events events.csv --lanes 4 --draw 1",
      "\"missing.csv\": no such file or folder",
    )
  })
}

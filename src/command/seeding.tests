// Heats, lanes and the minimum, without an events file.
import server/scenarios { CommandResult, run_command }
import ../main { with_tool }

test "a first heat that's too small takes the slowest of the circle" with scenarios {
  with_tool(() => {
    input = """
      event,name,team,time
      1 Girls 100 Free,Bea,Eels,59.37
      1 Girls 100 Free,Dina,Eels,1:00.11
      1 Girls 100 Free,Fay,Eels,1:00.85
      1 Girls 100 Free,Hana,Eels,1:01.59
      1 Girls 100 Free,Jo,Eels,1:02.33
      1 Girls 100 Free,Lea,Eels,1:03.07
      1 Girls 100 Free,Nia,Eels,1:03.81
      1 Girls 100 Free,Pia,Eels,1:04.55
      1 Girls 100 Free,Sam,Eels,1:05.29
      1 Girls 100 Free,Tia,Otters,NT
      1 Girls 100 Free,Rue,Otters,1:04.92
      1 Girls 100 Free,Ola,Otters,1:04.18
      1 Girls 100 Free,Mia,Otters,1:03.44
      1 Girls 100 Free,Kim,Otters,1:02.70
      1 Girls 100 Free,Ines,Otters,1:01.96
      1 Girls 100 Free,Gita,Otters,1:01.22
      1 Girls 100 Free,Elsa,Otters,1:00.48
      1 Girls 100 Free,Cora,Otters,59.74
      1 Girls 100 Free,Ada,Otters,59.00
      """
    ran = run_command("- --lanes 6 --draw 7", input: input)
    expect ran == CommandResult {
      stdout: """
        HEAT SHEET
        6 lanes, 3 heats circle seeded, minimum heat size 3, draw 7

        1 Girls 100 Free
        ================
        Heat  Lane  Name  Team       Time
           1     2  Tia   Otters       NT
           1     3  Rue   Otters  1:04.92
           1     4  Sam   Eels    1:05.29

           2     1  Ola   Otters  1:04.18
           2     2  Ines  Otters  1:01.96
           2     3  Cora  Otters    59.74
           2     4  Fay   Eels    1:00.85
           2     5  Lea   Eels    1:03.07

           3     1  Nia   Eels    1:03.81
           3     2  Hana  Eels    1:01.59
           3     3  Bea   Eels      59.37
           3     4  Elsa  Otters  1:00.48
           3     5  Kim   Otters  1:02.70

           4     1  Mia   Otters  1:03.44
           4     2  Gita  Otters  1:01.22
           4     3  Ada   Otters    59.00
           4     4  Dina  Eels    1:00.11
           4     5  Jo    Eels    1:02.33
           4     6  Pia   Eels    1:04.55

        """,
    }
  })
}

test "an impossible minimum is reported, and everyone still swims" with scenarios {
  with_tool(() => {
    input = "event,name,team,time\n50 Free,Ann,Eels,NT\n50 Free,Bo,Eels,31.00\n"
    expect run_command("- --lanes 8 --draw 1", input: input) == CommandResult {
      exit_code: 3,
      stdout: """
        HEAT SHEET
        8 lanes, 3 heats circle seeded, minimum heat size 3, draw 1

        50 Free
        =======
        Note: a minimum heat size of 3 is impossible with 2 entrants in 1 heat.
        Heat  Lane  Name  Team   Time
           1     4  Bo    Eels  31.00
           1     5  Ann   Eels     NT

        """,
      stderr: "heats: 50 Free: a minimum heat size of 3 is impossible with 2 entrants in 1 heat\n",
    }
  })
}

test "each event that misses the minimum gets a note and a warning, and no other" with scenarios {
  with_tool(() => {
    input = "event,name,time\n3,Ann,NT\n2,Ann,NT\n2,Bo,NT\n1,Ann,NT\n1,Bo,NT\n1,Cy,NT\n"
    ran = run_command("- --lanes 2 --min-heat 2 --draw 1", input: input)
    first = "a minimum heat size of 2 is impossible with 3 entrants in 2 heats"
    third = "a minimum heat size of 2 is impossible with 1 entrant in 1 heat"
    expect ran.exit_code == 3
    expect ran.stderr == "heats: 1: {first}\nheats: 3: {third}\n"
    expect ran.stdout.lines().filter(line => line.size == 1 or line.starts_with("Note"))
      == ["1", "=", "Note: {first}.", "2", "=", "3", "=", "Note: {third}."]
  })
}

// Heats, lanes and the minimum, without an events file.
import server/scenarios { CommandResult, run_command }
import ../main { with_tool }

test "an impossible minimum is reported, and everyone still swims" with scenarios {
  with_tool(() => {
    input = "event,name,team,time\n50 Free,Ann,Eels,NT\n50 Free,Bo,Eels,31.00\n"
    expect run_command("- --lanes 8 --draw 1", input: input) == CommandResult {
      exit_code: 3,
      stdout: """
        HEAT SHEET
        8 lanes, 3 heats circle seeded, minimum heat size 3, draw 1

        50 Free
        =======
        Note: a minimum heat size of 3 is impossible with 2 entrants in 1 heat.
        Heat  Lane  Name  Team   Time
           1     4  Bo    Eels  31.00
           1     5  Ann   Eels     NT

        """,
      stderr: "heats: 50 Free: a minimum heat size of 3 is impossible with 2 entrants in 1 heat\n",
    }
  })
}

test "each event that misses the minimum gets a note and a warning, and no other" with scenarios {
  with_tool(() => {
    input = "event,name,time\n3,Ann,NT\n2,Ann,NT\n2,Bo,NT\n1,Ann,NT\n1,Bo,NT\n1,Cy,NT\n"
    ran = run_command("- --lanes 2 --min-heat 2 --draw 1", input: input)
    first = "a minimum heat size of 2 is impossible with 3 entrants in 2 heats"
    third = "a minimum heat size of 2 is impossible with 1 entrant in 1 heat"
    expect ran.exit_code == 3
    expect ran.stderr == "heats: 1: {first}\nheats: 3: {third}\n"
    expect ran.stdout.lines().filter(line => line.size == 1 or line.starts_with("Note"))
      == ["1", "=", "Note: {first}.", "2", "=", "3", "=", "Note: {third}."]
  })
}

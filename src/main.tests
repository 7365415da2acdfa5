// These tests run the real main on a simulated machine. This file has the helpers for that, and the
// tests of the examples and of lost output. Each other subject has a file in command/.
import system { FakeEnv, FakeStdin, FakeStdout }
import server/scenarios { CommandResult, run_command, start_command, write_file }

const example_entries: Str = embed "../examples/entries.csv"
const example_sheet: Str = embed "../examples/sheet.txt"
const example_events: Str = embed "../examples/events.csv"
const example_meet: Str = embed "../examples/meet.txt"

// Runs `scene` on a simulated machine, where entries.csv has the example's entries.
pub fn with_tool(scene: fn()) {
  scenarios.run(main, autostart: false, files: [("entries.csv", example_entries)], scene)
}

// Runs the command on these rows in four lanes, where any heat is large enough.
pub fn run_rows(rows: [Str], options: Str = "") -> CommandResult {
  run_command("- --lanes 4 --draw 1 --min-heat 1 {options}", input: "{rows.join("\n")}\n")
}

// Runs the command on these two files, in four lanes.
pub fn run_meet(entries: Str, events: Str, draw: Int = 1) -> CommandResult {
  write_file("entries.csv", entries)
  write_file("events.csv", events)
  run_command("entries.csv --events events.csv --lanes 4 --draw {draw}")
}

// What the command gives when it refuses a file for these problems.
pub fn refused(problems: [Str]) -> CommandResult {
  listed = problems.map(problem => "heats: {problem}\n").join("")
  CommandResult { exit_code: 1, stderr: "{listed}heats: no sheet was printed\n" }
}

// Expects these rows to be refused with these problems, and no sheet.
pub fn expect_bad_entries(rows: [Str], problems: [Str]) {
  expect run_rows(rows) == refused(problems)
}

// Expects the command to stop with this message before it checks any file.
pub fn expect_refusal(arguments: Str, message: Str) {
  expect run_command(arguments) == CommandResult { exit_code: 2, stderr: "heats: {message}\n" }
}

test "the example gives its sheet, from a file or standard input" with scenarios {
  with_tool(() => {
    settings = "--lanes 4 --circle 2 --draw 2027"
    expect run_command("entries.csv {settings}") == CommandResult { stdout: example_sheet }
    expect run_command("- {settings}", input: example_entries)
      == CommandResult { stdout: example_sheet }
  })
}

test "the example events file gives its sheet" with scenarios {
  with_tool(() => {
    expect run_meet(example_entries, example_events, draw: 2027)
      == CommandResult { stdout: example_meet }
  })
}

test "a reader that goes away ends the tool with 141" with scenarios {
  with_tool(() => {
    process = start_command("entries.csv --lanes 8 --draw 1")
    process.close_output()
    expect process.wait_for_exit(1m) == 141
  })
}

// Loses the write at one position, as a disk does that's full for a moment.
shared type LossyStderr { lost_write: Int, writes: Int = 0, written: List<u8> = [] }

LossyStderr is Stderr {
  fn write(edit self, bytes: [u8]) -> Stderr.write {
    @writes += 1
    if @writes == @lost_write { return :failed(:full) }
    @written.extend(bytes)
    :done
  }
}

const troubled_entries = """
  event,name,time
  50 Free,Ann,30.00
  50 Free,Ann,29.00
  50 Free,Ánn,31.00
  50 Free,Ann,NT
  """

test "whichever message is lost, a sheet is printed just when every left-out line was reported" {
  arguments: List<Text> = ["-", "--lanes", "4", "--draw", "1", "--keep-fastest"]
  reports = """
    heats: line 2: left out Ann, since line 3 is kept
    heats: line 5: left out Ann, since line 3 is kept

    """

  // After the two reports come a look-alike and the minimum.
  lost_write = each(1..=5)
  with Env = FakeEnv { arguments, trusts_arguments: true },
      Stdin = FakeStdin.new(troubled_entries),
      Stdout, Console = FakeStdout.new(),
      Stderr = LossyStderr { lost_write } {
    exit_code = main()
    expect Stderr.written.starts_with(reports) == (lost_write > 2)
    expect (exit_code, Stdout.out.is_empty()) == if lost_write > 2 { (3, false) } else { (4, true) }
  }
}

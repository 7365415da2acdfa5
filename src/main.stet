// The heats command: reads a swim meet's entries, and prints its heat sheet.
import cli
import io
import ./lanes { LaneCount }
import ./meet { Meet }
import ./messages { report_left_out, warn, warn_of_look_alikes, warn_of_problems }
import ./rules { HeatCount, HeatSize, Rules }
import ./sheet

// Prints a swim meet's heat sheet. FILE is CSV, with the columns event, name, time and, if you
// like, team. Write a time as 28.50, 1:02.45 or NT.
data Options {
  file: cli.FileOrDash,
  lanes: LaneCount,         // how many lanes the pool has
  draw: Int,                // a whole number, from which ties are drawn
  events: cli.FileOrDash?,  // CSV with each event's own settings
  circle: HeatCount = 3,    // how many of each event's last heats are circle seeded
  min_heat: HeatSize = 3,   // the fewest swimmers that a heat should have
  keep_fastest: Bool,       // keep a swimmer's fastest entry in an event, and report the others
}
  where min_heat <= lanes, "the minimum heat size is impossible: set --min-heat to --lanes or less",
    not (file.text() == "-" and events is some(other) and other.text() == "-"),
    "the entries and --events can't both be standard input"

Options is cli.Cli { file as "FILE", events as "--events FILE" }

table Outcome | exit_code: u8 {
  printed     | 0
  bad_entries | 1
  bad_events  | 1
  unreadable  | 2
  small_heats | 3
  report_lost | 4
  output_lost | 4
}

// Reads standard input if there's no path.
fn read_file(path: Path?) -> List<u8> { io.reader_or_stdin(path).read_all() }

// The entries aren't checked unless the events file, if there is one, is good.
fn read_meet(entries_file: [u8], events_file: [u8]?, rules: Rules, keep_fastest: Bool) -> Meet {
  claim if succeeds {
    result == meet.read(entries_file, meet.read_plan(events_file, rules), keep_fastest)
  }

  meet.read(entries_file, meet.read_plan(events_file, rules), keep_fastest)
}

fn run(options: Options) -> Outcome {
  claim never uses programs
  claim never uses files except [files.read]

  // If either file can't be used, or a left-out line can't be reported, nothing at all is printed.
  claim if result is :unreadable | :bad_entries | :bad_events | :report_lost { io.printed() == [] }

  spec chosen = Rules {
    lanes: options.lanes,
    circle_heats: options.circle,
    min_heat: options.min_heat,
  }

  // What's printed is the sheet for the files that were named and the organizer's settings.
  claim if result is :printed | :small_heats {
    any read_meet(entered, listed, given, keep_fastest) returned read {
      given == chosen
        and keep_fastest == options.keep_fastest
        and (any read_file(path) returned contents {
          path == options.file.path() and contents == entered
        })
        and (listed is none) == (options.events is none)
        and (if options.events is some(events) {
          any read_file(path) returned contents {
            path == events.path() and listed is some(file) and contents == file
          }
        })
        and io.printed()
          == sheet.format(
            meet.seed(read.events, options.draw),
            chosen,
            options.draw,
            listed is not none,
          ).bytes
        and (result is :small_heats)
          == meet.seed(read.events, options.draw).any(event => event.misses_minimum)
    }
  }

  // The entries that were left out are reported once, before the sheet, if the files are good.
  claim report_left_out.calls.size <= 1
  claim before io.with_stdout(_) { report_left_out returned _ }
  claim before report_left_out(reported) {
    last read_meet returned read and reported == read.left_out
  }

  // So are the look-alikes, after those.
  claim warn_of_look_alikes.calls.size <= 1
  claim before io.with_stdout(_) { warn_of_look_alikes returned _ }
  claim before warn_of_look_alikes(found) {
    report_left_out returned _ and last read_meet returned read and found == read.look_alikes
  }

  // There's only no sheet if a file can't be read, a file is refused or writing fails.
  claim (result is :unreadable) == (io.reader_or_stdin failed _ or io.Reader.read_all failed _)
  claim (result is :bad_events) == meet.read_plan failed _
  claim (result is :bad_entries) == meet.read failed _
  claim (result is :report_lost) == report_left_out failed _
  claim (result is :output_lost) == io.with_stdout failed _

  (entries_file, events_file) = {
    (read_file(options.file.path()), options.events.map(events => read_file(events.path())))
  } catch e {
    warn("{e}")
    return :unreadable
  }

  rules = Rules { lanes: options.lanes, circle_heats: options.circle, min_heat: options.min_heat }
  accepted = read_meet(entries_file, events_file, rules, options.keep_fastest) catch e {
    match e {
      meet.BadEvents(bad) => {
        warn_of_problems(bad.problems, "events line")
        return :bad_events
      }
      meet.BadEntries(bad) => {
        warn_of_problems(bad.problems, "line")
        return :bad_entries
      }
    }
  }

  // These come first, since a reader that stops early, as `head` does, ends the program.
  report_left_out(accepted.left_out) catch _ {
    warn("a left-out line couldn't be reported, so no sheet was printed")
    return :report_lost
  }

  warn_of_look_alikes(accepted.look_alikes)

  seeded = meet.seed(accepted.events, options.draw)
  text = sheet.format(seeded, rules, options.draw, shows_settings: events_file is not none)
  io.with_stdout(print => print(text)) catch e {
    warn("the sheet is incomplete: {e}")
    return :output_lost
  }

  messages.warn_of_small_heats(seeded)
  if seeded.any(event => event.misses_minimum) { :small_heats } else { :printed }
}

// The library says that any FileOrDash may be standard output, but ours are only read.
fn print_help(lines: [LogLine]) {
  for line in lines {
    Console.print(line.replace("standard input or output", "standard input"))
  }
}

fn main() -> u8 {
  options = cli.read<Options>("heats", prints_help: false) catch e {
    if e.reason is not :help { return cli.report(e) }
    print_help(e.help)
    return 0
  }

  run(options).exit_code
}

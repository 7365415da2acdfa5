// The heats command: reads a swim meet's entries, and prints its heat sheet.
import cli
import io
import ./lanes { LaneCount }
import ./meet { Meet }
import ./messages { report_left_out, warn, warn_of_look_alikes, warn_of_problems }
import ./rules { HeatCount, HeatSize, Rules }
import ./seeding { SeededEvent }
import ./sheet

// Prints a swim meet's heat sheet. FILE is CSV, with the columns event, name, time and, if you
// like, team. Write a time as 28.50, 1:02.45 or NT.
data Options {
  file: cli.FileOrDash,
  lanes: LaneCount,         // how many lanes the pool has
  draw: Int,                // a whole number, from which ties are drawn
  events: cli.FileOrDash?,  // CSV with each event's own settings
  circle: HeatCount = 3,    // how many of each event's last heats are circle seeded
  min_heat: HeatSize = 3,   // the fewest swimmers that a heat should have
  keep_fastest: Bool,       // keep a swimmer's fastest entry in an event, and report the others
}
  where min_heat <= lanes, "the minimum heat size is impossible: set --min-heat to --lanes or less",
    not (file.text() == "-" and events is some(other) and other.text() == "-"),
    "the entries and --events can't both be standard input"

Options is cli.Cli { file as "FILE", events as "--events FILE" }

fn Options.rules(self) -> Rules {
  // The claims below call this too, so they wouldn't notice if it mixed up two options.
  claim result.lanes == @lanes and result.circle_heats == @circle and result.min_heat == @min_heat
  claim result.order is :slowest_first and result.limit is none

  Rules { lanes: @lanes, circle_heats: @circle, min_heat: @min_heat }
}

table Outcome | exit_code: u8 {
  printed     | 0
  bad_entries | 1
  bad_events  | 1
  unreadable  | 2
  small_heats | 3
  report_lost | 4
  output_lost | 4
}

fn run(options: Options) -> Outcome {
  claim never uses programs
  claim never uses files except [files.read]

  // It stops early just if a file can't be read or is refused, and then prints nothing at all.
  claim if result is :unreadable | :bad_entries | :bad_events { io.printed() == [] }
  claim (result is :unreadable) == (io.reader_or_stdin failed _ or io.Reader.read_all failed _)
  claim (result is :bad_events) == meet.read_plan failed _
  claim (result is :bad_entries) == meet.read failed _

  // Otherwise the meet that was read is published once, and nothing else prints or reports.
  claim if result is not :unreadable | :bad_entries | :bad_events {
    last publish returned outcome and result == outcome
  }

  claim publish.calls.size <= 1
  claim before publish(published, given) {
    given == options
      and last read_meet(named) returned read
      and named == options
      and published == read
  }

  claim never uses Stdout except [publish]
  claim never uses report_left_out except [publish]
  claim never uses warn_of_look_alikes except [publish]

  accepted = read_meet(options) catch e {
    match e {
      io.Error(error) => {
        warn("{error}")
        return :unreadable
      }
      meet.BadEvents(bad) => {
        warn_of_problems(bad.problems, "events line")
        return :bad_events
      }
      meet.BadEntries(bad) => {
        warn_of_problems(bad.problems, "line")
        return :bad_entries
      }
    }
  }

  publish(accepted, options)
}

// The entries aren't checked unless the events file, if there is one, is good.
fn read_meet(options: Options) -> Meet {
  // The meet comes from the files that were named and the organizer's settings.
  claim if succeeds {
    any read_files(named) returned read {
      plan = meet.read_plan(read.events, options.rules())
      named == options and result == meet.read(read.entries, plan, options.keep_fastest)
    }
  }

  given = read_files(options)
  meet.read(given.entries, meet.read_plan(given.events, options.rules()), options.keep_fastest)
}

data Files { entries: List<u8>, events: List<u8>? }

// Both are read before either is checked.
fn read_files(options: Options) -> Files {
  claim if succeeds {
    was_read(options.file, result.entries)
      and (result.events is none) == (options.events is none)
      and if options.events is some(file) and result.events is some(contents) {
        was_read(file, contents)
      }
  }

  Files {
    entries: read_file(options.file.path()),
    events: options.events.map(events => read_file(events.path())),
  }
}

spec fn was_read(file: cli.FileOrDash, contents: [u8]) -> Bool {
  any read_file(path) returned read { path == file.path() and read == contents }
}

// Reads standard input if there's no path.
fn read_file(path: Path?) -> List<u8> { io.reader_or_stdin(path).read_all() }

// Reports on the entries, and then prints the sheet. The reports come first, since a reader that
// stops early, as `head` does, ends the program.
fn publish(accepted: Meet, options: Options) -> Outcome {
  // The entries that were left out are reported once, and so are the look-alikes, after those.
  claim report_left_out.calls.size <= 1 and warn_of_look_alikes.calls.size <= 1
  claim before report_left_out(reported) { reported == accepted.left_out }
  claim before warn_of_look_alikes(found) {
    report_left_out returned _ and found == accepted.look_alikes
  }

  claim before io.with_stdout(_) {
    report_left_out returned _ and warn_of_look_alikes returned _
  }

  // There's only no sheet if writing fails, and nothing is printed once a report is lost.
  claim (result is :report_lost) == report_left_out failed _
  claim (result is :output_lost) == io.with_stdout failed _
  claim if result is :report_lost { io.printed() == [] }

  // Otherwise what's printed is this meet's sheet.
  claim if result is not :report_lost | :output_lost {
    events = meet.seed(accepted.events, options.draw)
    io.printed()
        == sheet.format(events, options.rules(), options.draw, options.events is not none).bytes
      and result == if events.any(event => event.misses_minimum) { :small_heats } else { :printed }
  }

  report_left_out(accepted.left_out) catch _ {
    warn("a left-out line couldn't be reported, so no sheet was printed")
    return :report_lost
  }

  warn_of_look_alikes(accepted.look_alikes)
  print_sheet(meet.seed(accepted.events, options.draw), options)
}

fn print_sheet(seeded: [SeededEvent], options: Options) -> Outcome {
  shows_settings = options.events is not none
  text = sheet.format(seeded, options.rules(), options.draw, shows_settings)
  io.with_stdout(print => print(text)) catch e {
    warn("the sheet is incomplete: {e}")
    return :output_lost
  }

  messages.warn_of_small_heats(seeded)
  if seeded.any(event => event.misses_minimum) { :small_heats } else { :printed }
}

// The library says that any FileOrDash may be standard output, but ours are only read.
fn print_help(lines: [LogLine]) {
  for line in lines {
    Console.print(line.replace("standard input or output", "standard input"))
  }
}

fn main() -> u8 {
  options = cli.read<Options>("heats", prints_help: false) catch e {
    if e.reason is not :help { return cli.report(e) }
    print_help(e.help)
    return 0
  }

  run(options).exit_code
}

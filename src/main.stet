// The heats command: reads a swim meet's entries, and prints its heat sheet.
import cli
import io
import ./heats { HeatCount, HeatSize, Rules }
import ./lanes { LaneCount }
import ./meet
import ./sheet

// Prints a swim meet's heat sheet. FILE is CSV, with the columns event, name, time and, if you
// like, team. Write a time as 28.50, 1:02.45 or NT.
data Options {
  file: cli.FileOrDash,
  lanes: LaneCount,        // how many lanes the pool has
  draw: Int,               // any number, from which ties are drawn
  circle: HeatCount = 3,   // how many of each event's last heats are circle seeded
  min_heat: HeatSize = 3,  // the fewest swimmers that a heat should have
} where min_heat <= lanes, "the minimum heat size is impossible: set --min-heat to --lanes or less"

Options is cli.Cli { file as "FILE" }

table Outcome | exit_code: u8 {
  printed     | 0
  bad_entries | 1
  unreadable  | 2
  small_heats | 3
  output_lost | 4
}

fn warn(message: Str) { io.print_error("heats: {message}") }

fn run(options: Options) -> Outcome {
  claim never uses programs
  claim never uses files except [files.read]

  // If the entries can't be used, nothing at all is printed.
  claim if result is :unreadable | :bad_entries { io.printed() == [] }

  spec chosen = Rules {
    lanes: options.lanes,
    circle_heats: options.circle,
    min_heat: options.min_heat,
  }

  // What's printed is the sheet for the entries that were read and the organizer's settings.
  claim if result is :printed | :small_heats {
    any meet.read(entered, given) returned read {
      given == chosen
        and (any io.Reader.read_all(_, _) returned contents { contents == entered })
        and io.printed() == sheet.format(meet.seed(read, options.draw), chosen, options.draw).bytes
        and (result is :small_heats)
          == meet.seed(read, options.draw).any(event => event.misses_minimum)
    }
  }

  // There's only no sheet if the file can't be read, its entries are refused or printing fails.
  claim (result is :unreadable) == (io.reader_or_stdin failed _ or io.Reader.read_all failed _)
  claim (result is :bad_entries) == meet.read failed _
  claim (result is :output_lost) == io.with_stdout failed _

  file = io.reader_or_stdin(options.file.path()).read_all() catch e {
    warn("{e}")
    return :unreadable
  }

  rules = Rules { lanes: options.lanes, circle_heats: options.circle, min_heat: options.min_heat }
  events = meet.read(file, rules) catch bad {
    for problem in bad.problems { warn("line {problem.line}: {problem.message}") }
    warn("no sheet was printed")
    return :bad_entries
  }

  seeded = meet.seed(events, options.draw)
  io.with_stdout(print => print(sheet.format(seeded, rules, options.draw))) catch e {
    warn("the sheet is incomplete: {e}")
    return :output_lost
  }

  small = seeded.filter(event => event.misses_minimum)
  for event in small { warn("{event.title}: {sheet.describe_shortfall(event)}") }

  if small.is_empty() { :printed } else { :small_heats }
}

fn main() -> u8 {
  options = cli.read<Options>("heats") catch e { return cli.report(e) }
  run(options).exit_code
}

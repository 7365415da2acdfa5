// Writes the command's messages to standard error. A message is only its words: the prefix and the
// line's end are added as it's written.
import io
import ./look_alikes { LookAlike }
import ./repeats { LeftOut }
import ./rows { Problem }
import ./seeding { SeededEvent }
import ./sheet

const prefix = "heats: "

// A failed write is ignored.
pub fn warn(message: Str) { io.print_error("{prefix}{message}") }

pub data ReportLost {}

// Unlike `warn`, this escapes nothing, so the message mustn't have a control character.
fn warn_or_fail(message: Str) {
  if Stderr.write(whole_line(message)) is :failed(_) { fail ReportLost {} }
}

fn whole_line(message: Str) -> Text { "{prefix}{message}\n" }

// `place` is what comes before each line number, and says which file was refused.
pub fn warn_of_problems(problems: [Problem], place: Str) {
  for problem in problems { warn("{place} {problem.line}: {problem.message}") }
  warn("no sheet was printed")
}

// A report is the only sign that a line was left out, so this fails if one can't be written.
pub fn report_left_out(left_out: [LeftOut]) {
  // Each is reported once, in order, and nothing else is.
  claim if succeeds { Stderr.write.calls.size == left_out.size }
  claim before Stderr.write(report) {
    report == whole_line(describe_left_out(left_out[Stderr.write.calls.size])).bytes
  }

  // It succeeds just if standard error took every report.
  claim succeeds == every Stderr.write(_) returned outcome { outcome is :done }

  for gone in left_out { warn_or_fail(describe_left_out(gone)) }
}

// The name needs no escaping, since one with a control character is refused.
fn describe_left_out(gone: LeftOut) -> Text {
  (line, name) = (gone.entry.line, gone.entry.entrant.name)
  "line {line}: left out {name}, since line {gone.kept_line} is kept"
}

pub fn warn_of_look_alikes(found: [LookAlike]) {
  // Each gets one warning, in order.
  claim warn.calls.size == found.size
  claim before warn(message) { message == describe_look_alike(found[warn.calls.size]) }

  for alike in found { warn(describe_look_alike(alike)) }
}

fn describe_look_alike(alike: LookAlike) -> Text {
  "line {alike.line}: {alike.name} may be the swimmer on line {alike.earlier_line}"
}

pub fn warn_of_small_heats(events: [SeededEvent]) {
  for event in events {
    if event.misses_minimum { warn("{event.title}: {sheet.describe_shortfall(event)}") }
  }
}

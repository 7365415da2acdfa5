// Reads, orders and writes entry times.

// A time in hundredths of a second. One under 8.00 seconds is a slip, such as 1.02 for 1:02.00.
pub type Time = Int where it >= 800

pub data NotATime {}
pub data TooFast {}

// Reads a time such as 28.50 or 1:02.45. Returns none for NT or a blank, which mean no time.
pub fn parse(text: Str) -> Time? {
  // However it's written, no time under 8.00 seconds is accepted.
  claim if succeeds and result is some(time) { time >= 800 }

  if text.is_empty() or text.equals_no_case_ascii("NT") { return none }
  hundredths = parse_hundredths(text) else fail NotATime {}
  time = Time.of(hundredths) else fail TooFast {}
  time
}

// Refuses what could be a slip for another time: 28:50 for 28.50, and 102.45 for 1:02.45.
fn parse_hundredths(text: Str) -> Int? {
  (whole, decimals) = text.cut('.')
  (minutes, some(seconds)) = whole.cut(':') else {
    if whole.size > 2 { return none }
    return try whole.parse_digits(10) * 100 + try parse_decimals(decimals else "0")
  }

  whole_seconds = try seconds.parse_digits(10)
  if seconds.size != 2 or whole_seconds >= 60 { return none }
  past_the_minute = whole_seconds * 100 + try parse_decimals(try decimals)
  whole_minutes = try minutes.parse_digits(10)
  (try whole_minutes.checked_mul(6000)).checked_add(past_the_minute)
}

// A spreadsheet drops trailing zeros, so one decimal is allowed, and means tenths.
fn parse_decimals(digits: Str) -> Int? {
  if digits.is_empty() or digits.size > 2 { return none }
  digits.pad_end(2, '0').parse_digits(10)
}

// The faster time has the lower key. No time comes after every time, since false sorts before true.
pub fn sort_key(time: Time?) -> SortKey { (time is none, time else 0) }

pub type SortKey = (Bool, Int)

pub fn format(time: Time?) -> Text {
  hundredths = time else return "NT"
  minutes = hundredths / 6000
  seconds = hundredths / 100 % 60
  decimals = (hundredths % 100).zero_pad(2)
  if minutes == 0 { "{seconds}.{decimals}" } else { "{minutes}:{seconds.zero_pad(2)}.{decimals}" }
}

// The time on the sheet is the one that the swimmer was seeded by.
pub proof fn reads_back(time: Time?) {
  claim parse(format(time)) == time

  if time is some(hundredths) {
    spec text = format(time)
    spec minutes = hundredths / 6000
    spec seconds = hundredths / 100 % 60
    spec decimals = zero_padded(hundredths % 100, 2)
    number_reads_back(minutes, 0)
    number_reads_back(seconds, 0)
    number_reads_back(seconds, 2)
    number_reads_back(hundredths % 100, 2)
    prove decimals.size == 2
    spec whole = if minutes == 0 {
      decimal(seconds)
    } else {
      decimal(minutes) + [':'] + zero_padded(seconds, 2)
    }

    prove text.bytes == whole + ['.'] + decimals
    prove not whole.has('.')
    prove text.cut('.').0 == whole and text.cut('.').1 is some(rest) and rest == decimals
    prove parse_decimals(text.cut('.').1 else "0") == hundredths % 100
  }
}

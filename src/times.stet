// Reads a time in each of the formats that a log may use.
import time
import zone { LocalTime, Zone }
import ./blanks { next_blank }

pub type Format = rfc3339 | epoch_s | epoch_ms | epoch_us | epoch_ns | datetime

// If `cli` read this as a choice, it would take epoch_s as well as epoch-s.
pub Format is Shown, FromText {
  misfit = "has to be one of rfc3339, epoch-s, epoch-ms, epoch-us, epoch-ns or datetime"
  fn text(self) -> Text { @name.replace("_", "-") }
  fn read(text: Str) -> Format? { Format.all.first_where(format => format.text() == text) }
}

// The size of "2020-01-31 23:59:59".
pub const datetime_bytes = 19

// All of `text` has to be the time. `local` is the zone of a datetime that has none of its own,
// and `rest` is what follows it in a line of text, whose first word may say more about it.
pub fn parse(text: [u8], format: Format, local: read Zone? = none, rest: [u8] = "") -> Moment? {
  claim if format is not :rfc3339 | :datetime and result is some(moment) {
    Moment.from_seconds(946_684_800) <= moment < Moment.from_seconds(7_258_118_400)
  }

  // No zone is ever assumed.
  claim if format is :datetime and local is none and result is not none { ends_with_zone(text) }

  match format {
    :rfc3339 => time.parse(text)
    :epoch_s => parse_count(text, 1)
    :epoch_ms => parse_count(text, 1000)
    :epoch_us => parse_count(text, 1_000_000)
    :epoch_ns => parse_count(text, 1_000_000_000)
    :datetime => parse_datetime(text, local, rest)
  }
}

spec fn ends_with_zone(text: [u8]) -> Bool {
  text.last() == 'Z' or any at in datetime_bytes..text.size { text[at] is '+' | '-' }
}

// Whatever a count's own unit is, no other reads it.
pub proof fn one_unit_reads(text: [u8], first: Format, second: Format) {
  require first is not :rfc3339 | :datetime and second is not :rfc3339 | :datetime
  claim first == second or parse(text, first) is none or parse(text, second) is none
}

// Nothing that follows a time makes it earlier, or changes whether it can be read.
pub proof fn next_word_only_delays(text: [u8], format: Format, local: read Zone?, rest: [u8]) {
  claim match (parse(text, format, local), parse(text, format, local, rest)) {
    (some(alone), some(followed)) => alone <= followed
    (none, none) => true
    else => false
  }
}

type PerSecond = Int where 1 <= it <= 1_000_000_000

// The units are a thousand times apart, so no count falls between these in two of them.
const start_of_2000 = 946_684_800
const start_of_2200 = 7_258_118_400

fn parse_count(text: [u8], per_second: PerSecond) -> Moment? {
  (whole, fraction) = text.cut('.')
  count = try whole.parse_digits(10)
  seconds = count / per_second
  if not (start_of_2000 <= seconds < start_of_2200) { return none }

  millionths = if fraction is some(digits) { try parse_millionths(digits) } else { 0 }
  Moment.from_seconds(seconds) + 1us * ((count % per_second * 1_000_000 + millionths) / per_second)
}

const decimal_digit = ascii_set("0123456789")

// A datetime is a clock's reading, then perhaps a fraction, then perhaps a zone of its own.
fn parse_datetime(text: [u8], local: read Zone?, rest: [u8]) -> Moment? {
  (wall, is_leap_second) = try parse_clock(text)
  (fraction, own_zone) = try cut_fraction(text[datetime_bytes..])
  (alone, with_word): (Moment, Moment?) = if own_zone.is_empty() {
    (latest_moment(wall, try local), moment_with_next_word(wall, rest, try local))
  } else {
    (try moment_in_zone(wall, own_zone), none)
  }

  leap = if is_leap_second { try time_to_leap_second(alone) } else { 0s }

  // The word may just begin the message, so the reading that keeps the record longest counts.
  max(alone, with_word else alone) + leap + fraction
}

// Reads the date and the time of day that begin `text`, and says whether its second is 60. A
// `LocalTime` has no such second, so it's then the beginning of that minute.
fn parse_clock(text: [u8]) -> (LocalTime, Bool)? {
  if text.size < datetime_bytes or text[10] is not ' ' | 'T' { return none }
  is_leap_second = text[16..datetime_bytes] == ":60"
  clock = try time.TimeOfDay.parse(text[11..if is_leap_second { 16 } else { datetime_bytes }])
  (LocalTime { date: try time.Date.parse(text[..10]), time: clock }, is_leap_second)
}

// Returns the fraction of a second that begins `text`, if any, and the rest of the text.
fn cut_fraction(text: [u8]) -> (Duration, [u8])? {
  if text is not ['.' | ',', ..] { return (0s, text) }
  end = text.skip(1, decimal_digit)
  (1us * try parse_millionths(text[1..end]), text[end..])
}

// Returns none unless this minute is the last of a UTC day, since no other has a second 60.
fn time_to_leap_second(minute: Moment) -> Duration? {
  if minute + 1m == (minute + 1m).round_down(24h) { 1m } else { none }
}

// Returns the moment if `rest` begins with exactly one space and a word that's part of the time, as
// a zone or PM. Most words are neither, and their first letter shows that.
inline fn moment_with_next_word(wall: LocalTime, rest: [u8], local: Zone) -> Moment? {
  match rest {
    [' ', '+' | '-' | 'Z', ..] => moment_in_zone(wall, rest[1..next_blank(rest, 1)])
    [' ', 'P', 'M', ..] | [' ', 'p', 'm', ..] if next_blank(rest, 1) == " PM".size =>
      afternoon_moment(wall, local)
    else => none
  }
}

// Returns none unless PM would make this hour a later one.
fn afternoon_moment(wall: LocalTime, local: Zone) -> Moment? {
  if not (1 <= wall.time.hour <= 11) { return none }
  latest_moment(LocalTime { ..wall, time: wall.time.plus(12h) }, local)
}

fn moment_in_zone(wall: LocalTime, zone_text: [u8]) -> Moment? {
  ahead = try parse_zone(zone_text)
  wall.date.at(wall.time) - ahead
}

// If the clocks show a time twice or skip it, the later moment keeps its record longest.
fn latest_moment(wall: LocalTime, local: Zone) -> Moment {
  match local.to_moment(wall) {
    :unique(moment) | :ambiguous(_, moment) | :skipped(_, moment) => moment
  }
}

// Reads a zone such as Z, +01:00, -0800 or +01, and returns how far it's ahead of UTC.
fn parse_zone(text: [u8]) -> Duration? {
  minute_digits = match text {
    ['Z'] => return 0s
    ['+' | '-', _, _] => "00".bytes
    ['+' | '-', _, _, _, _] | ['+' | '-', _, _, ':', _, _] => text.last_items(2)
    else => return none
  }

  (hours, minutes) = (try text[1..3].parse_digits(10), try minute_digits.parse_digits(10))
  if hours > 23 or minutes > 59 { return none }
  (1h * hours + 1m * minutes) * if text[0] == '-' { -1 } else { 1 }
}

// Reads the digits of a fraction. A cutoff is a whole microsecond, so dropping the finer ones never
// takes a time across it.
fn parse_millionths(digits: [u8]) -> Int? {
  if not digits.all(byte => byte.is_digit()) { return none }
  kept = digits.first_items(6)
  (try kept.parse_digits(10)) * 10.pow(6 - kept.size)
}

// Reads a time in each of the formats that a log may use.
import time

pub type Format = rfc3339 | epoch_s | epoch_ms | epoch_us | epoch_ns

// All of `text` has to be the time.
pub fn parse(text: [u8], format: Format) -> Moment? {
  match format {
    :rfc3339 => time.parse(text)
    :epoch_s => parse_count(text, 1)
    :epoch_ms => parse_count(text, 1000)
    :epoch_us => parse_count(text, 1_000_000)
    :epoch_ns => parse_count(text, 1_000_000_000)
  }
}

type PerSecond = Int where 1 <= it <= 1_000_000_000

// The units are a thousand times apart, so no count falls between these in two of them.
const start_of_2000 = 946_684_800
const start_of_2200 = 7_258_118_400

fn parse_count(text: [u8], per_second: PerSecond) -> Moment? {
  (whole, fraction) = text.cut('.')
  count = try whole.parse_digits(10)
  seconds = count / per_second
  if not (start_of_2000 <= seconds < start_of_2200) { return none }

  millionths = if fraction is some(digits) { try parse_millionths(digits) } else { 0 }
  Moment.from_seconds(seconds) + 1us * ((count % per_second * 1_000_000 + millionths) / per_second)
}

// Reads the digits of a fraction. A cutoff is a whole microsecond, so dropping the finer ones never
// takes a time across it.
fn parse_millionths(digits: [u8]) -> Int? {
  if not digits.all(byte => byte.is_digit()) { return none }
  kept = digits.first_items(6)
  (try kept.parse_digits(10)) * 10.pow(6 - kept.size)
}

// Reads the time that a record carries.
import json
import time

pub type Stamp =
  | dated(Moment)
  | undated
  // It has a zero byte, as a hole or a power cut leaves. Such a line may be parts of several
  // records, so no time in it speaks for the whole.
  | zeroed

const blank = ascii_set(" \t\r")
const byte_order_mark = "\u{feff}"

// `line` is a record without its newline. If it's a JSON object, its time is in `time_field`, and
// otherwise that's its first word.
pub fn stamp_of(line: [u8], time_field: Str) -> Stamp {
  claim if line.has(0) { result is :zeroed }

  if line.has(0) { return :zeroed }
  record = (line.strip_prefix(byte_order_mark) else line).trim_start_chars(blank)
  found = if record.starts_with("\{") {
    json_time(record, time_field)
  } else {
    leading_time(record)
  }

  if found is some(moment) { :dated(moment) } else { :undated }
}

fn leading_time(line: [u8]) -> Moment? { time.parse(line[..line.find_in(blank) else line.size]) }

fn json_time(line: [u8], time_field: Str) -> Moment? {
  // A chat message that was cut in the middle of a character doesn't spoil its record's time.
  document = (json.parse(line) catch _ { json.parse(line.utf8_lossy()) }) catch _ { return none }
  time.parse(try document.at(time_field).as_text())
}

// Reads the time that a record carries.
import json
import time

pub type Stamp =
  | dated(Moment)
  | undated
  // It has a zero byte, as a hole or a power cut leaves. Such a line may be parts of several
  // records, so no time in it speaks for the whole.
  | zeroed

const blank = ascii_set(" \t\r")
const byte_order_mark = "\u{feff}"

// `line` is a record without its newline. If it's a JSON object, its time is in `time_field`, and
// otherwise that's its first word.
pub fn stamp_of(line: [u8], time_field: Str) -> Stamp {
  claim if line.has(0) { result is :zeroed }

  if line.has(0) { return :zeroed }
  record = (line.strip_prefix(byte_order_mark) else line).trim_start_chars(blank)
  found = if record.starts_with("\{") {
    json_time(record, time_field)
  } else {
    leading_time(record)
  }

  if found is some(moment) { :dated(moment) } else { :undated }
}

fn leading_time(line: [u8]) -> Moment? { time.parse(line[..line.find_in(blank) else line.size]) }

fn json_time(line: [u8], time_field: Str) -> Moment? {
  // Nearly every record is strict JSON, where looking up one name is quicker than comparing all.
  document = json.parse(line) catch _ { return latest_json_time(line, time_field) }
  time.parse(try document.at(time_field).as_text())
}

// Neither a repeated name nor a chat message that was cut in the middle of a character spoils its
// record's time. If the time field itself is repeated, the latest keeps the record longest.
fn latest_json_time(line: [u8], time_field: Str) -> Moment? {
  options = json.Options { allow_duplicates: true, keep_deeper_raw: true }
  document = json.parse_with(line.utf8_lossy(), options) catch _ { return none }
  members = try document.root().as_object()
  times = members.filter_map(member => {
    if member.name == time_field { time.parse(try member.value.as_text()) } else { none }
  })

  times.max()
}

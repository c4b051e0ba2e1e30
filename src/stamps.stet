// Reads the time that a record carries.
import json
import time
import zone { Zone }
import ./blanks { blank, next_blank }
import ./non_finite { replace_non_finite }
import ./times { Format, datetime_bytes }

// How a log's records are written.
pub data Layout {
  time_format: Format = :rfc3339,
  time_zone: Zone? = none,           // for a datetime that has no zone of its own
  time_path: List<Text> = ["time"],  // the names that lead to a JSON record's time
  is_multiline: Bool = false,        // whether a record may have more than one line
}

pub type Stamp =
  | dated(Moment)
  | undated
  // It has a zero byte, as a hole or a power cut leaves. Such a line may be parts of several
  // records, so no time in it speaks for the whole.
  | zeroed
  // It belongs to the record before it. If there's none, it begins one that has no time.
  | continued

// JSON that's nested deeper than this is left unparsed, unless the path leads there.
const usual_depth = json.Options {}.max_depth

const byte_order_mark = "\u{feff}"

// `line` comes without its newline. If it's a JSON object, its time is at the layout's path,
// and otherwise that begins it.
pub fn stamp_of(line: [u8], layout: Layout) -> Stamp {
  claim if line.has(0) { result is :zeroed }
  claim if result is :continued { layout.is_multiline }
  claim if layout.is_multiline and not line.has(0) {
    (result is :dated(_) and line is not [' ' | '\t', ..]) or result is :continued
  }

  if line.has(0) { return :zeroed }
  if layout.is_multiline and line is [' ' | '\t', ..] { return :continued }
  record = (line.strip_prefix(byte_order_mark) else line).trim_start_chars(blank)
  found = if record.starts_with("\{") {
    json_time(record, layout)
  } else {
    leading_time(record, layout)
  }

  if found is some(moment) { return :dated(moment) }
  if layout.is_multiline { :continued } else { :undated }
}

fn leading_time(line: [u8], layout: Layout) -> Moment? {
  // This format is never in brackets, and is quicker to read directly.
  if layout.time_format is :rfc3339 { return time.parse(line[..next_blank(line, 0)]) }

  if line.starts_with("[") {
    return times.parse(line[1..try line.find(']')], layout.time_format, layout.time_zone)
  }

  if layout.time_format is :datetime and line.size >= datetime_bytes {
    end = next_blank(line, datetime_bytes)  // It may have a space inside it.
    return times.parse(line[..end], :datetime, layout.time_zone, line[end..])
  }

  times.parse(line[..next_blank(line, 0)], layout.time_format, layout.time_zone)
}

// Nearly every record is strict JSON, which is quicker to read. Any other is read leniently, and so
// is one whose path is too deep for the strict parser.
inline fn json_time(line: [u8], layout: Layout) -> Moment? {
  if layout.time_path.size > usual_depth { return lenient_json_time(line, layout) }
  document = json.parse(line) catch _ { return lenient_json_time(line, layout) }
  strict_json_time(document, layout)
}

// Strict JSON repeats no name, so one lookup finds a field.
fn strict_json_time(document: json.Doc, layout: Layout) -> Moment? {
  if layout.time_path is [name] { return time_in(document.at(name), layout) }
  latest_time_at(document.root(), layout.time_path, layout)
}

// A record's time isn't spoiled by a repeated name, a NaN, or a chat message that was cut in the
// middle of a character. The parser can't be told to accept NaN, so a line that it refuses gets one
// more try, with every NaN and infinity replaced.
fn lenient_json_time(line: [u8], layout: Layout) -> Moment? {
  finite_json_time(line, layout) catch _ {
    finite_json_time(try replace_non_finite(line), layout) catch _ { none }
  }
}

// Reads leniently, but fails on NaN and the infinities, as on any other invalid JSON.
fn finite_json_time(line: [u8], layout: Layout) -> Moment? {
  max_depth = max(usual_depth, layout.time_path.size)
  options = json.Options { max_depth, allow_duplicates: true, keep_deeper_raw: true }
  document = json.parse_with(line.utf8_lossy(), options)
  latest_time_at(document.root(), layout.time_path, layout)
}

// If a name on the path is repeated, the latest time keeps the record longest.
fn latest_time_at(node: json.Node, path: [Text], layout: Layout) -> Moment? {
  name = path.first() else return time_in(node, layout)
  members = try node.as_object()
  found = members.filter_map(member => {
    if member.name == name { latest_time_at(member.value, path[1..], layout) } else { none }
  })

  found.max()
}

inline fn time_in(node: json.Node, layout: Layout) -> Moment? {
  // This only saves time.
  if layout.time_format is :rfc3339 { return time.parse(try node.as_text()) }

  match node.value() {
    :text(text) | :number(text) => times.parse(text, layout.time_format, layout.time_zone)
    else => none
  }
}

// Reads the time that a record carries.
import json
import zone { Zone }
import ./times { Format, datetime_bytes }

// How a log's records are written.
pub data Layout {
  time_format: Format = :rfc3339,
  time_zone: Zone? = none,           // for a datetime that has no zone of its own
  time_path: List<Text> = ["time"],  // the names that lead to a JSON record's time
  is_multiline: Bool = false,        // whether a record may have more than one line
}

pub type Stamp =
  | dated(Moment)
  | undated
  // It has a zero byte, as a hole or a power cut leaves. Such a line may be parts of several
  // records, so no time in it speaks for the whole.
  | zeroed
  // It belongs to the record before it. If there's none, it begins one that has no time.
  | continued

const blank = ascii_set(" \t\r")
const byte_order_mark = "\u{feff}"

// `line` comes without its newline. If it's a JSON object, its time is at the layout's path,
// and otherwise that begins it.
pub fn stamp_of(line: [u8], layout: Layout) -> Stamp {
  claim if line.has(0) { result is :zeroed }
  claim if result is :continued { layout.is_multiline }
  claim if layout.is_multiline and not line.has(0) {
    (result is :dated(_) and line is not [' ' | '\t', ..]) or result is :continued
  }

  if line.has(0) { return :zeroed }
  if layout.is_multiline and line is [' ' | '\t', ..] { return :continued }
  record = (line.strip_prefix(byte_order_mark) else line).trim_start_chars(blank)
  found = if record.starts_with("\{") {
    json_time(record, layout)
  } else {
    leading_time(record, layout)
  }

  if found is some(moment) { return :dated(moment) }
  if layout.is_multiline { :continued } else { :undated }
}

fn leading_time(line: [u8], layout: Layout) -> Moment? {
  text = if layout.time_format is not :rfc3339 and line.starts_with("[") {
    line[1..try line.find(']')]
  } else {
    // A datetime may have a space inside it.
    from = if layout.time_format is :datetime { min(datetime_bytes, line.size) } else { 0 }
    line[..from + (line[from..].find_in(blank) else line.size - from)]
  }

  times.parse(text, layout.time_format, layout.time_zone)
}

fn json_time(line: [u8], layout: Layout) -> Moment? {
  // Nearly every record is strict JSON, where looking up one name is quicker than comparing all.
  document = json.parse_with(line, json_options(layout, allow_duplicates: false)) catch _ {
    return latest_json_time(line, layout)
  }

  var node = document.root()
  for name in layout.time_path { node = try node.get(name) }
  time_in(node, layout)
}

fn time_in(node: json.Node, layout: Layout) -> Moment? {
  match node.value() {
    :text(text) | :number(text) => times.parse(text, layout.time_format, layout.time_zone)
    else => none
  }
}

// Neither a repeated name nor a chat message that was cut in the middle of a character spoils its
// record's time. If a name on the path is repeated, the latest time keeps the record longest.
fn latest_json_time(line: [u8], layout: Layout) -> Moment? {
  options = json_options(layout, allow_duplicates: true)
  document = json.parse_with(line.utf8_lossy(), options) catch _ { return none }
  latest_time_at(document.root(), layout.time_path, layout)
}

fn latest_time_at(node: json.Node, path: [Text], layout: Layout) -> Moment? {
  name = path.first() else return time_in(node, layout)
  members = try node.as_object()
  found = members.filter_map(member => {
    if member.name == name { latest_time_at(member.value, path[1..], layout) } else { none }
  })

  found.max()
}

// What's nested deeper than usual is left unparsed, unless the path leads there.
fn json_options(layout: Layout, allow_duplicates: Bool) -> json.Options {
  max_depth = max(json.Options {}.max_depth, layout.time_path.size)
  json.Options { max_depth, allow_duplicates, keep_deeper_raw: true }
}

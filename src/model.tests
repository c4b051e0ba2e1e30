// A slow, plain model of one log and its readers, from README.md. It shares no code with the
// program.

// A test's clock starts on 2027-03-01, at 09:00 UTC.
pub table Time | text: Str              | in_berlin: Str        | seconds: Int  | hours_ago: Int {
  years_ago    | "2020-01-01T00:00:00Z" | "2020-01-01 01:00:00" | 1_577_836_800 | 62_000
  months_ago   | "2027-01-01T00:00:00Z" | "2027-01-01 01:00:00" | 1_798_761_600 | 1400
  nearly_month | "2027-01-30T12:00:00Z" | "2027-01-30 13:00:00" | 1_801_310_400 | 717
  yesterday    | "2027-02-28T00:00:00Z" | "2027-02-28 01:00:00" | 1_803_772_800 | 33
  future       | "2099-01-01T00:00:00Z" | "2099-01-01 01:00:00" | 4_070_908_800 | -600_000
}

table in_california(time: Time) -> Str {
  :years_ago    => "2019-12-31 16:00:00 -0800"
  :months_ago   => "2026-12-31 16:00:00 -08:00"
  :nearly_month => "2027-01-30 04:00:00 -0800"
  :yesterday    => "2027-02-27 16:00:00 -08"
  :future       => "2098-12-31 16:00:00 -0800"
}

// Every time is at 01:00 or 13:00 in Berlin.
fn in_12_hours(time: Time) -> Text {
  time.in_berlin.replace(" 01:00:00", " 01:00:00 AM").replace(" 13:00:00", " 01:00:00 PM")
}

// How a log writes its times, and the options that read them.
pub table Style | options: Str {
  rfc3339       | ""
  seconds       | " --time-format epoch-s"
  millis        | " --time-format epoch-ms"
  berlin        | " --time-format datetime --time-zone Europe/Berlin"
}

fn Style.spell(self, time: Time) -> Text {
  match self {
    :rfc3339 => time.text
    :seconds => "{time.seconds}"
    :millis => "{time.seconds}000"
    :berlin => time.in_berlin
  }
}

pub table Field | options: Str {
  time          | ""
  at            | " --time-field at"
  nested        | " --time-path meta.time"
}

// Each is one line.
pub type Entry =
  | text(Time)
  | zone_follows(Time)
  | pm_follows(Time)
  | indented(Time)
  | object(time: Time?, at: Time?)
  | nested(Time)
  | repeats_time(first: Time?, second: Time?)
  | holds_nan(Time)
  | no_time
  | has_zero(Time)

fn Entry.line(self, style: Style, padding: Size) -> Text {
  filler = "x".repeat(padding)
  match self {
    :text(time) => "{style.spell(time)} {filler}\n"
    :zone_follows(time) if style is :berlin => "{in_california(time)} {filler}\n"
    :zone_follows(time) => "{style.spell(time)} -0800 {filler}\n"
    :pm_follows(time) if style is :berlin => "{in_12_hours(time)} {filler}\n"
    :pm_follows(time) => "{style.spell(time)} PM {filler}\n"
    :indented(time) => "\t{style.spell(time)} {filler}\n"
    :object(time, at) =>
      "\{{style.member("time", time)}{style.member("at", at)}\"text\":\"{filler}\"}\n"
    :nested(time) => "\{\"meta\":\{{style.member("time", time)}\"text\":\"{filler}\"}}\n"
    :repeats_time(first, second) => "\{{style.member("time", first)}\"time\":0,{style.member("time", second)}\"time\":\"{filler}\"}\n"
    :holds_nan(time) => "\{\"at\":NaN,{style.member("time", time)}\"{filler}\":[-Infinity]}\n"
    :no_time => "{filler}\n"
    :has_zero(time) => "{style.spell(time)} {filler}\u{0}\n"
  }
}

fn Style.member(self, name: Str, time: Time?) -> Text {
  if time is some(known) { "\"{name}\":\"{@spell(known)}\"," } else { "" }
}

fn Entry.time(self, field: Field) -> Time? {
  match (self, field) {
    (:text(time) | :zone_follows(time) | :pm_follows(time) | :indented(time), _) => time
    (:nested(time), :nested) | (:holds_nan(time), :time) => time
    (:object(time, _), :time) | (:object(_, time), :at) => time
    (:repeats_time(first, second), :time) => later(first, second)
    else => none
  }
}

fn later(first: Time?, second: Time?) -> Time? {
  (some(a), some(b)) = (first, second) else return first else second
  if a.hours_ago < b.hours_ago { a } else { b }
}

pub data Trim {
  keeps_an_hour: Bool = false,
  field: Field = :time,
  is_multiline: Bool = false,
  drops_undated: Bool = false,
  allows_no_readers: Bool = false,
  is_dry_run: Bool = false,
}

fn Trim.keep_hours(self) -> Int {
  if @keeps_an_hour { 1 } else { 720 }
}

pub fn Trim.arguments(self, style: Style) -> Text {
  var all = "trim chat --keep {@keep_hours()}h{style.options}{@field.options}"
  if @is_multiline { all.add(" --multiline") }
  if @drops_undated { all.add(" --drop-undated") }
  if @allows_no_readers { all.add(" --allow-no-readers") }
  if @is_dry_run { all.add(" --dry-run") }
  all
}

// A place at or beside the end of one of the lines, counted from the last.
pub data Place { lines_back: u8, nudge: Nudge = 0 }
pub type Nudge = Int where -1 <= it <= 1

// What a command has to do. Each line that it prints has to begin with one of `lines`, in order.
pub data Expected { exit_code: Int = 0, lines: List<Text> = [] }

const refused = Expected { exit_code: 1 }

data Written { entry: Entry, end: Size }
data Record { time: Time?, end: Size }

pub type Model {
  pub readonly style: Style,
  written: List<Written> = [],
  unwritten: Text = "",  // the rest of the last line
  positions: Map<Text, Size> = Map(),
  pub readonly contents: Text = "",  // as it was written, with no hole
  pub readonly start: Size = 0,
}

pub fn Model.new(style: Style = :rfc3339) -> Model { Model { style } }

// Returns the bytes to append. If the line is left unfinished, the next call finishes it.
pub fn Model.append(edit self, entry: Entry, padding: Size, is_finished: Bool = true) -> Text {
  var added = @unwritten + entry.line(@style, padding)
  @written.push(Written { entry, end: @contents.size + added.size })
  @unwritten = if is_finished { "" } else { "\n" }
  added.truncate(added.size - @unwritten.size)
  @contents.add(added)
  added
}

pub fn Model.offset_of(self, place: Place) -> Size {
  ends: List<Int> = [0] + @written.map(line => Int(line.end))
  max(ends[ends.size - 1 - place.lines_back % ends.size] + place.nudge, 0)
}

pub fn Model.position_of(self, reader: Str) -> Size? { @positions.get(reader) }

pub fn Model.register(edit self, reader: Str) -> Expected {
  Expected { lines: ["{@positions.get_or_insert(reader, @start)}\n"] }
}

pub fn Model.register_from_end(edit self, reader: Str) -> Expected {
  last = @written.last_where(line => @start < line.end <= @contents.size)
  Expected { lines: ["{@positions.get_or_insert(reader, last?.end else @start)}\n"] }
}

pub fn Model.save(edit self, reader: Str, offset: Size) -> Expected {
  if not @positions.has(reader) or offset < @start or offset > @contents.size { return refused }
  @positions[reader] = offset
  Expected {}
}

pub fn Model.unregister(edit self, reader: Str) -> Expected {
  if @positions.swap_remove(reader) is none { refused } else { Expected {} }
}

// The log's folder in .logtrim is removed. That doesn't change which records survive.
pub fn Model.forget_readers(edit self) { @positions.clear() }

fn Model.surviving_records(self, trim: Trim, style: Style) -> List<Record> {
  // An RFC 3339 time is a datetime too.
  is_readable = style == @style or (style is :berlin and @style is :rfc3339)
  var records = List<Record>()
  for line in @written.filter(line => @start < line.end <= @contents.size) {
    time = if is_readable { line.entry.time(trim.field) } else { none }
    if not trim.is_multiline or (time is not none and line.entry is not :indented(_)) {
      records.push(Record { time, end: line.end })
    } else if line.entry is :has_zero(_) or records.is_empty() {
      records.push(Record { time: none, end: line.end })
    } else {
      records[records.size - 1].end = line.end
    }
  }

  records
}

// `style` is the one that the trim is told, which may not be the log's.
pub fn Model.trim(edit self, trim: Trim, style: Style) -> Expected {
  if @positions.is_empty() and not trim.allows_no_readers { return refused }
  surviving = @surviving_records(trim, style)

  var expired_end = @start
  for record in surviving {
    match record.time {
      some(time) => if time.hours_ago > trim.keep_hours() {
        expired_end = record.end
      } else {
        break
      }
      none => if not trim.drops_undated { break }
    }
  }

  // The last record is judged like any other, but stays.
  may_grow = trim.is_multiline and surviving.last()?.end == expired_end
  if may_grow {
    expired_end = surviving.get(surviving.size - 2)?.end else @start
  }

  var start = @start
  for record in surviving {
    is_read = @positions.all((_, position) => record.end <= position)
    if is_read and record.end <= expired_end { start = record.end }
  }

  has_no_times = surviving.all(record => record.time is none)
  next = surviving.first_where(record => record.end > expired_end)
  (stop, is_stuck) = match next.map(record => record.time) {
    _ if may_grow => ("before the last record, which may still grow", false)
    none => ("after the last whole record", false)
    some(none) =>
      ("before a record whose time can't be read", has_no_times or not trim.drops_undated)
    some(some(time)) => ("before a record from {time.text}", false)
  }

  // The simulated disk stores every byte but a zero.
  freed = @contents.bytes[@start..start].count(byte => byte != 0)
  var lines: List<Text> = [
    if trim.is_dry_run { "chat: would free about " } else { "chat: freed {freed} bytes" },
    "  first surviving offset {if trim.is_dry_run { "would be" } else { "is" }} {start} (was {@start})\n",
    "  expired records end at {expired_end}, {stop}\n",
  ]

  for (position, name) in @positions.map((name, position) => (position, name)).sorted() {
    unread = expired_end - position
    if unread > 0 {
      lines.push("  held back by {name} at {position}: {unread} bytes ")
    }
  }

  if not trim.is_dry_run { @start = start }
  Expected { exit_code: if is_stuck { 1 } else { 0 }, lines }
}

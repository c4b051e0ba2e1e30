// A slow, plain model of one log and its readers, from README.md. It shares no code with the
// program.

// A test's clock starts on 2027-03-01.
pub table Time | text: Str              | hours_ago: Int {
  years_ago    | "2020-01-01T00:00:00Z" | 62_000
  months_ago   | "2027-01-01T00:00:00Z" | 1400
  yesterday    | "2027-02-28T00:00:00Z" | 33
  future       | "2099-01-01T00:00:00Z" | -600_000
}

pub type Entry =
  | text(Time)
  | object(time: Time?, at: Time?)
  | repeats_time(first: Time?, second: Time?)
  | no_time
  | has_zero(Time)

fn Entry.line(self, padding: Size) -> Text {
  filler = "x".repeat(padding)
  match self {
    :text(time) => "{time.text} {filler}\n"
    :object(time, at) => "\{{member("time", time)}{member("at", at)}\"text\":\"{filler}\"}\n"
    :repeats_time(first, second) =>
      "\{{member("time", first)}\"time\":0,{member("time", second)}\"time\":\"{filler}\"}\n"
    :no_time => "{filler}\n"
    :has_zero(time) => "{time.text} {filler}\u{0}\n"
  }
}

fn member(name: Str, time: Time?) -> Text {
  if time is some(known) { "\"{name}\":\"{known.text}\"," } else { "" }
}

fn Entry.time(self, trim: Trim) -> Time? {
  match self {
    :text(time) => time
    :object(time, at) => if trim.reads_at { at } else { time }
    :repeats_time(first, second) => if trim.reads_at { none } else { later(first, second) }
    :no_time | :has_zero(_) => none
  }
}

fn later(first: Time?, second: Time?) -> Time? {
  (some(a), some(b)) = (first, second) else return first else second
  if a.hours_ago < b.hours_ago { a } else { b }
}

pub data Trim {
  keeps_an_hour: Bool = false,
  reads_at: Bool = false,
  drops_undated: Bool = false,
  allows_no_readers: Bool = false,
  is_dry_run: Bool = false,
}

fn Trim.keep_hours(self) -> Int {
  if @keeps_an_hour { 1 } else { 720 }
}

pub fn Trim.arguments(self) -> Text {
  var all = "trim chat --keep {@keep_hours()}h"
  if @reads_at { all.add(" --time-field at") }
  if @drops_undated { all.add(" --drop-undated") }
  if @allows_no_readers { all.add(" --allow-no-readers") }
  if @is_dry_run { all.add(" --dry-run") }
  all
}

// A place at or beside the end of one of the records, counted from the last.
pub data Place { records_back: u8, nudge: Nudge = 0 }
pub type Nudge = Int where -1 <= it <= 1

// What a command has to do. Each line that it prints has to begin with one of `lines`, in order.
pub data Expected { exit_code: Int = 0, lines: List<Text> = [] }

const refused = Expected { exit_code: 1 }

data Written { entry: Entry, end: Size }

pub type Model {
  written: List<Written> = [],
  unwritten: Text = "",  // the rest of the last record
  positions: Map<Text, Size> = Map(),
  pub readonly contents: Text = "",  // as it was written, with no hole
  pub readonly start: Size = 0,
}

pub fn Model.new() -> Model { Model {} }

// Returns the bytes to append. If the record is left unfinished, the next call finishes it.
pub fn Model.append(edit self, entry: Entry, padding: Size, is_finished: Bool = true) -> Text {
  var added = @unwritten + entry.line(padding)
  @written.push(Written { entry, end: @contents.size + added.size })
  @unwritten = if is_finished { "" } else { "\n" }
  added.truncate(added.size - @unwritten.size)
  @contents.add(added)
  added
}

pub fn Model.offset_of(self, place: Place) -> Size {
  ends: List<Int> = [0] + @written.map(record => Int(record.end))
  max(ends[ends.size - 1 - place.records_back % ends.size] + place.nudge, 0)
}

pub fn Model.position_of(self, reader: Str) -> Size? { @positions.get(reader) }

pub fn Model.register(edit self, reader: Str) -> Expected {
  Expected { lines: ["{@positions.get_or_insert(reader, @start)}\n"] }
}

pub fn Model.save(edit self, reader: Str, offset: Size) -> Expected {
  if not @positions.has(reader) or offset < @start or offset > @contents.size { return refused }
  @positions[reader] = offset
  Expected {}
}

pub fn Model.unregister(edit self, reader: Str) -> Expected {
  if @positions.swap_remove(reader) is none { refused } else { Expected {} }
}

// The log's folder in .logtrim is removed. That doesn't change which records survive.
pub fn Model.forget_readers(edit self) { @positions.clear() }

pub fn Model.trim(edit self, trim: Trim) -> Expected {
  if @positions.is_empty() and not trim.allows_no_readers { return refused }
  surviving = @written.filter(record => @start < record.end <= @contents.size)

  var expired_end = @start
  for record in surviving {
    match record.entry.time(trim) {
      some(time) => if time.hours_ago > trim.keep_hours() {
        expired_end = record.end
      } else {
        break
      }
      none => if not trim.drops_undated { break }
    }
  }

  var start = @start
  for record in surviving {
    is_read = @positions.all((_, position) => record.end <= position)
    if is_read and record.end <= expired_end { start = record.end }
  }

  has_no_times = surviving.all(record => record.entry.time(trim) is none)
  next = surviving.first_where(record => record.end > expired_end)
  (stop, is_stuck) = match next.map(record => record.entry.time(trim)) {
    none => ("after the last whole record", false)
    some(none) =>
      ("before a record whose time can't be read", has_no_times or not trim.drops_undated)
    some(some(time)) => ("before a record from {time.text}", false)
  }

  // The simulated disk stores every byte but a zero.
  freed = @contents.bytes[@start..start].count(byte => byte != 0)
  var lines: List<Text> = [
    if trim.is_dry_run { "chat: would free about " } else { "chat: freed {freed} bytes" },
    "  first surviving offset {if trim.is_dry_run { "would be" } else { "is" }} {start} (was {@start})\n",
    "  expired records end at {expired_end}, {stop}\n",
  ]

  for (position, name) in @positions.map((name, position) => (position, name)).sorted() {
    unread = expired_end - position
    if unread > 0 {
      lines.push("  held back by {name} at {position}: {unread} bytes ")
    }
  }

  if not trim.is_dry_run { @start = start }
  Expected { exit_code: if is_stuck { 1 } else { 0 }, lines }
}

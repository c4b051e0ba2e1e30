import tzdata

const new_year = Moment.from_seconds(1_798_761_600)  // 2027-01-01T00:00:00Z

test "a line's time is its first word" {
  line = each(
    "2027-01-01T00:00:00Z",
    "2027-01-01T00:00:00Z hello",
    "2027-01-01T00:00:00Z\thello",
    "2027-01-01T00:00:00Z\r",
    "2027-01-01T02:00:00.000+02:00 1999-01-01T00:00:00Z",
  )

  expect stamp_of(line, Layout {}) == :dated(new_year)
}

test "an object's time is in the chosen field, at its top level" {
  line = `{"old":{"at":"1999-01-01T00:00:00Z"},"at":"2027-01-01T00:00:00Z"}`
  expect stamp_of(line, Layout { time_path: ["at"] }) == :dated(new_year)
  expect stamp_of(line + "\r", Layout { time_path: ["at"] }) == :dated(new_year)
  expect stamp_of(line, Layout {}) == :undated
}

table Blank | text: Str {
  space     | " "
  tab       | "\t"
  cr        | "\r"
}

test "a record has its time however it's spaced, with or without a byte-order mark" (
  is_object: Bool,
  has_mark: Bool,
  gaps: [List<Blank>; 6],
) {
  tokens: List<Str> = if is_object {
    [`{`, `"time"`, `:`, `"2027-01-01T00:00:00Z"`, `}`]
  } else {
    ["2027-01-01T00:00:00Z", " hello"]
  }

  var line = if has_mark { "\u{feff}" } else { "" }
  for at, gap in gaps {
    for space in gap { line.add(space.text) }
    if tokens.get(at) is some(token) { line.add(token) }
  }

  expect stamp_of(line, Layout {}) == :dated(new_year)
}

test "a broken character in a message doesn't hide the time" {
  broken: List<u8> = each([0xf0, 0x9f], copy `\ud83d`.bytes)
  line = concat([`{"time":"2027-01-01T00:00:00Z","text":"`, broken, `"}`])
  expect stamp_of(line, Layout {}) == :dated(new_year)
}

// Each is spelled as it is between its quotes. The last two aren't UTF-8.
type Key = time | escaped_time | item | cut_short | stray_byte

fn Key.spelling(self) -> List<u8> {
  match self {
    :time => copy "time".bytes
    :escaped_time => copy `t\u0069me`.bytes
    :item => copy "item".bytes
    :cut_short => [0xf0, 0x9f]
    :stray_byte => [0xff]
  }
}

// Its zone makes a time's text sort differently from the time.
type HoursAhead = Int where 0 <= it <= 9
type Day = Int where 1 <= it <= 3

table NonFinite     | text: Str {
  nan               | "NaN"
  infinity          | "Infinity"
  negative_infinity | "-Infinity"
}

// A piece of a string, as it's spelled there.
table Quoted | text: Str {
  nan        | "NaN"
  infinity   | ":-Infinity,"
  quote      | `\"`
  backslash  | `\\`
}

type Value =
  | moment(Day, HoursAhead)
  | word
  | number
  | null
  | non_finite(NonFinite)
  | quoted(List<Quoted>)
  | list(List<Value>)
  | object(List<Member>)
  | deep(List<Member>)

type Member { key: Key, value: Value }

fn Value.spelling(self) -> List<u8> {
  match self {
    :moment(day, zone) => copy "\"2027-01-0{day}T00:00:00+0{zone}:00\"".bytes
    :word => copy `"soon \ud83d"`.bytes
    :number => copy "1798761600e999".bytes
    :null => copy "null".bytes
    :non_finite(number) => copy number.text.bytes
    :quoted(pieces) => concat([`"`, pieces.map(piece => piece.text).join(""), `"`])
    :list(items) => concat(["[ ", items.map(item => item.spelling()).join(" , "), "\t]"])
    :object(members) => object_of(members)
    :deep(members) => concat(["[".repeat(200), object_of(members), "]".repeat(200)])
  }
}

fn object_of(members: [Member]) -> List<u8> {
  spelled = members.map(member => {
    concat([`"`, member.key.spelling(), `":`, member.value.spelling()])
  })

  concat([`{`, spelled.join(","), `}`])
}

test "any object's time is the latest that its own time fields give" (members: List<Member>) {
  var hours = List<Int>()
  for member in members {
    if member.key is :time | :escaped_time and member.value is :moment(day, zone) {
      hours.push(24 * (day - 1) - zone)
    }
  }

  expected: Stamp = if hours.max() is some(latest) {
    :dated(new_year + 1h * latest)
  } else {
    :undated
  }

  expect stamp_of(object_of(members), Layout {}) == expected
}

// Returns the hours since the new year of every time that's at `path`.
fn hours_at(members: [Member], path: [Text]) -> List<Int> {
  var hours = List<Int>()
  for member in members {
    is_on_path = if path[0] == "time" {
      member.key is :time | :escaped_time
    } else {
      member.key is :item
    }

    if not is_on_path { continue }
    if path.size == 1 and member.value is :moment(day, zone) { hours.push(24 * (day - 1) - zone) }
    if path.size > 1 and member.value is :object(inner) { hours.append(hours_at(inner, path[1..])) }
  }

  hours
}

test "an object's time is the latest at the end of a path, whichever names on it are repeated" (
  first: List<Member>,
  second: List<Member>,
  others: List<Member>,
) {
  members = others + [first, second].map(inner => Member { key: :item, value: :object(inner) })
  time_path: List<Text> = each(["item", "time"], ["time", "item"], ["item", "item", "time"])
  latest = hours_at(members, time_path).max().map(hours => Stamp.dated(new_year + 1h * hours))
  expect stamp_of(object_of(members), Layout { time_path }) == (latest else :undated)
}

test "a path leads through objects, however many, and never through an array" {
  (depth, other) = (each(1, 2, 99, 100, 101, 10_000), each("", `"a":0,`))
  layout = Layout { time_path: List.filled(depth, "a") }
  line = "\{{other}\"a\":".repeat(depth) + `"2027-01-01T00:00:00Z"` + "}".repeat(depth)
  expect stamp_of(line, layout) == :dated(new_year)
  expect stamp_of("\{{other}\"a\":[{line}]}", Layout { time_path: ["a"] + layout.time_path })
    == :undated
  expect stamp_of("\{{other}\"a\":[\"2027-01-01T00:00:00Z\"]}", Layout { time_path: ["a", "0"] })
    == :undated
}

test "NaN and the infinities may stand wherever null may, at any depth, and nowhere else" {
  (before, after, is_valid) = each(
    (`"a":`, "", true),
    (`"a" : `, "\t\r", true),
    (`"time":`, "", true),
    (`"a":[1,`, ",2]", true),
    (`"a\\":"\"","b":`, "", true),
    (`"a":` + `[{"b":`.repeat(10_000), "}]".repeat(10_000), true),
    ("", ":1", false),
    (`"a":1,`, "", false),
    (`"a":1`, "", false),
    (`"a":1e`, "", false),
    (`"a":1 `, "", false),
    (`"a":+`, "", false),
    (`"a":- `, "", false),
    (`"a":""`, "", false),
    (`"a":`, "0", false),
    (`"a":`, ".0", false),
    (`"a":`, "NaN", false),
    (`"a":`, ",", false),
    (`"a":[`, ",]", false),
    (`"a":`, "/* so */", false),
    (`"a":`, "}", false),
    (`"a":`, `,"b":"\`, false),
    (`"a":` + "[".repeat(200) + "1", "]".repeat(200), false),
  )

  value = each("null", "NaN", "Infinity", "-Infinity")
  expect stamp_of("\{\"time\":\"2027-01-01T00:00:00Z\",{before}{value}{after}}", Layout {})
    == if is_valid { :dated(new_year) } else { :undated }
}

test "no other spelling of NaN or an infinity is valid" {
  value = each("nan", "NAN", "-NaN", "Na", "inf", "Inf", "infinity", "Infinit", "--Infinity")
  expect stamp_of("\{\"time\":\"2027-01-01T00:00:00Z\",\"a\":NaN,\"b\":{value}}", Layout {})
    == :undated
}

test "NaN and the infinities are never a time, in any format" {
  layout = Layout { time_format: each(Format.all), time_zone: Zone.new_utc() }
  expect stamp_of("\{\"time\":{each(NonFinite.all).text}}", layout) == :undated
}

test "a name keeps its meaning in a record that has NaN and an infinity" (pieces: List<Quoted>) {
  spelled = `"` + pieces.map(piece => piece.text).join("") + `"`
  layout = Layout { time_path: [json.unquote(spelled) else panic("it's a string")] }
  expect stamp_of("\{\"a\":NaN,{spelled}:\"2027-01-01T00:00:00Z\",\"b\":-Infinity}", layout)
    == :dated(new_year)
}

test "a time is never guessed" {
  line = each(
    "",
    "hello 2027-01-01T00:00:00Z",
    "2027-01-01T00:00:00 has no zone",
    "2027-02-30T00:00:00Z",
    "[2027-01-01T00:00:00Z] hello",
    "1798761600 hello",
    `{"time":1798761600}`,
    `{"time":12,"time":"soon"}`,
    `{"time":"1999-01-01T00:00:00Z","te{"time":"2027-01-01T00:00:00Z"}`,
  )

  expect stamp_of(line, Layout {}) == :undated
}

test "a count is a field's whole value, or begins a line, in brackets or before a blank" {
  line = each(
    `{"time":1798761600}`,
    `{"time": 1798761600.0 }`,
    `{"time":"1798761600"}`,
    `{"time":1798761599,"time":"1798761600","time":1798761601000}`,
    "1798761600",
    "1798761600\thello",
    "1798761600\r",
    "[1798761600]",
    "[1798761600][INFO] hello",
  )

  expect stamp_of(each("", "\u{feff} ") + line, Layout { time_format: :epoch_s })
    == :dated(new_year)
}

test "a count isn't read if it's only part of a field's value or of a line's first word" {
  line = each(
    `{"time":1.7987616e9}`,
    `{"time":-1798761600}`,
    `{"time":"[1798761600]"}`,
    `{"time":" 1798761600"}`,
    `{"time":"1798761600 hello"}`,
    `{"time":[1798761600]}`,
    `{"time":"2027-01-01T00:00:00Z"}`,
    "2027-01-01T00:00:00Z 1798761600",
    "1798761600: hello",
    "1798761600] hello",
    "[1798761600 hello",
    "[1798761600 hello]",
    "[ 1798761600]",
    "[]",
  )

  expect stamp_of(line, Layout { time_format: :epoch_s }) == :undated
}

test "a datetime is a field's whole value or begins a line, though it has a space inside it" {
  layout = Layout { time_format: :datetime, time_zone: Zone.new_utc() }
  line = each(
    `{"time":"2027-01-01 00:00:00"}`,
    "2027-01-01 00:00:00",
    "\u{feff}\t2027-01-01 00:00:00,000\r",
    "2027-01-01T01:00:00+01:00 hello",
    "2027-01-01 00:00:00 +0100 isn't its zone",
    "[2027-01-01 00:00:00][INFO] hello",
  )

  expect stamp_of(line, layout) == :dated(new_year)

  other = each(
    `{"time":"2027-01-01 00:00:00 hello"}`,
    "2027-01-01 hello",
    "2027-01-01 00:00:00, hello",
    "[2027-01-01 00:00:00 +0100] hello",
  )

  expect stamp_of(other, layout) == :undated
}

fn in_zone(name: Str) -> Layout {
  time_zone = tzdata.load(name) else panic("there's no such zone")
  Layout { time_format: :datetime, time_zone }
}

fn moment_of(line: Str, layout: Layout) -> Moment {
  :dated(moment) = stamp_of(line, layout) else panic("{line} wasn't read")
  moment
}

// How a line may go on after its time and the word that follows it.
const endings: List<Text> = ["", "\r", " hello", "\t-1200 PM"]

type OffsetMinutes = Int where -24 * 60 < it < 24 * 60

test "a line that gives its zone after a space is never older than it really is" (
  seconds: u32,
  millis: u8,
  ahead: OffsetMinutes,
) {
  written = Moment.from_seconds(seconds + 86_400) + 1ms * Int(millis)
  clock = Zone.new_utc().format("%F %T", written + 1m * ahead) + ",{millis.zero_pad(3)}"
  hours = (if ahead < 0 { "-" } else { "+" }) + (ahead.abs() / 60).zero_pad(2)
  minutes = (ahead.abs() % 60).zero_pad(2)
  var words: List<Text> = ["{hours}:{minutes}", "{hours}{minutes}"]
  if minutes == "00" { words.push(hours) }
  if ahead == 0 { words.push("Z") }

  // The word might have begun the message, so the line may also be as new as the clock alone says.
  layout = in_zone(each("UTC", "Asia/Tokyo", "America/Los_Angeles"))
  expect moment_of("{clock} {each(words)}{each(endings)}", layout)
    == max(written, moment_of(clock, layout))
}

test "a line from a 12-hour clock is never older than it really is, even as the clocks change" (
  seconds: u32,
) {
  layout = in_zone(each("Europe/Berlin", "America/New_York", "Australia/Lord_Howe"))
  local = layout.time_zone else panic("it has one")
  change = local.next_change(Moment.from_seconds(seconds)) else panic("its clocks keep changing")
  for hours in -24..=24 {
    written = change + 1h * hours
    for pattern in ["%F %I:%M:%S %p", "%FT%I:%M:%S %P"] {
      line = local.format(pattern, written) + endings[hours.abs() % endings.size]
      expect moment_of(line, layout) >= written

      // AM is ignored, so just the hour after midnight is read as later than on a 24-hour clock.
      if local.to_local(written).time.hour > 0 {
        expect moment_of(line, layout) == moment_of(local.format("%F %T", written), layout)
      }
    }
  }
}

test "no word after a datetime changes it, except a zone or PM after one space" {
  rest = each(
    " PST",
    " Pm",
    " P.M.",
    " PM:",
    " PM,hello",
    " z",
    " -1",
    " -100",
    " -2400",
    " -0860",
    " -08:0",
    " -08:00:00",
    " -0800,",
    " 0800",
    " AM -0800",
    " INFO PM",
    "  PM",
    "  -0800",
    "\tPM",
    "\t-0800",
    "\r-0800",
    " \t-0800",
    " ",
  )

  expect stamp_of("2027-01-01 09:00:00{rest}", in_zone("Asia/Tokyo")) == :dated(new_year)
}

test "no next word changes a time that has a zone or brackets, or is in JSON" {
  (word, layout) = (each("-0800", "PM"), in_zone("Asia/Tokyo"))
  time = each("2027-01-01 01:00:00+01", "[2027-01-01 09:00:00]")
  expect stamp_of("{time} {word}", layout) == :dated(new_year)
  expect stamp_of("\{\"time\":\"2027-01-01 09:00:00 {word}\"}", layout) == :undated
  expect stamp_of("2027-01-01 09:00:00 {word}", Layout { time_format: :datetime }) == :undated
}

test "PM only adds to the hours 01 to 11" {
  hour = each(0..24)
  expect moment_of("2027-01-01 {hour.zero_pad(2)}:00:00 PM", in_zone("UTC"))
    == new_year + 1h * if 1 <= hour <= 11 { hour + 12 } else { hour }
}

test "whether a second may be 60 doesn't depend on the next word" {
  (line, expected): (Str, Stamp) = each(
    ("2027-01-01 08:59:60 +1000", :dated(new_year)),
    ("2027-01-01 08:59:60 Z", :dated(new_year + 9h)),
    ("2027-01-01 08:59:60 PM", :dated(new_year + 12h)),
    ("2026-12-31 23:59:60 Z", :undated),
  )

  expect stamp_of(line, in_zone("Asia/Tokyo")) == expected
}

test "a line with a zero byte has no time" {
  expect stamp_of(concat(["2027-01-01T00:00:00Z a", [u8(0)], "b"]), Layout {}) == :zeroed
}

test "of several lines, one begins a record if it has a zero byte, or a time and no indent" {
  (line, expected): (Str, Stamp) = each(
    ("2027-01-01T00:00:00Z hello", :dated(new_year)),
    ("\u{feff}2027-01-01T00:00:00Z hello", :dated(new_year)),
    (`{"time":"2027-01-01T00:00:00Z"}`, :dated(new_year)),
    ("\tat \u{0}", :zeroed),
    (" 2027-01-01T00:00:00Z hello", :continued),
    ("\t" + `{"time":"2027-01-01T00:00:00Z"}`, :continued),
    ("2027-01-01 00:00:00 is in another format", :continued),
    ("", :continued),
  )

  expect stamp_of(line, Layout { is_multiline: true }) == expected
}

test "no line causes a panic, whatever its bytes are" (line: List<u8>, time_format: Format) {
  _ = stamp_of(concat([each("", "\{", "["), line]), Layout { time_format })
}

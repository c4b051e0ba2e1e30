import tzdata

fn utc(text: Str) -> Moment { time.parse(text) else panic("it isn't RFC 3339") }

table Unit | format: Format | places: Int {
  s        | :epoch_s       | 0
  ms       | :epoch_ms      | 3
  us       | :epoch_us      | 6
  ns       | :epoch_ns      | 9
}

// Writes a count of nanoseconds in this unit, by moving its decimal point.
fn Unit.spell(self, nanos: Int) -> Text {
  digits = "{nanos.zero_pad(10)}0"
  point = digits.size - 10 + @places
  "{digits[..point]}.{digits[point..]}"
}

type Nanos = Int where 946_684_800_000_000_000 <= it < 7_258_118_400_000_000_000

test "a count is read to the microsecond in its own unit, and not at all in another" (
  nanos: Nanos,
) {
  (written, asked) = (each(Unit.all), each(Unit.all))
  expected = if written == asked { Moment.checked_from_micros(nanos / 1000) } else { none }
  expect parse(written.spell(nanos), asked.format) == expected
}

test "a count has to fall in the years 2000 to 2199" {
  unit = each(Unit.all)
  (first, past_last) = (utc("2000-01-01T00:00:00Z"), utc("2200-01-01T00:00:00Z"))
  expect parse(unit.spell(first.micros() * 1000 - 1), unit.format) is none
  expect parse(unit.spell(first.micros() * 1000), unit.format) == first
  expect parse(unit.spell(past_last.micros() * 1000 - 1), unit.format) == past_last - 1us
  expect parse(unit.spell(past_last.micros() * 1000), unit.format) is none
}

test "a count may have any number of digits" {
  zeros = "0".repeat(each(0, 1, 40))
  expect parse("{zeros}1577836800", :epoch_s) == utc("2020-01-01T00:00:00Z")
  expect parse("1577836800.25{zeros}", :epoch_s) == utc("2020-01-01T00:00:00.25Z")
  expect parse("1577836800000.{"9".repeat(40)}", :epoch_ms) == utc("2020-01-01T00:00:00.000999Z")
}

test "a count is only digits and a fraction" {
  text = each(
    "",
    ".5",
    "+1577836800",
    "-1577836800",
    "1577836800.",
    "1577836800,5",
    "1577836800.5.5",
    "1577836800e0",
    "1577836800.0000000e0",
    "1577836800 ",
    "18446744075287388416",  // It's 2^64 more than a good one.
    "2020-01-01T00:00:00Z",
  )

  expect parse(text, :epoch_s) is none
}

fn zone_named(name: Str) -> Zone { tzdata.load(name) else panic("there's no such zone") }

test "a datetime has a space or a T, any fraction, and any form of zone" {
  (fraction, micros) = each(("", 0), (".5", 500_000), (",123", 123_000), (".123456789012", 123_456))
  (own_zone, ahead) = each(
    ("", 9h),
    ("Z", 0s),
    ("+01:00", 1h),
    ("-0800", -8h),
    ("-00:30", -30m),
    ("+0545", 5h + 45m),
    ("+01", 1h),
  )

  text = "2020-01-31{each(" ", "T")}23:59:59{fraction}{own_zone}"
  expected = utc("2020-01-31T23:59:59Z") + 1us * micros - ahead
  expect parse(text, :datetime, zone_named("Asia/Tokyo")) == expected
  expect parse(text, :datetime) == if own_zone == "" { none } else { expected }
}

test "a time that the clocks show twice, or skip, is the later moment" {
  (name, text, expected) = each(
    ("Europe/Berlin", "2020-10-25 01:59:59,9", "2020-10-24T23:59:59.9Z"),
    ("Europe/Berlin", "2020-10-25 02:00:00", "2020-10-25T01:00:00Z"),
    ("Europe/Berlin", "2020-10-25 02:59:59", "2020-10-25T01:59:59Z"),
    ("Europe/Berlin", "2020-03-29 02:30:00", "2020-03-29T01:30:00Z"),
    ("Europe/Berlin", "2020-03-29 03:00:00", "2020-03-29T01:00:00Z"),
    ("America/New_York", "2099-11-01 01:30:00", "2099-11-01T06:30:00Z"),
    ("Pacific/Apia", "2011-12-30 12:00:00", "2011-12-30T22:00:00Z"),  // It skipped that whole day.
  )

  expect parse(text, :datetime, zone_named(name)) == utc(expected)
}

test "a record is never older than it really is, whatever its zone's clocks do" (seconds: u32) {
  local = zone_named(each("Europe/Berlin", "Europe/Dublin", "Australia/Lord_Howe"))
  change = local.next_change(Moment.from_seconds(seconds)) else panic("its clocks keep changing")
  written = change + 20m * each(-4..=4)
  found = parse(local.format("%F %T", written), :datetime, local) else panic("it wasn't read")
  expect written <= found <= written + 1h
}

test "a leap second is read at the end of a UTC day, as in RFC 3339" {
  text = each("2016-12-31 23:59:60.5Z", "2016-12-31 15:59:60,5-0800", "2017-01-01 00:59:60.5")
  expect parse(text, :datetime, zone_named("Europe/Berlin")) == utc("2016-12-31T23:59:60.5Z")
}

test "a datetime that's damaged isn't read, even with a zone to fall back on" {
  text = each(
    "2020-01-31",
    "2020-01-31 23:59",
    "2020-01-31 23:59+01",
    "2020-01-31_23:59:59",
    "2020/01/31 23:59:59",
    "2020-02-30 23:59:59",
    "2020-01-31 24:00:00",
    "2020-01-31 12:00:60",
    "2020-01-31 23:59:61",
    "2020-01-31 23:59:599",
    "2020-01-31 23:59:59.",
    "2020-01-31 23:59:59,Z",
    "2020-01-31 23:59:59 Z",
    "2020-01-31 23:59:59CET",
    "2020-01-31 23:59:59Zulu",
    "2020-01-31 23:59:59+1:00",
    "2020-01-31 23:59:59+01:",
    "2020-01-31 23:59:59+24:00",
    "2020-01-31 23:59:59+0160",
    "1577836800",
  )

  expect parse(text, :datetime, zone_named("UTC")) is none
}

test "no time causes a panic, whatever its bytes are" (text: List<u8>, format: Format) {
  front = each("", "0000-01-01 00:00:00", "9999-12-31 23:59:60")
  _ = parse(concat([front, text]), format, zone_named(each("Asia/Tokyo", "America/Los_Angeles")))
}

fn utc(text: Str) -> Moment { time.parse(text) else panic("it isn't RFC 3339") }

table Unit | format: Format | places: Int {
  s        | :epoch_s       | 0
  ms       | :epoch_ms      | 3
  us       | :epoch_us      | 6
  ns       | :epoch_ns      | 9
}

// Writes a count of nanoseconds in this unit, by moving its decimal point.
fn Unit.spell(self, nanos: Int) -> Text {
  digits = "{nanos.zero_pad(10)}0"
  point = digits.size - 10 + @places
  "{digits[..point]}.{digits[point..]}"
}

type Nanos = Int where 946_684_800_000_000_000 <= it < 7_258_118_400_000_000_000

test "a count is read to the microsecond in its own unit, and not at all in another" (
  nanos: Nanos,
) {
  (written, asked) = (each(Unit.all), each(Unit.all))
  expected = if written == asked { Moment.checked_from_micros(nanos / 1000) } else { none }
  expect parse(written.spell(nanos), asked.format) == expected
}

test "a count has to fall in the years 2000 to 2199" {
  unit = each(Unit.all)
  (first, past_last) = (utc("2000-01-01T00:00:00Z"), utc("2200-01-01T00:00:00Z"))
  expect parse(unit.spell(first.micros() * 1000 - 1), unit.format) is none
  expect parse(unit.spell(first.micros() * 1000), unit.format) == first
  expect parse(unit.spell(past_last.micros() * 1000 - 1), unit.format) == past_last - 1us
  expect parse(unit.spell(past_last.micros() * 1000), unit.format) is none
}

test "a count may have any number of digits" {
  zeros = "0".repeat(each(0, 1, 40))
  expect parse("{zeros}1577836800", :epoch_s) == utc("2020-01-01T00:00:00Z")
  expect parse("1577836800.25{zeros}", :epoch_s) == utc("2020-01-01T00:00:00.25Z")
  expect parse("1577836800000.{"9".repeat(40)}", :epoch_ms) == utc("2020-01-01T00:00:00.000999Z")
}

test "a count is only digits and a fraction" {
  text = each(
    "",
    ".5",
    "+1577836800",
    "-1577836800",
    "1577836800.",
    "1577836800,5",
    "1577836800.5.5",
    "1577836800e0",
    "1577836800.0000000e0",
    "1577836800 ",
    "18446744075287388416",  // It's 2^64 more than a good one.
    "2020-01-01T00:00:00Z",
  )

  expect parse(text, :epoch_s) is none
}

test "any bytes can be read" (text: List<u8>, format: Format) { _ = parse(text, format) }

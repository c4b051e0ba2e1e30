// Where a trim finds a record's time, in each format, and what it does if there's none.
import server/scenarios { run_command, write_file }
import ../main { with_log }
import ./helpers { add_reader, expect_trimmed, logtrim, old_order, old_record, start_file }

test "a record with no readable time stops the trim, and is reported" with scenarios {
  contents = `{"at":"2020-01-01T00:00:00Z"}` + "\noops\n" + old_record
  with_log(contents, () => {
    add_reader("ann", contents.size)
    outcome = run_command("logs trim chat --keep 30d --time-field at")
    expect outcome.exit_code == 1
    expect outcome.stdout.ends_with("end at 30, before a record whose time can't be read\n")
    expect outcome.stderr == "logtrim: chat: the record at 30 has no readable time\n"
    expect_trimmed(contents, 30)

    write_file(start_file, "35\n")  // As if a trim with --drop-undated had been killed.
    _ = logtrim("trim chat --keep 30d --time-field at --drop-undated")
    expect_trimmed(contents, contents.size)
  })
}

test "a mistyped time field is a failure, even with --drop-undated" with scenarios {
  contents = old_order.repeat(3)
  with_log(contents, () => {
    options = "--allow-no-readers --drop-undated --time-field tiem{each("", " --dry-run")}"
    outcome = run_command("logs trim chat --keep 30d {options}")
    expect outcome.exit_code == 1
    expect outcome.stdout.ends_with("end at 0, before a record whose time can't be read\n")
    expect outcome.stderr
      == "logtrim: chat: no record from offset 0 on has a readable time (the time field is tiem)\n"
    expect_trimmed(contents, 0)
  })
}

test "with --drop-undated, unreadable times only fail a trim that finds no readable one"
    with scenarios {
  with_log(old_order + `{"time":12,"time":"soon"}` + "\n", () => {
    trim = "trim chat --keep 30d --allow-no-readers --drop-undated"
    expect logtrim(trim).ends_with("end at 50, before a record whose time can't be read\n")
    expect run_command("logs {trim}").exit_code == 1
  })
}

test "a path finds a nested time, and a field is one name, dots and all" with scenarios {
  record = `{"meta":{"sent":"2020-01-01T00:00:00Z"},"meta.sent":"2999-01-01T00:00:00Z"}` + "\n"
  with_log(record, () => {
    (option, start) = each(("--time-path", record.size), ("--time-field", 0))
    _ = logtrim("trim chat --keep 30d --allow-no-readers {option} meta.sent")
    expect_trimmed(record, start)
  })
}

test "a mistyped --time-path is named in the failure" with scenarios {
  with_log(old_order, () => {
    options = "--allow-no-readers --drop-undated --time-path meta.snet"
    expect run_command("logs trim chat --keep 30d {options}").stderr
      == "logtrim: chat: no record from offset 0 on has a readable time (the time field is meta.snet)\n"
  })
}

test "an unexpired record stops the trim, though a space or a byte-order mark begins it"
    with scenarios {
  contents = each(" ", "\u{feff}") + `{"time":"2099-01-01T00:00:00Z"}` + "\n" + old_record
  with_log(contents, () => {
    report = logtrim("trim chat --keep 30d --allow-no-readers --drop-undated")
    expect_trimmed(contents, 0)
    expect report.ends_with("before a record from 2099-01-01T00:00:00Z\n")
  })
}

test "an unexpired record stops the trim, though it repeats a name" with scenarios {
  form = `{"time":"2999-01-01T00:00:00Z","form":{"item":"a","item":"b"}}` + "\n"
  contents = old_order + form + old_order
  with_log(contents, () => {
    expect logtrim("trim chat --keep 30d --allow-no-readers --drop-undated").lines()[1..] == [
      "  first surviving offset is 50 (was 0)",
      "  expired records end at 50, before a record from 2999-01-01T00:00:00Z",
    ]

    expect_trimmed(contents, 50)
  })
}

test "a record that repeats names expires by the latest of its own times" with scenarios {
  contents = [
    `{"id":1,"id":2,"time":"2020-01-01T00:00:00Z","form":{"time":"2999-01-01T00:00:00Z","time":0}}`,
    `{"time":12,"time":"2020-01-01T00:00:00Z","time":"soon"}`,
    `{"time":"2020-01-01T00:00:00Z","time":"2999-01-01T00:00:00Z","time":"2021-01-01T00:00:00Z"}`,
    old_order,
  ].join("\n")

  with_log(contents, () => {
    expect logtrim("trim chat --keep 30d --allow-no-readers").lines()[1..] == [
      "  first surviving offset is 150 (was 0)",
      "  expired records end at 150, before a record from 2999-01-01T00:00:00Z",
    ]

    expect_trimmed(contents, 150)
  })
}

// Trims a log of these lines by age alone, and checks where its expired records end and why.
fn expect_expiry(lines: [Str], options: Str, end: Size, stop: Str, error: Str = "") {
  contents = lines.join("\n") + "\n"
  with_log(contents, () => {
    for (flag, verb, start) in [(" --dry-run", "would be", 0), ("", "is", end)] {
      outcome = run_command("logs trim chat --keep 30d --allow-no-readers {options}{flag}")
      expect outcome.stdout.lines()[1..] == [
        "  first surviving offset {verb} {end} (was 0)",
        "  expired records end at {end}, {stop}",
      ]

      expect (outcome.exit_code, outcome.stderr)
        == if error == "" { (0, "") } else { (1, "logtrim: chat: {error}\n") }
      expect_trimmed(contents, start)
    }
  })
}

const before_unreadable = "before a record whose time can't be read"

test "an unexpired record stops the trim, though it holds NaN" with scenarios {
  expect_expiry(
    [
      `{"time":"2020-01-01T00:00:00Z","text":"my order"}`,
      `{"score":NaN,"time":"2099-01-01T00:00:00Z"}`,
      `{"time":"2020-01-02T00:00:00Z"}`,
    ],
    "--drop-undated",
    50,
    "before a record from 2099-01-01T00:00:00Z",
  )
}

test "NaN and Infinity are never a time, mean nothing in a name, and have one spelling"
    with scenarios {
  expect_expiry(
    [
      `{"NaN": {"Infinity": 1577836800}, "range": [-Infinity, {"top": Infinity}], "text": "say \"NaN\""}`,
      `{"NaN":{"Infinity":1577836801,"Infinity":Infinity}}`,
      `{"NaN":{"Infinity":1577836802},"score":nan}`,
    ],
    "--time-format epoch-s --time-path NaN.Infinity",
    150,
    before_unreadable,
    error: "the record at 150 has no readable time",
  )
}

test "a nested count expires by the latest that's readable" with scenarios {
  expect_expiry(
    [
      `{"meta":{"sent":1577836800000},"sent":4070908800000}`,
      `{"meta":{"sent":"1577836800000.5"},"meta":[{"sent":4070908800000}]}`,
      `{"meta":{"sent":1577836800000},"meta":{"sent":4070908800250,"sent":12}}`,
      `{"meta":{"sent":1577836800000}}`,
    ],
    "--time-format epoch-ms --time-path meta.sent",
    121,
    "before a record from 2099-01-01T00:00:00.25Z",
  )
}

test "a wrong unit reads nothing, and is a failure even with --drop-undated" with scenarios {
  expect_expiry(
    [
      `{"time":1577836800}`,
      `{"time":4070908800}`,
      `{"time":1577836800000000}`,
      `{"time":"2020-01-01T00:00:00Z"}`,
    ],
    "--time-format epoch-ms --drop-undated",
    0,
    before_unreadable,
    error: "no record from offset 0 on has a readable time (the time field is time)",
  )
}

test "a count from before 2000 stops the trim" with scenarios {
  expect_expiry(
    [
      "946684800000000000 the first moment of 2000",
      "[1577836800000000000][INFO] paid",
      "1577836800000000001",
      "946684799999999999 the last moment of 1999",
      "1577836800000000000 paid",
    ],
    "--time-format epoch-ns",
    97,
    before_unreadable,
    error: "the record at 97 has no readable time",
  )
}

test "a datetime with no zone of its own is in the one that's given" with scenarios {
  expect_expiry(
    [
      "2020-01-01 00:00:00,123 INFO hello",
      "[2020-01-01T00:00:01][WARN] slow",
      `{"time":"2020-01-01 00:00:02.5-0800"}`,
      "2099-10-25 02:30:00,5 INFO the clocks show this twice",
      "2020-01-01 00:00:00 INFO late",
    ],
    "--time-format datetime --time-zone Europe/Berlin",
    106,
    "before a record from 2099-10-25T01:30:00.5Z",
  )
}

test "a datetime with no zone of its own stops the trim if no zone is given" with scenarios {
  expect_expiry(
    [
      "2020-01-01 00:00:00Z hello",
      "[2020-01-01 00:00:01+01:00] paid",
      "2020-01-01 00:00:02 +0100 has no zone of its own",
      "2020-01-01 00:00:03Z bye",
    ],
    "--time-format datetime",
    60,
    before_unreadable,
    error: "the record at 60 has no readable time",
  )
}

test "a zone after a space counts, where it makes a record newer" with scenarios {
  expect_expiry(
    [
      "2020-01-01 05:20:43 -0800 old",
      "2020-01-01 05:20:44 -9900 points",
      "2099-01-01 05:20:43 -0800 hello",
      "2020-01-01 05:20:45 late",
    ],
    "--time-format datetime --time-zone UTC",
    63,
    "before a record from 2099-01-01T13:20:43Z",
  )
}

test "a zone after a space is ignored if it would make a record older, or is a name"
    with scenarios {
  expect_expiry(
    ["2020-01-01 05:20:43 PST old", "2099-01-01 05:20:43,5 +09:00 until the sale ends"],
    "--time-format datetime --time-zone Europe/Berlin",
    28,
    "before a record from 2099-01-01T04:20:43.5Z",
  )
}

test "PM is twelve hours later, except at noon" with scenarios {
  expect_expiry(
    [
      "2020-01-01 12:00:00 PM ERROR payment",
      "  at charge",
      "2099-01-31 11:59:59 PM\r",
      "  at refund",
    ],
    "--time-format datetime --time-zone Europe/Berlin --multiline",
    49,
    "before a record from 2099-01-31T22:59:59Z",
  )
}

test "a datetime that's past the year 9999 in UTC hasn't expired" with scenarios {
  expect_expiry(
    ["9999-12-31 23:59:59{each("", "-08:00")}", "2020-01-01 00:00:00"],
    "--time-format datetime --time-zone America/Los_Angeles --drop-undated",
    0,
    "before a record from 9999-12-31T23:59:59.999999999Z",
  )
}

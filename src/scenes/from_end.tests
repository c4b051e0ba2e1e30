// Readers that join at a log's end, with `register --from-end`.
import server/scenarios { read_file, write_file }
import ../main { with_log }
import ../records { usual_chunk_bytes }
import ./helpers {
  append_unsynced, at_each_file_operation, cut_power_each_way, expect_trimmed, live_file, logtrim,
  new_record, numbered, old_record, start_file, traces,
}

test "a reader joins at the end, before a line that's half written, and holds nothing back"
    with scenarios {
  lines = "2020-01-01T00:00:00Z one\n2020-01-02T00:00:00Z two\n2099-01-01T00:00:00Z new\n"
  with_log(lines + "2099-01-01T00:0", () => {
    expect logtrim("register chat live --from-end") == "75\n"
    expect logtrim("trim chat --keep 30d").lines()[1..] == [
      "  first surviving offset is 50 (was 0)",
      "  expired records end at 50, before a record from 2099-01-01T00:00:00Z",
    ]

    expect logtrim("register chat audit") == "50\n"
  })
}

test "--from-end joins after the last newline, whatever the lines hold, or else at the start"
    with scenarios {
  (contents, position) = each(
    ("2020-01-01T00:00:00Z one\nno time here\r\n\n", 40),
    ("", 0),
    ("\n", 1),
    ("half written\r", 0),
    ("\u{0}".repeat(25), 25),
    ("\u{0}".repeat(25) + "2099-01-01T00:0", 25),
    (old_record + "\u{0}\n\u{0}", 32),
    (old_record + "x".repeat(usual_chunk_bytes), 30),
  )

  with_log(contents, () => {
    expect logtrim("register chat live --from-end") == "{position}\n"
    expect read_file(live_file) == "{position}\n"
  })
}

test "--from-end ignores a newline that an interrupted trim left below the start" with scenarios {
  with_log(old_record + "half written", () => {
    start = each(30, 31)
    write_file(start_file, "{start}\n")
    expect logtrim("register chat live --from-end") == "{start}\n"
  })
}

test "a reader that joined at the end is like any other, and isn't moved by joining again"
    with scenarios {
  with_log(old_record + old_record[..10], () => {
    expect logtrim("register chat live --from-end") == "30\n"
    append_unsynced(old_record[10..] + old_record)
    expect logtrim("register chat live{each("", " --from-end")}") == "30\n"
    expect logtrim("trim chat --keep 30d").lines()[3..]
      == ["  held back by live at 30: 60 bytes expired but unread"]

    expect_trimmed(old_record.repeat(3), 30)
    expect logtrim("save chat live 60") == "" and read_file(live_file) == "60\n"
    expect logtrim("unregister chat live") == ""
    expect logtrim("register chat live --from-end") == "90\n"
  })
}

test "a reader that joins among a record's later lines keeps all of that record" with scenarios {
  with_log(traces[..125], () => {
    expect logtrim("register chat live --from-end") == "125\n"
    append_unsynced(traces[125..])
    _ = logtrim("trim chat --keep 30d --multiline")
    expect_trimmed(traces, 79)
  })
}

test "a reader joins after a newline that a power cut can't take, whenever a writer appends"
    with scenarios {
  run_as_written()

  // The log is longer than its fingerprint's sample, so `register` has no need to renew that.
  contents = numbered(0, 103)
  with_log(contents[..5000], () => {
    _ = logtrim("register chat ann")
    append_unsynced(contents[5000..5070])
    (printed, appended) = at_each_file_operation(
      130,
      () => logtrim("register chat live --from-end"),
      () => append_unsynced(contents[5070..5120]),
    )

    position = if printed == "5100\n" and appended is not none { 5100 } else { 5050 }
    cut_power_each_way()
    expect printed == "{position}\n" and read_file(live_file) == printed
    expect read_file("logs/chat")?.first_bytes(position) == contents[..position]
  })
}

test "--from-end joins at the new start if a trim passes the end that it found" with scenarios {
  run_as_written()
  with_log(old_record, () => {
    _ = logtrim("register chat ann")
    (printed, trim) = at_each_file_operation(
      130,
      () => logtrim("register chat live --from-end"),
      () => {
        append_unsynced(old_record + new_record[..10])
        _ = logtrim("save chat ann 70")
        logtrim("trim chat --keep 30d")
      },
    )

    if trim is none { return }

    // The trim stops at the reader if that had the lock first.
    position = if printed == "30\n" { 30 } else { 60 }
    expect printed == "{position}\n" and read_file(live_file) == printed
    expect_trimmed(old_record.repeat(2) + new_record[..10], position)
  })
}

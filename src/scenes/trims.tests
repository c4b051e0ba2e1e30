// How far a trim goes, what it reports, and when it's refused.
import server/scenarios { read_file, run_command, write_file }
import ../main { FakeHoles, with_log }
import ./helpers {
  add_reader, ann_file, chat, erased, expect_refusal, expect_trimmed, logtrim, new_order,
  new_record, old_order, old_record, start_file,
}

test "a trim follows the slowest reader by whole records, up to an unexpired one" with scenarios {
  with_log(chat, () => {
    add_reader("bob", 180)
    for (position, start) in [(0, 0), (29, 0), (30, 30), (89, 60), (180, 120), (180, 120)] {
      add_reader("ann", position)
      _ = logtrim("trim chat --keep 30d")
      expect_trimmed(chat, start)
    }
  })
}

test "the report gives the space freed, and each reader that holds back more" with scenarios {
  with_log(old_record.repeat(100) + new_record, () => {
    add_reader("ann", 2990)
    add_reader("bob", 1510)
    add_reader("eve", 3000)
    expect logtrim("trim chat --keep 30d").lines() == [
      "chat: freed 1500 bytes (1.5 KiB)",
      "  first surviving offset is 1500 (was 0)",
      "  expired records end at 3000, before a record from 2027-03-01T00:00:00Z",
      "  held back by bob at 1510: 1490 bytes (1.5 KiB) expired but unread",
      "  held back by ann at 2990: 10 bytes expired but unread",
    ]

    _ = logtrim("unregister chat bob")
    _ = logtrim("save chat ann 3030")
    _ = logtrim("save chat eve 3030")
    expect logtrim("trim chat --keep 1h").lines() == [
      "chat: freed 1530 bytes (1.5 KiB)",
      "  first surviving offset is 3030 (was 1500)",
      "  expired records end at 3030, after the last whole record",
    ]
  })
}

test "a log with no readers is only trimmed on request" with scenarios {
  (contents, expired_end) = each((chat, 120), (old_order + new_order, 50))
  with_log(contents, () => {
    expect_refusal(
      "trim chat --keep 30d",
      "chat: no reader is registered (to trim by age alone, pass --allow-no-readers)",
    )
    expect_trimmed(contents, 0)

    _ = logtrim("trim chat --keep 30d --allow-no-readers")
    expect_trimmed(contents, expired_end)
  })
}

test "nothing is erased unless every reader's position makes sense" with scenarios {
  with_log(erased(chat, 30), () => {
    write_file(start_file, "30\n")
    add_reader("bob", 180)
    (position, message) = each(
      ("", "\"{ann_file}\" doesn't hold an offset"),
      ("29", "reader ann can't be at 29, since the first surviving offset is 30"),
      ("181", "reader ann can't be at 181, since the log ends at 180"),
    )

    write_file(ann_file, position)
    expect_refusal("trim chat --keep 30d", "chat: {message}")
    expect_trimmed(chat, 30)
  })
}

test "an account that may not write the log is refused before the start moves" with scenarios {
  with_log(chat, holes: FakeHoles { may_write: false }, () => {
    add_reader("ann", 180)
    expect_refusal("trim chat --keep 30d", `chat: "logs/chat": access is denied`)
    expect read_file(start_file) is none
  })
}

test "a failed punch is reported with the start that was published" with scenarios {
  with_log(chat, holes: FakeHoles { can_punch: false }, () => {
    add_reader("ann", 180)
    expect_refusal(
      "trim chat --keep 30d",
      "chat: the first surviving offset is now 120, but erasing below it didn't finish: \"unsupported\"",
    )
    expect read_file(start_file) == "120\n"
  })
}

test "a log that fails doesn't hold up the next one" with scenarios {
  with_log(chat, () => {
    add_reader("ann", 180)
    add_reader(".ann.new", 0)  // A reader's temporary file isn't a reader.
    outcome = run_command("logs trim gone chat --keep 30d")
    expect outcome.exit_code == 1
    expect outcome.stderr == "logtrim: gone: \"logs/gone\": no such file or folder\n"
    expect_trimmed(chat, 120)
  })
}

// On a real disk the trim frees 4096 bytes, but the simulated one counts every byte.
test "readers that tie are both reported, and neither a refusal nor a dry run changes the log"
    with scenarios {
  contents = old_order.repeat(180) + new_order
  with_log(contents, () => {
    write_file(start_file, "0\n")
    for (name, position) in [("ann", 8990), ("eve", 4125), ("bob", 4125), (".ann.new", 0)] {
      add_reader(name, position)
    }

    expect logtrim("trim chat --keep 30d --dry-run").lines() == [
      "chat: would free about 4096 bytes (4.0 KiB)",
      "  first surviving offset would be 4100 (was 0)",
      "  expired records end at 9000, before a record from 2099-01-01T00:00:00Z",
      "  held back by bob at 4125: 4875 bytes (4.8 KiB) expired but unread",
      "  held back by eve at 4125: 4875 bytes (4.8 KiB) expired but unread",
      "  held back by ann at 8990: 10 bytes expired but unread",
    ]

    expect_trimmed(contents, 0)
    expect logtrim("unregister chat bob") == ""

    outcome = run_command("logs trim gone chat --keep 30d")
    expect outcome.exit_code == 1 and outcome.stderr.contains("gone")
    expect outcome.stdout.lines() == [
      "chat: freed 4100 bytes (4.0 KiB)",
      "  first surviving offset is 4100 (was 0)",
      "  expired records end at 9000, before a record from 2099-01-01T00:00:00Z",
      "  held back by eve at 4125: 4875 bytes (4.8 KiB) expired but unread",
      "  held back by ann at 8990: 10 bytes expired but unread",
    ]

    expect_refusal(
      "save chat ann 4099",
      "reader ann can't be at 4099, since the first surviving offset is 4100",
    )
    expect_refusal("save chat bob 5000", "reader bob isn't registered")
    expect_trimmed(contents, 4100)
  })
}

// On a real disk the first log frees 0 bytes, since its hole is less than a block.
test "each log gets its own report, even one that's empty or ends in half a record" with scenarios {
  sale = `{"at":"2020-01-01T00:00:00Z","time":"2099-01-01T00:00:00Z"}`
  sales = [sale, sale, sale].join("\n")
  with_log(chat, () => {
    write_file("logs/sales", sales)
    write_file("logs/empty", "")
    expect logtrim("trim sales empty --keep 30d --allow-no-readers --time-field at").lines() == [
      "sales: freed 120 bytes",
      "  first surviving offset is 120 (was 0)",
      "  expired records end at 120, after the last whole record",
      "empty: freed 0 bytes",
      "  first surviving offset is 0 (was 0)",
      "  expired records end at 0, after the last whole record",
    ]

    expect read_file("logs/sales") == erased(sales, 120)
  })
}

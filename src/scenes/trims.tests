// How far a trim goes, what it reports, and when it's refused.
import server/scenarios { read_file, run_command, write_file }
import ../main { FakeHoles, with_log }
import ./helpers {
  add_reader, ann_file, chat, erased, expect_refusal, expect_trimmed, logtrim, new_record,
  old_record, start_file,
}

test "a trim follows the slowest reader by whole records, up to an unexpired one" with scenarios {
  with_log(chat, () => {
    add_reader("bob", 180)
    for (position, start) in [(0, 0), (29, 0), (30, 30), (89, 60), (180, 120), (180, 120)] {
      add_reader("ann", position)
      _ = logtrim("trim chat --keep 30d")
      expect_trimmed(chat, start)
    }
  })
}

test "the report gives the space freed, and each reader that holds back more" with scenarios {
  with_log(old_record.repeat(100) + new_record, () => {
    add_reader("ann", 2990)
    add_reader("bob", 1510)
    add_reader("eve", 3000)
    expect logtrim("trim chat --keep 30d").lines() == [
      "chat: freed 1500 bytes (1.5 KiB)",
      "  first surviving offset is 1500 (was 0)",
      "  expired records end at 3000, before a record from 2027-03-01T00:00:00Z",
      "  held back by bob at 1510: 1490 bytes (1.5 KiB) expired but unread",
      "  held back by ann at 2990: 10 bytes expired but unread",
    ]

    _ = logtrim("unregister chat bob")
    _ = logtrim("save chat ann 3030")
    _ = logtrim("save chat eve 3030")
    expect logtrim("trim chat --keep 1h").lines() == [
      "chat: freed 1530 bytes (1.5 KiB)",
      "  first surviving offset is 3030 (was 1500)",
      "  expired records end at 3030, after the last whole record",
    ]
  })
}

test "a log with no readers is only trimmed on request" with scenarios {
  with_log(chat, () => {
    expect_refusal(
      "trim chat --keep 30d",
      "chat: no reader is registered (to trim by age alone, pass --allow-no-readers)",
    )
    expect_trimmed(chat, 0)

    _ = logtrim("trim chat --keep 30d --allow-no-readers")
    expect_trimmed(chat, 120)
  })
}

test "nothing is erased unless every reader's position makes sense" with scenarios {
  with_log(erased(chat, 30), () => {
    write_file(start_file, "30\n")
    add_reader("bob", 180)
    (position, message) = each(
      ("", "\"{ann_file}\" doesn't hold an offset"),
      ("29", "reader ann can't be at 29, since the first surviving offset is 30"),
      ("181", "reader ann can't be at 181, since the log ends at 180"),
    )

    write_file(ann_file, position)
    expect_refusal("trim chat --keep 30d", "chat: {message}")
    expect_trimmed(chat, 30)
  })
}

test "an account that may not write the log is refused before the start moves" with scenarios {
  with_log(chat, holes: FakeHoles { may_write: false }, () => {
    add_reader("ann", 180)
    expect_refusal("trim chat --keep 30d", `chat: "logs/chat": access is denied`)
    expect read_file(start_file) is none
  })
}

test "a failed punch is reported with the start that was published" with scenarios {
  with_log(chat, holes: FakeHoles { can_punch: false }, () => {
    add_reader("ann", 180)
    expect_refusal(
      "trim chat --keep 30d",
      "chat: the first surviving offset is now 120, but erasing below it didn't finish: \"unsupported\"",
    )
    expect read_file(start_file) == "120\n"
  })
}

test "a log that fails doesn't hold up the next one" with scenarios {
  with_log(chat, () => {
    add_reader("ann", 180)
    add_reader(".ann.new", 0)  // A reader's temporary file isn't a reader.
    outcome = run_command("logs trim gone chat --keep 30d")
    expect outcome.exit_code == 1
    expect outcome.stderr == "logtrim: gone: \"logs/gone\": no such file or folder\n"
    expect_trimmed(chat, 120)
  })
}

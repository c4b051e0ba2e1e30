// Registering a reader, saving its position and asking for the start.
import server/scenarios { CommandResult, read_file, run_command, write_file }
import ../main { with_log }
import ./helpers {
  add_reader, ann_file, chat, erased, expect_refusal, expect_trimmed, logtrim, new_order, old_order,
  old_record, start_file,
}

test "a reader registers, saves its place and leaves" with scenarios {
  with_log(chat, () => {
    expect logtrim("start chat") == "0\n"
    expect logtrim("register chat ann") == "0\n"
    expect read_file(start_file) == "0\n"
    expect logtrim("save chat ann 60") == ""
    expect read_file(ann_file) == "60\n"
    expect logtrim("register chat ann") == "60\n"
    expect logtrim("unregister chat ann") == ""
    expect read_file(ann_file) is none
  })
}

test "the first reader of a log that begins with zeros starts where they end" with scenarios {
  contents = "\u{0}".repeat(50) + old_order + new_order
  with_log(contents, () => {
    expect logtrim("register chat ann") == "50\n"
    expect_trimmed(contents, 50)
  })
}

test "a reader stays inside the surviving part of the log" with scenarios {
  with_log(chat, () => {
    write_file(start_file, "60\n")
    expect logtrim("register chat ann") == "60\n"
    expect_refusal(
      "save chat ann 59",
      "reader ann can't be at 59, since the first surviving offset is 60",
    )
    expect_refusal("save chat ann 181", "reader ann can't be at 181, since the log ends at 180")
    expect logtrim("save chat ann 180") == ""
    expect logtrim("save chat ann 60") == ""
  })
}

test "a reader isn't sent to a position of its own that's outside the surviving part"
    with scenarios {
  with_log(old_order.repeat(4), () => {
    write_file(start_file, "100\n")
    (position, reason) =
      each((99, "the first surviving offset is 100"), (201, "the log ends at 200"))

    add_reader("ann", position)
    expect_refusal("register chat ann", "reader ann can't be at {position}, since {reason}")
    expect read_file(ann_file) == "{position}\n"
    expect logtrim("save chat ann 200") == ""
    expect logtrim("register chat ann") == "200\n"
  })
}

test "start and register refuse a start that's past the log's end" with scenarios {
  with_log(old_order.repeat(2), () => {
    write_file(start_file, "101\n")
    expect_refusal(
      each("start chat", "register chat ann", "register chat ann --from-end"),
      "the log ends at 100, which is below its first surviving offset, 101",
    )

    expect read_file(ann_file) is none
  })
}

test "register refuses just the offsets that a trim does, and for the same reason" with scenarios {
  (start, position) = (each(0, 30, 60, 61), each(0, 29, 30, 31, 59, 60, 61, 62))
  contents = old_record.repeat(2)
  with_log(erased(contents, min(start, contents.size)), () => {
    write_file(start_file, "{start}\n")
    add_reader("ann", position)
    (register, first) = (run_command("logs register chat ann"), run_command("logs start chat"))
    reason = run_command("logs trim chat --keep 30d --dry-run").stderr.replace("chat: ", "")
    refusal = CommandResult { exit_code: 1, stderr: reason }

    is_inside = start <= position <= contents.size
    expect register == if is_inside { CommandResult { stdout: "{position}\n" } } else { refusal }
    expect first
      == if start <= contents.size { CommandResult { stdout: "{start}\n" } } else { refusal }
    expect read_file(ann_file) == "{position}\n"
  })
}

test "a damaged position isn't replaced by a guess" with scenarios {
  with_log(chat, () => {
    write_file(ann_file, each("", "-1\n", "12 34\n", "99999999999999999999\n"))
    expect_refusal("register chat ann", "\"{ann_file}\" doesn't hold an offset")
  })
}

// Command lines that are mistyped or make no sense.
import server/scenarios { CommandResult, read_file, run_command, write_file }
import ../main { with_log }
import ./helpers {
  add_reader, ann_file, chat, expect_refusal, expect_trimmed, logtrim, register_at_30, start_file,
}

test "a mistyped name of a log or a reader is refused" with scenarios {
  with_log(chat, () => {
    expect_refusal("save chat ann 0", "reader ann isn't registered")
    _ = logtrim("register chat ann")
    expect_refusal("save chat anne 0", "reader anne isn't registered")
    expect_refusal("unregister chat anne", "reader anne isn't registered")
    expect_refusal("register chta ann", `"logs/chta": no such file or folder`)
    expect_refusal("register caht live --from-end", `"logs/caht": no such file or folder`)
    expect_refusal("start chta", `"logs/chta": no such file or folder`)
    expect run_command("logs register {each("chat .ann", "chat a/b", "../chat ann")}").exit_code
      == 2
  })
}

test "a mistyped folder is refused, and the right one works as before" with scenarios {
  with_log(chat, () => {
    expect run_command("logz/a/b trim chat --keep 30d --dry-run")
      == CommandResult { exit_code: 1, stderr: "logtrim: \"logz/a/b\": no such file or folder\n" }
    expect run_command("logz register chat ann")
      == CommandResult { exit_code: 1, stderr: "logtrim: \"logz\": no such file or folder\n" }
    expect run_command(". start logz")
      == CommandResult { exit_code: 1, stderr: "logtrim: \"logz\": no such file or folder\n" }

    write_file(start_file, "60\n")
    add_reader("ann", 100)
    expect logtrim("trim chat --keep 30d").lines()[1..] == [
      "  first surviving offset is 90 (was 60)",
      "  expired records end at 120, before a record from 2027-03-01T00:00:00Z",
      "  held back by ann at 100: 20 bytes expired but unread",
    ]

    expect_trimmed(chat, 90)
  })
}

test "options that make no sense exit with 2, and change nothing" with scenarios {
  (options, reason) = each(
    ("--time-format epoch", "has to be one of"),
    ("--time-format epoch_s", "has to be one of"),
    ("--time-format datetime --time-zone Europe/Berlinn", "IANA name"),
    ("--time-format datetime --time-zone localtime", "IANA name"),
    ("--time-zone UTC", "needs --time-format datetime"),
    ("--time-format epoch-s --time-zone UTC", "needs --time-format datetime"),
    ("--time-path=", "empty name"),
    ("--time-path .sent", "empty name"),
    ("--time-path meta.", "empty name"),
    ("--time-path meta..sent", "empty name"),
    ("--time-path meta.sent --time-field time", "can't be used with --time-field"),
  )

  with_log(chat, () => {
    outcome = run_command("logs trim chat --keep 30d --allow-no-readers {options}")
    expect (outcome.exit_code, outcome.stdout) == (2, "") and outcome.stderr.contains(reason)
    expect read_file("logs/chat") == chat and read_file(start_file) is none
  })
}

test "an option that's given twice exits with 2, even with the same value" with scenarios {
  (name, options) = each(
    ("--keep", "--keep 1d"),
    ("--keep", "--keep=1d"),
    ("--keep", "--keep 30d"),
    ("--time-format", "--time-format epoch-s --time-format=rfc3339"),
    ("--time-zone", "--time-format datetime --time-zone UTC --time-zone UTC"),
    ("--time-field", "--time-field at --dry-run --time-field time"),
    ("--time-path", "--time-path=meta.sent --time-path=meta.sent"),
  )

  with_log(chat, () => {
    outcome = run_command("logs trim chat --keep 30d --allow-no-readers {options}")
    expect (outcome.exit_code, outcome.stdout) == (2, "")
    expect outcome.stderr.contains("{name} was given twice")
    expect read_file(start_file) is none
    expect_trimmed(chat, 0)
  })
}

test "only register has --from-end" with scenarios {
  with_log(chat, () => {
    register_at_30()
    command = each("save chat ann 75", "unregister chat ann", "start chat", "trim chat --keep 30d")
    outcome = run_command("logs {command} --from-end")
    expect (outcome.exit_code, outcome.stdout) == (2, "") and outcome.stderr.contains("from-end")
    expect read_file(ann_file) == "30\n" and read_file("logs/chat") == chat
  })
}

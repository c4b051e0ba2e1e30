// Records of several lines, with `--multiline`.
import server/scenarios { run_command, write_file }
import ../main { as_root_with_log, with_log }
import ./helpers {
  add_reader, append_unsynced, at_each_file_operation, erased, expect_trimmed, logtrim,
  published_start, start_file, traces,
}

test "a reader inside a record of several lines holds it back" with scenarios {
  with_log(traces, () => {
    write_file(start_file, "0\n")
    add_reader("ann", 125)
    expect logtrim("trim chat --keep 30d --multiline").lines()[1..] == [
      "  first surviving offset is 79 (was 0)",
      "  expired records end at 145, before a record from 2999-06-01T00:00:00Z",
      "  held back by ann at 125: 20 bytes expired but unread",
    ]

    expect_trimmed(traces, 79)
  })
}

test "a reader at any offset keeps all the lines of the record that it's in" with scenarios {
  run_as_written()
  with_log(traces, () => {
    position = each(0..=traces.size)
    add_reader("ann", position)
    _ = logtrim("trim chat --keep 30d --multiline")
    expect_trimmed(traces, if position < 79 { 0 } else if position < 145 { 79 } else { 145 })
  })
}

test "with --multiline, the last record stays, and that's no failure" with scenarios {
  contents = [
    "\tat an older trace\nValueError\n",
    "2020-01-01 00:00:00 ERROR refund\n\tat refund\n",
    "2020-01-01 00:00:01 ERROR payment\n\tat charge\n",
    "2020-01-01 00:00:02 INFO half writ",
  ].join("")

  with_log(contents, () => {
    options = "--allow-no-readers --multiline --drop-undated --time-format datetime --time-zone UTC"
    expect logtrim("trim chat --keep 30d {options}").lines()[1..] == [
      "  first surviving offset is 74 (was 0)",
      "  expired records end at 74, before the last record, which may still grow",
    ]

    expect_trimmed(contents, 74)
  })
}

test "the next trim finishes a hole that ends among a record's later lines" with scenarios {
  run_as_written()
  with_log(erased(traces, each(0..=145)), () => {
    write_file(start_file, "145\n")
    add_reader("ann", 145)
    _ = logtrim("trim chat --keep 30d --multiline")
    expect_trimmed(traces, 145)
  })
}

test "a record's lines stay together, though more arrive and a reader moves at any point of a trim"
    with scenarios {
  run_as_written()

  // The last line could still turn out to begin a record, or to belong to the second.
  front = traces[..145] + "2020-01-01T00:00:02Z"
  (rest, is_new_record) = each((" INFO paid\n\tat pay\n", true), ("ulu\n\tat pay\n", false))
  as_root_with_log(front, () => {
    _ = logtrim("register chat ann")
    _ = logtrim("save chat ann {front.size}")
    position = each(125, front.size + rest.size)
    (trim, appended) = at_each_file_operation(
      200,
      () => run_command("logs trim chat --keep 30d --multiline"),
      () => {
        append_unsynced(rest)
        logtrim("save chat ann {position}")
      },
    )

    if appended is none { return }
    expect (trim.exit_code, trim.stderr) == (0, "")
    start = if is_new_record and position > 145 { 145 } else { 79 }
    expect published_start() == 79 or published_start() == start
    expect_trimmed(front + rest, published_start())

    _ = logtrim("trim chat --keep 30d --multiline")
    expect_trimmed(front + rest, start)
  })
}

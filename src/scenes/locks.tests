// Commands that run at once, and locks that another program holds.
import io
import tasks
import server/scenarios {
  check_concurrent, read_file, remove_file, run_command, start_command, write_file,
}
import ../main { as_root_with_log, with_log }
import ./helpers {
  SampleCommand, append_unsynced, at_each_file_operation, chat, erased, expect_trimmed, in_logs,
  logtrim, new_record, readers_folder, register_at_30, spare_file,
}

test "two commands at once act as if one ran after the other" (
  first: SampleCommand,
  second: SampleCommand,
) with scenarios {
  set_time_limit(120s)
  with_log(chat, () => {
    _ = logtrim("register chat ann")
    _ = logtrim("save chat ann 90")
    check_concurrent(first.arguments, second.arguments, busy: ["another trim"])
  })
}

test "a writer and two readers can act at any point of a trim" with scenarios {
  with_log(chat, () => {
    _ = logtrim("register chat ann")
    _ = logtrim("save chat ann 90")
    (trim, others) = at_each_file_operation(
      150,
      () => run_command("logs trim chat --keep 30d"),
      () => {
        append_unsynced(new_record)
        rewind = run_command("logs save chat ann 60")
        (rewind.exit_code == 0, run_command("logs register chat bob").stdout)
      },
    )

    (was_rewound, bob_position) = others else return
    expect trim.exit_code == 0
    start = match (was_rewound, bob_position) {
      (true, "0\n") => 0
      (true, "60\n") => 60
      (false, "90\n") => 90
      else => panic("no order of the three commands gives that")
    }

    expect_trimmed(chat + new_record, start)
  })
}

// Locks a folder as another program would, unless it's locked already.
fn hold_lock(path: Str) -> io.Lock? {
  in_logs(logs => logs.subfolder(path).lock(0s) catch io.Error { reason: :busy, .. } { none })
}

const trim_both = "logs trim chat other --keep 30d --allow-no-readers"
const readers_locked = "logtrim: chat: its readers are locked: gave up after waiting 30s\n"

test "a trim gives up on a log whose readers stay locked, and goes on to the next" with scenarios {
  with_log(chat, () => {
    write_file("logs/other", chat)
    register_at_30()
    _held = hold_lock(readers_folder)

    trim = start_command(trim_both)
    expect trim.wait_for_exit(30s) is none
    expect (trim.wait_for_exit(1s), trim.stderr()) == (1, readers_locked)
    expect trim.stdout().starts_with("other: freed 120 bytes\n")
    expect_trimmed(chat, 0)
    expect read_file("logs/other") == erased(chat, 120)
  })
}

test "whenever the readers are locked, a trim changes nothing or reports, and then goes on"
    with scenarios {
  set_time_limit(120s)
  run_as_written()
  as_root_with_log(chat, () => {
    write_file("logs/other", chat)
    register_at_30()
    (trim, held) = at_each_file_operation(
      400,
      () => {
        running = start_command(trim_both)
        _ = running.wait_for_exit(31s)
        running
      },
      () => {
        remove_file(spare_file)  // So the trim has a use for the lock at its end.
        hold_lock(readers_folder)
      },
    )

    if trim.stdout().starts_with("chat: freed 30 bytes\n") {
      expect (trim.exit_code(), trim.stderr()) == (0, "")
      expect_trimmed(chat, 30)
    } else {
      expect (trim.exit_code(), trim.stderr()) == (1, readers_locked)
      expect_trimmed(chat, 0)
    }

    expect trim.stdout().contains("other: freed 120 bytes\n")
    _ = take held
  })
}

test "a trim's waits for one log's readers add up, and each log has its own" with scenarios {
  with_log(chat, () => {
    write_file("logs/other", chat)
    for log in ["chat", "other"] { _ = logtrim("register {log} ann") }
    remove_file(spare_file)
    first = hold_lock(readers_folder)
    other = hold_lock(".logtrim/other/readers")
    trim = start_command(trim_both)
    expect trim.wait_for_exit(20s) is none

    // The trim gets the lock to make a spare file, and loses it again during its scan.
    _ = take first
    var second: io.Lock? = none
    while second is none {
      _ = tasks.sleep(100us)
      if read_file(spare_file) is not none { second = hold_lock(readers_folder) }
    }

    expect trim.wait_for_exit(35s) is none
    _ = take other
    expect (trim.wait_for_exit(1s), trim.stderr()) == (1, readers_locked)
    expect trim.stdout().starts_with("other: freed 0 bytes\n")
  })
}

test "a trim gets its turn among readers that leave the lock free for only a moment"
    with scenarios {
  with_log(chat, () => {
    register_at_30()
    var held = hold_lock(readers_folder)
    trim = start_command("logs trim chat --keep 30d")
    period = 1s * each(10..=14)
    while trim.wait_for_exit(period) is none {
      held = none
      _ = tasks.sleep(3ms)
      held = hold_lock(readers_folder)
    }

    expect (trim.exit_code(), trim.stderr()) == (0, "")
    expect_trimmed(chat, 30)
  })
}

test "a second trim fails at once, even while the first waits for the readers" with scenarios {
  with_log(chat, () => {
    register_at_30()
    held = hold_lock(readers_folder)
    first = start_command("logs trim chat --keep 30d")
    expect first.wait_for_exit(1s) is none

    second = start_command("logs trim chat --keep 30d")
    expect (second.wait_for_exit(1s), second.stderr())
      == (1, "logtrim: chat: another trim of this log is running\n")
    _ = take held
    expect first.wait_for_exit(1s) == 0
  })
}

test "a reader's command waits for the lock for as long as it takes" with scenarios {
  with_log(chat, () => {
    register_at_30()
    held = hold_lock(readers_folder)
    command = start_command(
      each(
        "logs register chat bob",
        "logs register chat bob --from-end",
        "logs save chat ann 60",
        "logs unregister chat ann",
      )
    )

    expect command.wait_for_exit(5m) is none
    _ = take held
    expect command.wait_for_exit(1s) == 0
  })
}

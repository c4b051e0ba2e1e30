// Kills, power cuts and failing disks, and what the next command makes of what they leave.
import io
import unix { FakeProcess, Process }
import server/scenarios {
  check_all_or_nothing, kill, main_host, power_loss, read_file, remove_file, run_command,
  write_file,
}
import ../erasing { StepBytes }
import ../expiry { Policy }
import ../holes { Holes }
import ../main { FakeHoles, with_log }
import ../stamps { Layout }
import ../trimming
import ./helpers {
  add_reader, ann_file, append_unsynced, at_file_operation, chat, cut_power_each_way, erased,
  expect_trimmed, fingerprint_file, logtrim, new_record, numbered, old_record, published_start,
  register_at_30, start_file,
}

test "the next trim finishes a hole that was cut short anywhere" with scenarios {
  with_log(erased(chat, each(0, 1, 29, 30, 45, 119)), () => {
    write_file(start_file, "120\n")
    add_reader("ann", 120)
    _ = logtrim("trim chat --keep 30d")
    expect_trimmed(chat, 120)
  })
}

test "whatever fails, a reader's file is the old one or the new one" with scenarios {
  with_log(chat, () => {
    _ = logtrim("register chat ann")
    check_all_or_nothing(
      each("logs save chat ann 30", "logs register chat bob", "logs register chat bob --from-end")
    )
  })
}

test "whatever fails, the published start leads to intact records" with scenarios {
  with_log(chat, () => {
    register_at_30()
    _ = logtrim("trim chat --keep 30d")
    _ = logtrim("save chat ann 100")

    // The second run has to cope with what the first one left.
    simulate(() => for _ in 0..2 { _ = run_command("logs trim chat --keep 30d") })
    power_loss()
    start = logtrim("start chat").trim().to_int() else panic("the start is damaged")
    expect start is 30 | 90
    expect read_file("logs/chat")?.slice(start, chat.size) == chat[start..]

    _ = logtrim("trim chat --keep 30d")
    expect_trimmed(chat, 90)
  })
}

// It stands in for main, whose steps are far larger than a simulated log.
fn trim_chat_in_steps(step_bytes: StepBytes, is_multiline: Bool) -> u8 {
  policy = Policy { cutoff: Clock.now() - 720h, layout: Layout { is_multiline } }
  settings = trimming.Settings { policy, allows_no_readers: false, step_bytes }
  with Holes = FakeHoles {}, Process = FakeProcess {} {
    _ = trimming.trim(io.Folder.open_to_edit("logs"), "chat", settings) catch _ { return 1 }
  }

  0
}

// Its records end at 30, 60, 170, 200 and 230.
const uneven_chat =
  old_record.repeat(2) + old_record.replace("old", "o".repeat(83)) + old_record + new_record

// A simulation can't pause inside FakeHoles. With steps this small, a read that it can pause at
// comes between any two punches, and none of them ends where a record does.
fn with_stepped_trims(scene: fn(Str)) {
  is_multiline = each(false, true)

  // Either way, the records end at the same offsets.
  contents = if is_multiline {
    uneven_chat.replace(" o", "\no").replace(" chat", "\n\tat ")
  } else {
    copy uneven_chat
  }

  scenarios.run(
    () => trim_chat_in_steps(7, is_multiline),
    autostart: false,
    files: [("logs/chat", contents), (ann_file, "230\n"), (start_file, "0\n")],
    () => scene(contents),
  )
}

test "a kill between any two steps of a punch leaves whole records" with scenarios {
  with_stepped_trims(contents => {
    limit = 250
    var hole_ends = Set<Int>()
    for operation in 1..=limit {
      write_file("logs/chat", contents)
      write_file(start_file, "0\n")
      remove_file(fingerprint_file)
      _ = at_file_operation(operation, limit, () => run_command(""), () => kill())

      hole_end = read_file("logs/chat")?.bytes.find_where(byte => byte != 0) else panic("it's gone")
      expect read_file("logs/chat") == erased(contents, hole_end)
      expect hole_end <= published_start()
      hole_ends.add(hole_end)

      expect run_command("").exit_code == 0
      expect published_start() == 200 and read_file("logs/chat") == erased(contents, 200)
    }

    expect hole_ends.keys() == [0, 30, 60, 170, 200]
  })
}

test "whatever fails between the steps of a punch, the next trim finishes the hole" with scenarios {
  set_time_limit(120s)
  with_stepped_trims(contents => {
    simulate(() => for _ in 0..2 { _ = run_command("") })
    power_loss()
    start = published_start()
    expect start is 0 | 200
    expect read_file("logs/chat")?.slice(start, contents.size) == contents[start..]

    expect run_command("").exit_code == 0
    expect published_start() == 200 and read_file("logs/chat") == erased(contents, 200)
  })
}

fn save_unsynced(path: Path, contents: Str) {
  main_host().run_function(() => io.save(path, contents, durable: false) catch e { panic("{e}") })
}

test "a power cut after a trim leaves the log and the readers at or past the start" with scenarios {
  with_log(old_record, () => {
    _ = logtrim("register chat ann")
    append_unsynced(old_record)
    save_unsynced("logs/.logtrim/chat/readers/ann", "60\n")

    _ = logtrim("trim chat --keep 30d")
    cut_power_each_way()
    expect read_file(ann_file) == "60\n"
    expect_trimmed(old_record.repeat(2), 60)
  })
}

test "a power cut during a trim leaves the log and the readers at or past the start"
    with scenarios {
  set_time_limit(120s)
  with_log(old_record, () => {
    _ = logtrim("register chat ann")
    append_unsynced(old_record)
    save_unsynced("logs/.logtrim/chat/readers/ann", "60\n")

    _ = simulate(only: [:power_loss], () => run_command("logs trim chat --keep 30d"))
    cut_power_each_way()
    if read_file(start_file) == "0\n" {
      expect read_file("logs/chat")?.first_bytes(30) == old_record
    } else {
      expect read_file(start_file) == "60\n" and read_file(ann_file) == "60\n"
      expect read_file("logs/chat")?.size == 60
    }
  })
}

test "a power cut after a save doesn't let a trim erase what's appended next" with scenarios {
  // The log is longer than its fingerprint's sample, so `save` has no need to renew that.
  with_log(numbered(0, 100), () => {
    _ = logtrim("register chat ann")
    append_unsynced(numbered(100, 1))
    _ = logtrim("save chat ann 5050")
    cut_power_each_way()

    unread = numbered(101, 1)
    append_unsynced(unread)
    _ = logtrim("trim chat --keep 30d")
    expect read_file("logs/chat")?.last_bytes(unread.size) == unread
  })
}

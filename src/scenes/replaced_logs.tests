// Telling a log that has been replaced from the same one, a copy of it or a restored backup.
import file_details
import server/scenarios { power_loss, read_file, run_command, write_file }
import ../main { as_root_with_log, log_in_as, service, with_log }
import ./helpers {
  add_reader, ann_file, append_unsynced, chat, cut_power_each_way, erased, expect_refusal,
  expect_trimmed, fill_disk, fingerprint_file, in_logs, live_file, logtrim, new_record, numbered,
  old_record, set_free_bytes, start_file,
}

test "a log that has been emptied and written again isn't erased by its old start" with scenarios {
  (contents, message) = each(
    (new_record, "the log ends at 30, which is below its first surviving offset, 60"),
    (new_record.repeat(6), "isn't all expired records"),
  )

  with_log(contents, () => {
    write_file(start_file, "60\n")
    add_reader("ann", 60)
    outcome = run_command("logs trim chat --keep 30d")
    expect outcome.exit_code == 1 and outcome.stderr.contains(message)
    expect read_file("logs/chat") == contents
  })
}

const replaced = "the log seems to have been replaced: remove logs/.logtrim/chat and register the readers again, or if it's the same log, remove just {fingerprint_file}"

// One that's rewritten keeps its inode number, as one that's removed and created again may.
type Replacement = moved_away | rewritten

fn replace_log(how: Replacement, contents: Str) {
  in_logs(logs => {
    if how is :moved_away { logs.rename("chat", "chat.old") }
    file = logs.open_to_write("chat")
    file.resize(0)
    file.add(contents)
    file.sync()
  })
}

fn expect_trim_refused_as_replaced(contents: Str) {
  start = logtrim("start chat")
  expect_refusal("trim chat --keep 30d --dry-run", "chat: {replaced}")
  expect_refusal("trim chat --keep 30d", "chat: {replaced}")
  expect read_file("logs/chat") == contents and logtrim("start chat") == start
}

test "a log that has been replaced isn't erased by the old one's start or readers" with scenarios {
  with_log(numbered(0, 1000), () => {
    _ = logtrim("register chat ann")
    _ = logtrim("save chat ann {each(0, 25_000, 49_950, 50_000)}")
    _ = logtrim("trim chat --keep 30d")
    if each(false, true) { add_reader("ann", 50_000) }

    others = numbered(1000, 1000)
    replace_log(each(Replacement.all), others)
    expect_trim_refused_as_replaced(others)
  })
}

test "a log that's replaced before its first trim isn't erased, whoever wrote the position"
    with scenarios {
  (registered_with, is_saved_by_reader) = each((1000, false), (1000, true), (0, false))
  with_log(numbered(0, registered_with), () => {
    _ = logtrim("register chat ann")
    append_unsynced(numbered(registered_with, 1000 - registered_with))
    if is_saved_by_reader { add_reader("ann", 25_000) } else { _ = logtrim("save chat ann 25000") }

    others = numbered(1000, 1000)
    replace_log(each(Replacement.all), others)
    expect_trim_refused_as_replaced(others)
  })
}

test "a log that has lost a record is another log, since all those after it have moved"
    with scenarios {
  with_log(numbered(0, 1000), () => {
    add_reader("ann", 25_000)
    _ = logtrim("trim chat --keep 30d")
    add_reader("ann", 45_000)

    edited = erased(numbered(0, 800) + numbered(801, 300), 25_000)
    replace_log(each(Replacement.all), edited)
    expect_trim_refused_as_replaced(edited)
  })
}

test "a reader can leave a log that has been replaced, but can't join it or save" with scenarios {
  with_log(numbered(0, 4), () => {
    _ = logtrim("register chat ann")
    replace_log(each(Replacement.all), numbered(4, 4))
    for command in ["register chat ann", "register chat bob", "save chat ann 100"] {
      expect_refusal(command, replaced)
    }

    expect_refusal("register chat live --from-end", replaced)
    expect read_file(live_file) is none
    expect read_file(ann_file) == "0\n"
    expect logtrim("unregister chat ann") == ""
  })
}

test "both of the ways out that a replaced log's refusal gives work" with scenarios {
  with_log(numbered(0, 4), () => {
    add_reader("ann", 100)
    _ = logtrim("trim chat --keep 30d")
    others = numbered(4, 4)
    replace_log(:moved_away, others)

    (removed, start) = each((".logtrim/chat", 0), (".logtrim/chat/fingerprint", 100))
    in_logs(logs => logs.remove_tree(removed))
    expect logtrim("register chat ann") == "{start}\n"
    _ = logtrim("trim chat --keep 30d")
    expect_trimmed(others, start)
  })
}

test "each trim's fingerprint takes in what has been appended since the last one" with scenarios {
  with_log(numbered(0, 200), () => {
    add_reader("ann", 1000)
    _ = logtrim("trim chat --keep 30d")
    append_unsynced(numbered(200, 200))
    _ = logtrim("trim chat --keep 30d")

    edited = erased(numbered(0, 250) + numbered(251, 200), 1000)
    replace_log(each(Replacement.all), edited)
    expect_trim_refused_as_replaced(edited)
  })
}

test "on a full disk, the old fingerprint goes on telling the log from another" with scenarios {
  contents = numbered(0, 4)
  with_log(numbered(0, 2), () => {
    _ = logtrim("register chat ann")
    append_unsynced(numbered(2, 2))
    add_reader("ann", 150)
    before = read_file(fingerprint_file)
    fill_disk()
    _ = logtrim("trim chat --keep 30d")
    expect_trimmed(contents, 150)
    expect read_file(fingerprint_file) == before

    set_free_bytes(10_000)
    _ = logtrim("trim chat --keep 30d --dry-run")
    others = numbered(4, 4)
    replace_log(each(Replacement.all), others)
    expect_trim_refused_as_replaced(others)
  })
}

test "however a trim is cut short, it knows its log from another afterward" with scenarios {
  set_time_limit(120s)
  with_log(numbered(0, 4), () => {
    add_reader("ann", 50)
    _ = logtrim("trim chat --keep 30d")
    append_unsynced(numbered(4, 1))
    add_reader("ann", 200)
    _ = simulate(() => run_command("logs trim chat --keep 30d"))
    power_loss()

    _ = logtrim("trim chat --keep 30d --dry-run --drop-undated")
    others = numbered(5, 5)
    replace_log(:rewritten, others)
    expect_trim_refused_as_replaced(others)
  })
}

test "a damaged fingerprint isn't taken for a missing one" with scenarios {
  with_log(chat, () => {
    add_reader("ann", 180)
    write_file(fingerprint_file, each("", `{"inode":1,"from":0,"to":99999999999,"sha256":""}`))
    expect_refusal(
      "trim chat --keep 30d",
      "chat: \"{fingerprint_file}\" doesn't hold a fingerprint",
    )
    expect_trimmed(chat, 0)
  })
}

test "a reader that may not read or write the fingerprint can still register and save"
    with scenarios {
  as_root_with_log(chat, () => {
    log_in_as(service)
    _ = logtrim("register chat ann")
    append_unsynced(new_record)
    (path, mode) = each((".logtrim/chat", 0o555), (".logtrim/chat/fingerprint", 0))
    in_logs(logs => file_details.set_metadata(logs, path, mode: mode))

    expect logtrim("register chat bob") == "0\n"
    expect logtrim("save chat bob 210") == ""
  })
}

test "a log isn't taken for another because a power cut shortened it" with scenarios {
  with_log(old_record, () => {
    _ = logtrim("register chat ann")
    append_unsynced(old_record)
    _ = logtrim(each("register chat bob", "save chat ann 30"))
    cut_power_each_way()
    append_unsynced(new_record)
    _ = logtrim("trim chat --keep 30d")
  })
}

test "a copy of a log takes its place, and then it's the one that's known" with scenarios {
  contents = numbered(0, 200)
  with_log(contents, () => {
    add_reader("ann", 5000)
    _ = logtrim("trim chat --keep 30d")
    replace_log(:moved_away, erased(contents, 5000))

    add_reader("ann", 10_000)
    for _ in 0..2 { _ = logtrim("trim chat --keep 30d") }
    expect_trimmed(contents, 10_000)
  })
}

test "a log that's renamed along with its folder in .logtrim is the same log" with scenarios {
  with_log(chat, () => {
    add_reader("ann", 30)
    _ = logtrim("trim chat --keep 30d")
    add_reader("ann", 60)
    in_logs(logs => {
      logs.rename("chat", "talk")
      logs.rename(".logtrim/chat", ".logtrim/talk")
    })

    _ = logtrim("trim talk --keep 30d")
    expect read_file("logs/talk") == erased(chat, 60)
  })
}

test "a backup that has a hole, and is registered afresh, begins after that hole" with scenarios {
  contents = old_record + new_record + old_record
  with_log(erased(contents, 30), () => {
    _ = logtrim("register chat ann")
    _ = logtrim("save chat ann 90")
    _ = logtrim("trim chat --keep 30d {each("--drop-undated", "")}".trim())
    expect read_file("logs/chat") == erased(contents, 30)
    expect logtrim("register chat bob") == "30\n"
  })
}

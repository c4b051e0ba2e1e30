// Dry runs, alone and while other commands run.
import file_details
import sim
import tasks
import server/scenarios { CommandResult, read_file, run_command, write_file }
import ../main { as_root_with_log, log_in_as, service, with_log }
import ./helpers {
  add_reader, ann_file, at_each_file_operation, chat, erased, expect_trimmed, in_logs, logtrim,
  new_record, old_record, readers_folder, register_at_30, start_file,
}
import ./links { plant }

test "a dry run reports what a trim would do, and changes nothing" with scenarios {
  contents = old_record.repeat(200)
  with_log(contents, () => {
    expect logtrim("trim chat --keep 30d --dry-run --allow-no-readers").contains("would be 6000")
    add_reader("ann", 5000)
    expect logtrim("trim chat --keep 30d --dry-run").lines() == [
      "chat: would free about 4096 bytes (4.0 KiB)",
      "  first surviving offset would be 4980 (was 0)",
      "  expired records end at 6000, after the last whole record",
      "  held back by ann at 5000: 1000 bytes expired but unread",
    ]

    expect read_file("logs/chat") == contents
    expect read_file(start_file) is none
  })
}

const dry_run_chat = "logs trim chat --keep 30d --dry-run"

type Spoiled = damaged | denied | folder | dangling_link

test "a dry run fails if a position is damaged or unreadable" with scenarios {
  as_root_with_log(chat, () => {
    log_in_as(service)
    for reader in ["ann", "bob"] { _ = logtrim("register chat {reader}") }
    path = "{readers_folder}/ann"
    match each(Spoiled.all) {
      :damaged => write_file(ann_file, "soon\n")
      :denied => in_logs(logs => file_details.set_metadata(logs, path, mode: 0))
      :folder => in_logs(logs => {
        logs.remove(path)
        logs.make_folders(path)
      })
      :dangling_link => plant(:symbolic, "logs/.logtrim/chat/readers/ann", "nowhere")
    }

    outcome = run_command(dry_run_chat)
    expect (outcome.exit_code, outcome.stdout) == (1, "") and outcome.stderr.contains(ann_file)
  })
}

// Runs the commands at each point of a dry run, which has to say what it would have before them,
// after them or between two of them.
fn expect_true_despite(commands: [Str]) {
  before = run_command(dry_run_chat)
  (during, later) = at_each_file_operation(
    70,
    () => run_command(dry_run_chat),
    () => commands.map(command => {
      _ = logtrim(command)
      run_command(dry_run_chat)
    }),
  )

  expect during == before or (later is some(answers) and answers.has(during))
}

test "a dry run gives a report with or without a reader that's unregistered meanwhile"
    with scenarios {
  with_log(chat, () => {
    register_at_30()
    _ = logtrim("register chat bob")
    expect_true_despite(["unregister chat bob"])
  })
}

test "a dry run stays true whatever any reader does, at any point" with scenarios {
  run_as_written()
  with_log(chat, () => {
    register_at_30()
    if each(false, true) { _ = logtrim("register chat bob") }
    command = each(
      "register chat eve",
      "register chat eve --from-end",
      "save chat ann 0",
      "save chat ann 180",
      "unregister chat ann",
    )

    expect_true_despite([command])
  })
}

test "a dry run isn't refused for having no readers if one takes over from another" with scenarios {
  with_log(chat, () => {
    register_at_30()
    expect_true_despite(["register chat bob", "unregister chat ann"])
  })
}

test "a trim that begins during a dry run succeeds" with scenarios {
  with_log(chat, () => {
    register_at_30()
    (_, trim) = sim.pause_at_file_operation(
      14,
      5s,
      () => run_command("logs trim chat --keep 30d --dry-run"),
      _ => run_command("logs trim chat --keep 30d"),
    )

    expect trim?.stderr == ""
    expect_trimmed(chat, 30)
  })
}

// How far the log had got before a dry run and a trim overlap.
type History = unregistered | registered | trimmed | half_erased

// It takes --drop-undated to erase its second record, and --keep 1h to erase its fourth.
const mixed_chat = old_record + "oops\n" + old_record + new_record + old_record
const widest_trim = "logs trim chat --keep 1h --drop-undated --allow-no-readers"

fn with_history(scene: fn(Str)) {
  history = each(History.all)
  hole_end = match history {
    :unregistered | :registered => 0
    :trimmed => 30
    :half_erased => 10
  }

  as_root_with_log(erased(mixed_chat, hole_end), () => {
    if hole_end > 0 { write_file(start_file, "30\n") }
    if history is not :unregistered {
      _ = logtrim("register chat ann")
      _ = logtrim("save chat ann 95")
    }

    scene(each("{widest_trim} --dry-run", "logs trim chat --keep 30d --allow-no-readers --dry-run"))
  })
}

// The dry run has to say what it would have before the trim or after it, or that it met a trim.
fn expect_true_despite_trim(dry_run: Str, overlap: fn() -> CommandResult?) {
  before = run_command(dry_run)
  during = overlap() else return
  after = run_command(dry_run)
  met_trim = [
    "another trim of this log is running",
    "a trim of this log ran during the dry run",
  ].map(reason => CommandResult { exit_code: 1, stderr: "logtrim: chat: {reason}\n" })
  expect ([before, after] + met_trim).has(during)
}

fn expect_widest_trim() {
  outcome = run_command(widest_trim)
  expect (outcome.exit_code, outcome.stderr) == (0, "")
}

test "a trim can run at any point of a dry run, which stays true" with scenarios {
  with_history(dry_run => expect_true_despite_trim(dry_run, () => {
    at_each_file_operation(70, () => run_command(dry_run), () => expect_widest_trim()).0
  }))
}

test "a dry run can run at any point of a trim, and stays true" with scenarios {
  with_history(dry_run => expect_true_despite_trim(dry_run, () => {
    at_each_file_operation(250, () => expect_widest_trim(), () => run_command(dry_run)).1
  }))
}

test "a dry run stays true if it and a trim are both partway through at once" with scenarios {
  with_history(dry_run => expect_true_despite_trim(dry_run, () => {
    sim.set_max_delay(1s)
    simulate(only: [], () => tasks.all(() => run_command(dry_run), () => expect_widest_trim()).0)
  }))
}

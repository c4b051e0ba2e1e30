// Who owns what root creates, and which modes are kept.
import file_details
import server/scenarios { CommandResult, main_host, run_command, write_file }
import ../main { as_root_with_log, log_in_as, root, service }
import ./helpers {
  SampleCommand, at_each_file_operation, chat, fill_disk, in_logs, logtrim, register_at_30,
}

data Access { owner: (Int, Int), mode: Int }

fn set_access(path: Str, access: Access) {
  (user, group) = access.owner
  in_logs(logs => {
    file_details.set_metadata(logs, path, mode: access.mode, user: user, group: group)
    logs.sync(path)
  })
}

fn access_of(path: Str) -> Access {
  found = in_logs(logs => file_details.metadata_in(logs, path)) else panic("{path} is missing")
  Access { owner: (found.user, found.group), mode: found.mode }
}

test "root's refused trim and its register leave the owner able to go on" with scenarios {
  as_root_with_log(chat, () => {
    set_access("", Access { owner: service, mode: 0o755 })
    set_access("chat", Access { owner: service, mode: 0o644 })
    _ = run_command(each("logs trim chat --keep 30d", "logs register chat ann"))
    expect access_of(".logtrim/chat/readers").owner == service

    log_in_as(service)
    expect logtrim("register chat ann") == "0\n"
    expect logtrim("save chat ann 30") == ""
    expect access_of(".logtrim/chat/readers/ann").owner == service
  })
}

const keeper = (1234, 5678)

pub fn with_owned_log(scene: fn()) {
  as_root_with_log(chat, () => {
    set_access("", Access { owner: keeper, mode: 0o755 })
    set_access("chat", Access { owner: service, mode: 0o644 })
    scene()
  })
}

// Checks everything in the folder, so it also finds a temporary file that was left behind.
fn expect_given_to_owners() {
  entries = in_logs(logs => logs.walk(enter: _ => true))
  for entry in entries {
    expected = if entry.name == ".logtrim" { keeper } else { service }
    expect entry.name is "chat" | ".logtrim" or entry.name.starts_with(".logtrim/chat")
    expect not entry.name.contains("/.")
    expect "{entry.name} {access_of(entry.name).owner}" == "{entry.name} {expected}"
  }
}

test "whoever runs which commands, the registry belongs to the owners" (
  turns: List<(Bool, SampleCommand)>,
) with scenarios {
  with_owned_log(() => {
    _ = logtrim("register chat eve")
    for (is_root, command) in turns.first_items(6) {
      log_in_as(if is_root { root } else { service })
      _ = run_command(command.arguments)
      expect_given_to_owners()
    }
  })
}

test "the registry belongs to the owners once root has repeated a command that was cut short"
    with scenarios {
  with_owned_log(() => {
    command = each("register chat ann", "trim chat --keep 30d --allow-no-readers")
    _ = simulate(() => run_command("logs {command}"))
    _ = logtrim(command)
    main_host().edit_disk(disk => disk.restart(0))
    expect_given_to_owners()
  })
}

test "two of root's commands can create the registry at once" with scenarios {
  with_owned_log(() => {
    (first, second) = at_each_file_operation(
      300,
      () => run_command("logs register chat ann"),
      () => run_command("logs register chat bob"),
    )

    expect first == CommandResult { stdout: "0\n" }
    if second is some(outcome) { expect outcome == first }
    expect_given_to_owners()
  })
}

test "whoever can use the folder can use the .logtrim that root creates" (mode: u16)
    with scenarios {
  with_owned_log(() => {
    folder_mode = Int(mode) & 0o1777
    set_access("", Access { owner: keeper, mode: folder_mode })
    main_host().edit_disk(disk => disk.default_umask = 0o077)
    _ = logtrim("register chat ann")
    expect access_of(".logtrim") == Access { owner: keeper, mode: folder_mode | 0o700 }
  })
}

test "what existed before root's commands keeps its owner and mode" with scenarios {
  with_owned_log(() => {
    _ = logtrim("register chat ann")
    names = ["", "/chat", "/chat/start", "/chat/readers", "/chat/readers/ann"]
    access = Access { owner: (77, 88), mode: 0o750 }
    for name in names { set_access(".logtrim{name}", access) }

    _ = logtrim("register chat ann")
    _ = logtrim("save chat ann 30")
    if each(false, true) { fill_disk() }
    _ = logtrim("trim chat --keep 30d")
    for name in names { expect access_of(".logtrim{name}") == access }
  })
}

test "the owner's trim keeps the access that readers were given to the start" with scenarios {
  as_root_with_log(chat, () => {
    // Without these, `io` takes the service's 65534 for a container's unknown owner (NOTES.md).
    for id in ["uid", "gid"] { write_file("/proc/self/{id}_map", "0 0 4294967295\n") }
    log_in_as(service)
    main_host().edit_disk(disk => disk.default_umask = each(0o077, 0o022))
    register_at_30()
    access = Access { owner: service, mode: each(0o600, 0o640, 0o644, 0o664) }
    set_access(".logtrim/chat/start", access)

    if each(false, true) { fill_disk() }
    _ = logtrim("trim chat --keep 30d")
    expect access_of(".logtrim/chat/start") == access
  })
}

// Links that another account plants, to have root change a file outside the folder.
import file_details
import io
import server/scenarios { main_host, read_file, run_command, write_file }
import ./accounts { with_owned_log }
import ./helpers {
  SampleCommand, append_unsynced, at_each_file_operation, chat, expect_trimmed, fill_disk, in_logs,
  old_record, register_at_30,
}

pub type Link = hard | symbolic

// Puts a link in place of whatever is at `path`.
pub fn plant(link: Link, path: Path, target: Path) {
  main_host().run_function(() => {
    {
      io.remove_tree(path)
      match link {
        :hard => file_details.make_hard_link(target, path)
        :symbolic => file_details.make_symlink(target, path)
      }
    } catch e {
      panic("{e}")
    }
  })
}

test "on a full disk, a spare file that's a hard link isn't written" with scenarios {
  with_owned_log(() => {
    write_file("outside", "precious\n")
    register_at_30()
    plant(:hard, "logs/.logtrim/chat/spare", "/here/outside")
    fill_disk()

    outcome = run_command("logs trim chat --keep 30d")
    expect read_file("outside") == "precious\n"
    expect outcome.exit_code == 1
    expect_trimmed(chat, 0)
  })
}

// Each of these would pass for a part of a log or its registry.
const outside_files = [("log", chat), ("offset", "0\n")]

// Runs `attack`, and checks that everything outside the folder is as it was.
fn expect_outside_unharmed(attack: fn()) {
  for (name, contents) in outside_files { write_file("outside/{name}", contents) }
  main_host().run_function(() => io.make_folders("outside/folder") catch e { panic("{e}") })
  before = describe_outside()
  attack()
  expect describe_outside() == before
}

fn describe_outside() -> List<Text> {
  main_host().run_function(() => {
    {
      outside = io.Folder.open_to_read("outside")
      outside.walk(enter: _ => true).map(entry => {
        found = file_details.metadata_in(outside, entry.name) else panic("it was just listed")
        contents = if found.kind is :file { outside.read_text(entry.name) } else { "" }
        "{entry.name} {found.user} {found.group} {found.mode} {contents}"
      })
    } catch e {
      panic("{e}")
    }
  })
}

// Swaps one of the names in the folder, whichever there are by now, for a link that leads outside.
fn plant_somewhere(link: Link, choice: Size) {
  entries = in_logs(logs => logs.walk(enter: _ => true))
  entry = entries[choice % entries.size]
  root_path: Path = "logs"
  plant(link, root_path.inside(entry.name) else panic("it was just listed"), match entry.name {
    "chat" => "/here/outside/log"
    _ if entry.stat.kind is :folder and link is :symbolic => "/here/outside/folder"
    else => "/here/outside/offset"
  })
}

test "no link, at any name, has any command of root's harm what's outside" with scenarios {
  with_owned_log(() => expect_outside_unharmed(() => {
    register_at_30()
    plant_somewhere(each(Link.all), each(0..8))
    if each(false, true) { fill_disk() }
    _ = run_command(each(SampleCommand.all).arguments)
  }))
}

test "a link that arrives while root creates the registry harms nothing outside" with scenarios {
  with_owned_log(() => expect_outside_unharmed(() => {
    (link, choice) = (each(Link.all), each(0..5))
    _ = at_each_file_operation(
      250,
      () => run_command("logs register chat ann"),
      () => plant_somewhere(link, choice),
    )
  }))
}

// The disk is full for one of the trims, since only then is a file in the registry changed in
// place.
// Each command makes fewer file operations than its limit.
table Attacked      | arguments: Str              | is_disk_full: Bool | operation_limit: Int {
  trim              | "logs trim chat --keep 30d" | false              | 190
  trim_on_full_disk | "logs trim chat --keep 30d" | true               | 210
  register          | "logs register chat bob"    | false              | 120
  save              | "logs save chat ann 60"     | false              | 90
  unregister        | "logs unregister chat ann"  | false              | 20
}

test "a link that arrives partway through any command of root's harms nothing outside"
    with scenarios {
  set_time_limit(120s)
  run_as_written()
  with_owned_log(() => expect_outside_unharmed(() => {
    register_at_30()
    append_unsynced(old_record)  // So the fingerprint is written too.
    expect in_logs(logs => logs.walk(enter: _ => true)).size == 8  // So no name is left out.
    (command, link, choice) = (each(Attacked.all), each(Link.all), each(0..8))
    if command.is_disk_full { fill_disk() }

    _ = at_each_file_operation(
      command.operation_limit,
      () => run_command(command.arguments),
      () => plant_somewhere(link, choice),
    )
  }))
}

test "a hard link that's taken away once root has opened it harms nothing outside" with scenarios {
  with_owned_log(() => expect_outside_unharmed(() => {
    register_at_30()
    plant(:hard, "logs/.logtrim/chat/spare", "/here/outside/offset")
    fill_disk()

    _ = at_each_file_operation(
      250,
      () => run_command("logs trim chat --keep 30d"),
      () => in_logs(logs => logs.remove(".logtrim/chat/spare")),
    )
  }))
}

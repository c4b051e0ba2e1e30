// These tests run the real main on a simulated machine.
import file_details
import glue
import sim
import unix { FakeProcess, FileControl, Process }
import server/scenarios { main_host, power_loss, read_file, run_command, write_file }
import ./holes { FileId, Holes }
import ./model { Entry, Expected, Model, Place, Style, Time, Trim }
import ./records { usual_chunk_bytes }
import ./scenes/helpers {
  add_reader, ann_file, append_unsynced, chat, cut_power_each_way, erased, expect_refusal,
  expect_trimmed, fill_disk, fingerprint_file, in_logs, live_file, logtrim, new_record, numbered,
  old_record, set_free_bytes, start_file,
}

// The simulated disk has no holes, so this writes zeros, and counts a zero as taking no space. Its
// blocks have one byte, and test/freed.py tries real ones. It checks the file's identity as holes.c
// does, which test/interrupted.py tries.
pub data FakeHoles { can_punch: Bool = true, may_write: Bool = true }

fn with_file<T: Owned>(id: FileId, f: fn(io.File) -> T fails io.Error) -> T {
  if sim.should_fail("holes") { fail glue.LibraryError { message: "Input/output error" } }
  {
    file = io.Folder.open_to_edit(".").open_to_write(id.path.utf8_lossy(), create: false)
    found = file_details.metadata_of(file)
    if (found.device, found.inode) != (id.device, id.inode) or found.links > 1 {
      fail file.error(:changed)
    }

    f(file)
  } catch e {
    fail glue.LibraryError { message: "{e}" }
  }
}

fn bytes_below(id: FileId, end: Size) -> List<u8> {
  with_file(id, file => file.read_exact(0, min(end, file.size())) else panic("the log shrank"))
}

pub FakeHoles is Holes {
  fn first_stored(self, id: FileId, end: Size) -> Size {
    bytes_below(id, end).find_where(byte => byte != 0) else end
  }

  fn stored_bytes(self, id: FileId, end: Size) -> Size {
    bytes_below(id, end).count(byte => byte != 0)
  }

  fn may_punch(self, id: FileId) -> Bool { with_file(id, _ => @may_write) }

  fn punch(self, id: FileId, end: Size) {
    if not @can_punch { fail glue.LibraryError { message: "unsupported" } }
    with_file(id, file => file.write_at(0, List.filled(end, u8(0))))
  }

  // The simulated disk can't lock a range of a folder, so this tries the lock that the mark goes
  // with, and nothing else runs before it lets go. test/interrupted.py tries the mark.
  fn is_marked(self, folder: List<u8>) -> Bool {
    opened = io.Folder.open_to_edit(".").subfolder(folder.utf8_lossy()) catch e {
      fail glue.LibraryError { message: "{e}" }
    }

    FileControl.flock(opened.handle, :shared) is :failed(:busy)
  }
}

fn main_with(holes: FakeHoles) -> u8 {
  (own_user, own_group) = main_host().edit_disk(disk => (disk.user, disk.group))
  with Holes = holes, Process = FakeProcess { own_user, own_group } { main() }
}

// Each account is a user and a group.
pub const root = (0, 0)
pub const service = (65534, 65534)

pub fn log_in_as(account: (Int, Int)) {
  main_host().edit_disk(disk => (disk.user, disk.group) = account)
}

pub fn as_root_with_log(contents: Str, holes: FakeHoles = FakeHoles {}, scene: fn()) {
  scenarios.run(() => main_with(holes), autostart: false, files: [("logs/chat", contents)], scene)
}

// Root writes the registry's files in a way of its own, so a scene runs for both kinds of account.
pub fn with_log(contents: Str, holes: FakeHoles = FakeHoles {}, scene: fn()) {
  as_root_with_log(contents, holes, () => {
    log_in_as(each(root, service))
    scene()
  })
}

test "a log that has been emptied and written again isn't erased by its old start" with scenarios {
  (contents, message) = each(
    (new_record, "the log ends at 30, which is below its first surviving offset, 60"),
    (new_record.repeat(6), "isn't all expired records"),
  )

  with_log(contents, () => {
    write_file(start_file, "60\n")
    add_reader("ann", 60)
    outcome = run_command("logs trim chat --keep 30d")
    expect outcome.exit_code == 1 and outcome.stderr.contains(message)
    expect read_file("logs/chat") == contents
  })
}

const replaced = "the log seems to have been replaced: remove logs/.logtrim/chat and register the readers again, or if it's the same log, remove just {fingerprint_file}"

// One that's rewritten keeps its inode number, as one that's removed and created again may.
type Replacement = moved_away | rewritten

fn replace_log(how: Replacement, contents: Str) {
  in_logs(logs => {
    if how is :moved_away { logs.rename("chat", "chat.old") }
    file = logs.open_to_write("chat")
    file.resize(0)
    file.add(contents)
    file.sync()
  })
}

fn expect_trim_refused_as_replaced(contents: Str) {
  start = logtrim("start chat")
  expect_refusal("trim chat --keep 30d --dry-run", "chat: {replaced}")
  expect_refusal("trim chat --keep 30d", "chat: {replaced}")
  expect read_file("logs/chat") == contents and logtrim("start chat") == start
}

test "a log that has been replaced isn't erased by the old one's start or readers" with scenarios {
  with_log(numbered(0, 1000), () => {
    _ = logtrim("register chat ann")
    _ = logtrim("save chat ann {each(0, 25_000, 49_950, 50_000)}")
    _ = logtrim("trim chat --keep 30d")
    if each(false, true) { add_reader("ann", 50_000) }

    others = numbered(1000, 1000)
    replace_log(each(Replacement.all), others)
    expect_trim_refused_as_replaced(others)
  })
}

test "a log that's replaced before its first trim isn't erased, whoever wrote the position"
    with scenarios {
  (registered_with, is_saved_by_reader) = each((1000, false), (1000, true), (0, false))
  with_log(numbered(0, registered_with), () => {
    _ = logtrim("register chat ann")
    append_unsynced(numbered(registered_with, 1000 - registered_with))
    if is_saved_by_reader { add_reader("ann", 25_000) } else { _ = logtrim("save chat ann 25000") }

    others = numbered(1000, 1000)
    replace_log(each(Replacement.all), others)
    expect_trim_refused_as_replaced(others)
  })
}

test "a reader can leave a log that has been replaced, but can't join it or save" with scenarios {
  with_log(numbered(0, 4), () => {
    _ = logtrim("register chat ann")
    replace_log(each(Replacement.all), numbered(4, 4))
    for command in ["register chat ann", "register chat bob", "save chat ann 100"] {
      expect_refusal(command, replaced)
    }

    expect_refusal("register chat live --from-end", replaced)
    expect read_file(live_file) is none
    expect read_file(ann_file) == "0\n"
    expect logtrim("unregister chat ann") == ""
  })
}

test "a reader that may not read or write the fingerprint can still register and save"
    with scenarios {
  as_root_with_log(chat, () => {
    log_in_as(service)
    _ = logtrim("register chat ann")
    append_unsynced(new_record)
    (path, mode) = each((".logtrim/chat", 0o555), (".logtrim/chat/fingerprint", 0))
    in_logs(logs => file_details.set_metadata(logs, path, mode: mode))

    expect logtrim("register chat bob") == "0\n"
    expect logtrim("save chat bob 210") == ""
  })
}

test "a log isn't taken for another because a power cut shortened it" with scenarios {
  with_log(old_record, () => {
    _ = logtrim("register chat ann")
    append_unsynced(old_record)
    _ = logtrim(each("register chat bob", "save chat ann 30"))
    cut_power_each_way()
    append_unsynced(new_record)
    _ = logtrim("trim chat --keep 30d")
  })
}

test "a log that has lost a record is another log, since all those after it have moved"
    with scenarios {
  with_log(numbered(0, 1000), () => {
    add_reader("ann", 25_000)
    _ = logtrim("trim chat --keep 30d")
    add_reader("ann", 45_000)

    edited = erased(numbered(0, 800) + numbered(801, 300), 25_000)
    replace_log(each(Replacement.all), edited)
    expect_trim_refused_as_replaced(edited)
  })
}

test "each trim's fingerprint takes in what has been appended since the last one" with scenarios {
  with_log(numbered(0, 200), () => {
    add_reader("ann", 1000)
    _ = logtrim("trim chat --keep 30d")
    append_unsynced(numbered(200, 200))
    _ = logtrim("trim chat --keep 30d")

    edited = erased(numbered(0, 250) + numbered(251, 200), 1000)
    replace_log(each(Replacement.all), edited)
    expect_trim_refused_as_replaced(edited)
  })
}

test "on a full disk, the old fingerprint goes on telling the log from another" with scenarios {
  contents = numbered(0, 4)
  with_log(numbered(0, 2), () => {
    _ = logtrim("register chat ann")
    append_unsynced(numbered(2, 2))
    add_reader("ann", 150)
    before = read_file(fingerprint_file)
    fill_disk()
    _ = logtrim("trim chat --keep 30d")
    expect_trimmed(contents, 150)
    expect read_file(fingerprint_file) == before

    set_free_bytes(10_000)
    _ = logtrim("trim chat --keep 30d --dry-run")
    others = numbered(4, 4)
    replace_log(each(Replacement.all), others)
    expect_trim_refused_as_replaced(others)
  })
}

test "a copy of a log takes its place, and then it's the one that's known" with scenarios {
  contents = numbered(0, 200)
  with_log(contents, () => {
    add_reader("ann", 5000)
    _ = logtrim("trim chat --keep 30d")
    replace_log(:moved_away, erased(contents, 5000))

    add_reader("ann", 10_000)
    for _ in 0..2 { _ = logtrim("trim chat --keep 30d") }
    expect_trimmed(contents, 10_000)
  })
}

test "a log that's renamed along with its folder in .logtrim is the same log" with scenarios {
  with_log(chat, () => {
    add_reader("ann", 30)
    _ = logtrim("trim chat --keep 30d")
    add_reader("ann", 60)
    in_logs(logs => {
      logs.rename("chat", "talk")
      logs.rename(".logtrim/chat", ".logtrim/talk")
    })

    _ = logtrim("trim talk --keep 30d")
    expect read_file("logs/talk") == erased(chat, 60)
  })
}

test "both of the ways out that a replaced log's refusal gives work" with scenarios {
  with_log(numbered(0, 4), () => {
    add_reader("ann", 100)
    _ = logtrim("trim chat --keep 30d")
    others = numbered(4, 4)
    replace_log(:moved_away, others)

    (removed, start) = each((".logtrim/chat", 0), (".logtrim/chat/fingerprint", 100))
    in_logs(logs => logs.remove_tree(removed))
    expect logtrim("register chat ann") == "{start}\n"
    _ = logtrim("trim chat --keep 30d")
    expect_trimmed(others, start)
  })
}

test "a backup that has a hole, and is registered afresh, begins after that hole" with scenarios {
  contents = old_record + new_record + old_record
  with_log(erased(contents, 30), () => {
    _ = logtrim("register chat ann")
    _ = logtrim("save chat ann 90")
    _ = logtrim("trim chat --keep 30d {each("--drop-undated", "")}".trim())
    expect read_file("logs/chat") == erased(contents, 30)
    expect logtrim("register chat bob") == "30\n"
  })
}

test "a damaged fingerprint isn't taken for a missing one" with scenarios {
  with_log(chat, () => {
    add_reader("ann", 180)
    write_file(fingerprint_file, each("", `{"inode":1,"from":0,"to":99999999999,"sha256":""}`))
    expect_refusal(
      "trim chat --keep 30d",
      "chat: \"{fingerprint_file}\" doesn't hold a fingerprint",
    )
    expect_trimmed(chat, 0)
  })
}

test "however a trim is cut short, it knows its log from another afterward" with scenarios {
  set_time_limit(120s)
  with_log(numbered(0, 4), () => {
    add_reader("ann", 50)
    _ = logtrim("trim chat --keep 30d")
    append_unsynced(numbered(4, 1))
    add_reader("ann", 200)
    _ = simulate(() => run_command("logs trim chat --keep 30d"))
    power_loss()

    _ = logtrim("trim chat --keep 30d --dry-run --drop-undated")
    others = numbered(5, 5)
    replace_log(:rewritten, others)
    expect_trim_refused_as_replaced(others)
  })
}

type Who = ann | bob

type Step =
  | append(Entry, padding: u8, is_finished: Bool)
  | register(Who)
  | register_from_end(Who)
  | save(Who, Place)
  | save_by_itself(Who, Place)
  | unregister(Who)
  | remove_registry
  | trim(Trim)
  | trim_as(Style, Trim)

fn expect_as_modeled(arguments: Str, expected: Expected) {
  outcome = run_command("logs {arguments}")
  expect (outcome.exit_code, outcome.stderr == "") == (expected.exit_code, expected.exit_code == 0)
  lines = outcome.stdout.lines()
  expect lines.size == expected.lines.size
  for at, line in lines {
    expect "{line}\n".first_bytes(expected.lines[at].size) == expected.lines[at]
  }
}

fn take_step(edit model: Model, step: Step) {
  match step {
    :append(entry, padding, is_finished) =>
      append_unsynced(model.append(entry, padding, is_finished))
    :register(who) => expect_as_modeled("register chat {who.name}", model.register(who.name))
    :register_from_end(who) =>
      expect_as_modeled("register chat {who.name} --from-end", model.register_from_end(who.name))
    :save(who, place) => {
      offset = model.offset_of(place)
      expect_as_modeled("save chat {who.name} {offset}", model.save(who.name, offset))
    }
    :save_by_itself(who, place) => {
      offset = max(model.offset_of(place), model.position_of(who.name) else return)
      if model.save(who.name, offset).exit_code == 0 { add_reader(who.name, offset) }
    }
    :unregister(who) => expect_as_modeled("unregister chat {who.name}", model.unregister(who.name))
    :remove_registry => {
      in_logs(logs => logs.remove_tree(".logtrim/chat"))
      model.forget_readers()
    }
    :trim(trim) => expect_as_modeled(trim.arguments(model.style), model.trim(trim, model.style))
    :trim_as(style, trim) => expect_as_modeled(trim.arguments(style), model.trim(trim, style))
  }

  expect_trimmed(model.contents, model.start)
}

fn expect_like_model(take model: Model, steps: [Step]) {
  with_log(copy model.contents, () => for step in steps { take_step(edit model, step) })
}

// Few random steps would erase anything, so each round ends with a reader's save and a trim.
type Round { steps: Steps, place: Place, trim: Trim }

type Steps = List<Step> where it.size <= 4

type Rounds = List<Round> where it.size <= 5

fn steps_of(rounds: [Round]) -> List<Step> {
  rounds.flat_map(
    round => round.steps + [:register(:ann), :save(:ann, round.place), :trim(round.trim)]
  )
}

test "any commands, with any options, match the model" (
  style: Style,
  entries: List<(Entry, u8)>,
  rounds: Rounds,
) with scenarios {
  var model = Model.new(style)
  for (entry, padding) in entries { _ = model.append(entry, padding) }
  expect_like_model(model, steps_of(rounds))
}

// The steps above only put a reader beside a line's end, and only once it has run `register`.
test "trims match the model for two readers that only write their own files, at any offsets" (
  expired: List<(Bool, u8)>,
  rest: List<(Entry, u8)>,
  rounds: List<(u8, u8)>,
) with scenarios {
  var model = Model.new()
  for (is_json, padding) in expired {
    _ = model.append(if is_json { :object(:months_ago, none) } else { :text(:months_ago) }, padding)
  }

  for (entry, padding) in rest { _ = model.append(entry, padding) }
  for who in Who.all { _ = model.register(who.name) }
  with_log(copy model.contents, () => {
    for (ann_reads, bob_reads) in rounds.first_items(4) {
      for (name, reads) in [("ann", ann_reads), ("bob", bob_reads)] {
        before = model.position_of(name) else panic("it's registered")
        position = min(before + 4 * Int(reads), model.contents.size)
        _ = model.save(name, position)
        add_reader(name, position)
      }

      take_step(edit model, :trim(Trim {}))
    }
  })
}

test "trims of any three records match the model, with a reader at the end of any of them"
    with scenarios {
  run_as_written()
  entries: List<Entry> = [:text(:years_ago), :object(:future, :years_ago), :no_time]
  var model = Model.new()
  for _ in 0..3 { _ = model.append(each(entries), 1) }
  trim = Trim { field: each(:time, :at), drops_undated: each(false, true) }
  expect_like_model(model, steps_of([
    Round { steps: [], place: Place { lines_back: u8(each(0..=3)) }, trim },
    Round { steps: each([], [:remove_registry]), place: Place { lines_back: 0 }, trim },
  ]))
}

test "trims of any four lines match the model, with --multiline" with scenarios {
  set_time_limit(120s)
  run_as_written()
  entries: List<Entry> = [:text(:years_ago), :text(:future), :indented(:future), :has_zero(:future)]
  var model = Model.new()
  for _ in 0..4 { _ = model.append(each(entries), 1) }
  trim = Trim { is_multiline: true, drops_undated: each(false, true) }
  steps = steps_of([
    Round { steps: [], place: Place { lines_back: u8(each(1..=3)) }, trim },
    Round { steps: [:append(:no_time, 1, true)], place: Place { lines_back: 0 }, trim },
  ])

  as_root_with_log(copy model.contents, () => for step in steps { take_step(edit model, step) })
}

// The first chunk's edge falls anywhere in a record or at its end, and a later one is over a chunk.
test "commands on a log of several chunks match the model" (shift: u8, long: Entry, rounds: Rounds)
    with scenarios {
  set_time_limit(120s)
  run_as_written()
  var model = Model.new()
  _ = model.append(:text(:years_ago), usual_chunk_bytes - 100 - shift)
  for _ in 0..8 { _ = model.append(:object(:months_ago, :years_ago), 0) }
  _ = model.append(long, usual_chunk_bytes)
  for time in Time.all { _ = model.append(:text(time), 0) }
  expect_like_model(model, steps_of(rounds.first_items(2)))
}

// Generated runs of every command and option, compared with the model in ../model.tests.
import server/scenarios { run_command }
import ../main { as_root_with_log, with_log }
import ../model { Entry, Expected, Model, Place, Style, Time, Trim }
import ../records { usual_chunk_bytes }
import ./helpers { add_reader, append_unsynced, expect_trimmed, in_logs }

type Who = ann | bob

type Step =
  | append(Entry, padding: u8, is_finished: Bool)
  | register(Who)
  | register_from_end(Who)
  | save(Who, Place)
  | save_by_itself(Who, Place)
  | unregister(Who)
  | remove_registry
  | trim(Trim)
  | trim_as(Style, Trim)

fn expect_as_modeled(arguments: Str, expected: Expected) {
  outcome = run_command("logs {arguments}")
  expect (outcome.exit_code, outcome.stderr == "") == (expected.exit_code, expected.exit_code == 0)
  lines = outcome.stdout.lines()
  expect lines.size == expected.lines.size
  for at, line in lines {
    expect "{line}\n".first_bytes(expected.lines[at].size) == expected.lines[at]
  }
}

fn take_step(edit model: Model, step: Step) {
  match step {
    :append(entry, padding, is_finished) =>
      append_unsynced(model.append(entry, padding, is_finished))
    :register(who) => expect_as_modeled("register chat {who.name}", model.register(who.name))
    :register_from_end(who) =>
      expect_as_modeled("register chat {who.name} --from-end", model.register_from_end(who.name))
    :save(who, place) => {
      offset = model.offset_of(place)
      expect_as_modeled("save chat {who.name} {offset}", model.save(who.name, offset))
    }
    :save_by_itself(who, place) => {
      offset = max(model.offset_of(place), model.position_of(who.name) else return)
      if model.save(who.name, offset).exit_code == 0 { add_reader(who.name, offset) }
    }
    :unregister(who) => expect_as_modeled("unregister chat {who.name}", model.unregister(who.name))
    :remove_registry => {
      in_logs(logs => logs.remove_tree(".logtrim/chat"))
      model.forget_readers()
    }
    :trim(trim) => expect_as_modeled(trim.arguments(model.style), model.trim(trim, model.style))
    :trim_as(style, trim) => expect_as_modeled(trim.arguments(style), model.trim(trim, style))
  }

  expect_trimmed(model.contents, model.start)
}

fn expect_like_model(take model: Model, steps: [Step]) {
  with_log(copy model.contents, () => for step in steps { take_step(edit model, step) })
}

// Few random steps would erase anything, so each round ends with a reader's save and a trim.
type Round { steps: Steps, place: Place, trim: Trim }

type Steps = List<Step> where it.size <= 4

type Rounds = List<Round> where it.size <= 5

fn steps_of(rounds: [Round]) -> List<Step> {
  rounds.flat_map(
    round => round.steps + [:register(:ann), :save(:ann, round.place), :trim(round.trim)]
  )
}

test "any commands, with any options, match the model" (
  style: Style,
  entries: List<(Entry, u8)>,
  rounds: Rounds,
) with scenarios {
  var model = Model.new(style)
  for (entry, padding) in entries { _ = model.append(entry, padding) }
  expect_like_model(model, steps_of(rounds))
}

test "trims of any three records match the model, with a reader at the end of any of them"
    with scenarios {
  run_as_written()
  entries: List<Entry> = [:text(:years_ago), :object(:future, :years_ago), :no_time]
  var model = Model.new()
  for _ in 0..3 { _ = model.append(each(entries), 1) }
  trim = Trim { field: each(:time, :at), drops_undated: each(false, true) }
  expect_like_model(model, steps_of([
    Round { steps: [], place: Place { lines_back: u8(each(0..=3)) }, trim },
    Round { steps: each([], [:remove_registry]), place: Place { lines_back: 0 }, trim },
  ]))
}

test "trims of any four lines match the model, with --multiline" with scenarios {
  set_time_limit(120s)
  run_as_written()
  entries: List<Entry> = [:text(:years_ago), :text(:future), :indented(:future), :has_zero(:future)]
  var model = Model.new()
  for _ in 0..4 { _ = model.append(each(entries), 1) }
  trim = Trim { is_multiline: true, drops_undated: each(false, true) }
  steps = steps_of([
    Round { steps: [], place: Place { lines_back: u8(each(1..=3)) }, trim },
    Round { steps: [:append(:no_time, 1, true)], place: Place { lines_back: 0 }, trim },
  ])

  as_root_with_log(copy model.contents, () => for step in steps { take_step(edit model, step) })
}

// The first chunk's edge falls anywhere in a record or at its end, and a later one is over a chunk.
test "commands on a log of several chunks match the model" (shift: u8, long: Entry, rounds: Rounds)
    with scenarios {
  set_time_limit(120s)
  run_as_written()
  var model = Model.new()
  _ = model.append(:text(:years_ago), usual_chunk_bytes - 100 - shift)
  for _ in 0..8 { _ = model.append(:object(:months_ago, :years_ago), 0) }
  _ = model.append(long, usual_chunk_bytes)
  for time in Time.all { _ = model.append(:text(time), 0) }
  expect_like_model(model, steps_of(rounds.first_items(2)))
}

// The steps above only put a reader beside a line's end, and only once it has run `register`.
test "trims match the model for two readers that only write their own files, at any offsets" (
  expired: List<(Bool, u8)>,
  rest: List<(Entry, u8)>,
  rounds: List<(u8, u8)>,
) with scenarios {
  var model = Model.new()
  for (is_json, padding) in expired {
    _ = model.append(if is_json { :object(:months_ago, none) } else { :text(:months_ago) }, padding)
  }

  for (entry, padding) in rest { _ = model.append(entry, padding) }
  for who in Who.all { _ = model.register(who.name) }
  with_log(copy model.contents, () => {
    for (ann_reads, bob_reads) in rounds.first_items(4) {
      for (name, reads) in [("ann", ann_reads), ("bob", bob_reads)] {
        before = model.position_of(name) else panic("it's registered")
        position = min(before + 4 * Int(reads), model.contents.size)
        _ = model.save(name, position)
        add_reader(name, position)
      }

      take_step(edit model, :trim(Trim {}))
    }
  })
}

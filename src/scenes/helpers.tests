// What the scenes share: sample logs, commands, and ways to disturb the simulated machine.
import io
import sim
import server/scenarios { CommandResult, main_host, read_file, run_command, write_file }

// A test's clock starts in March 2027. Each of these records has 30 bytes.
pub const old_record = "2020-01-01T00:00:00Z old chat\n"
pub const new_record = "2027-03-01T00:00:00Z new chat\n"
pub const chat = old_record.repeat(4) + new_record + old_record

// These have 50 bytes and 51.
pub const old_order = `{"time":"2020-01-01T00:00:00Z","text":"my order"}` + "\n"
pub const new_order = `{"time":"2099-01-01T00:00:00Z","text":"thank you"}` + "\n"

// Returns expired records of 50 bytes, no two of them alike.
pub fn numbered(first: Size, count: Size) -> Text {
  List
    .filled_by(count, at => {
      `{"time":"2020-01-01T00:00:00Z","id":"` + (first + at).zero_pad(10) + "\"}\n"
    })
    .join("")
}

// Its records begin at 0, 79 and 145.
pub const traces = [
  "2020-01-01T00:00:00Z ERROR refund\nTraceback:\n\n  2999-01-01T00:00:00Z is quoted\n",
  "2020-01-01T00:00:01Z ERROR payment\n\tat charge\nValueError: no card\n",
  "2999-06-01T00:00:00Z INFO bye\n",
].join("")

pub fn erased(contents: Str, start: Size) -> Text { "\u{0}".repeat(start) + contents[start..] }

pub const start_file = "logs/.logtrim/chat/start"
pub const fingerprint_file = "logs/.logtrim/chat/fingerprint"
pub const spare_file = "logs/.logtrim/chat/spare"
pub const ann_file = "logs/.logtrim/chat/readers/ann"
pub const live_file = "logs/.logtrim/chat/readers/live"
pub const readers_folder = ".logtrim/chat/readers"  // This one is for `in_logs`.

// Runs a command that has to succeed, and returns what it prints.
pub fn logtrim(arguments: Str) -> Text {
  outcome = run_command("logs {arguments}")
  expect (outcome.exit_code, outcome.stderr) == (0, "")
  outcome.stdout
}

pub fn expect_refusal(arguments: Str, message: Str) {
  expect run_command("logs {arguments}")
    == CommandResult { exit_code: 1, stderr: "logtrim: {message}\n" }
}

// Registers ann, who has read the first record of `chat`.
pub fn register_at_30() {
  _ = logtrim("register chat ann")
  _ = logtrim("save chat ann 30")
}

// Commands that change the registry, for the tests that try each of them.
pub table SampleCommand | arguments: Str {
  register_ann          | "logs register chat ann"
  register_bob          | "logs register chat bob"
  bob_from_end          | "logs register chat bob --from-end"
  save                  | "logs save chat ann 30"
  trim                  | "logs trim chat --keep 30d"
  unregister            | "logs unregister chat ann"
}

pub fn published_start() -> Size {
  Size.of(read_file(start_file)?.trim().to_int() else -1) else panic("the start is damaged")
}

// Checks the start, and that the log is zeros below it and `contents` from there on.
pub fn expect_trimmed(contents: Str, start: Size) {
  expect logtrim("start chat") == "{start}\n"
  expect read_file("logs/chat") == erased(contents, start)
}

// Writes a reader's file, as a reader that runs no command would.
pub fn add_reader(name: Str, position: Int) {
  write_file("logs/.logtrim/chat/readers/{name}", "{position}\n")
}

pub fn append_unsynced(record: Str) {
  main_host().run_function(() => {
    io.open_to_write("logs/chat", create: false).add(record) catch e { panic("{e}") }
  })
}

// Acts on the folder of logs, as another program would.
pub fn in_logs<T: Owned>(f: fn(io.Folder) -> T fails io.Error) -> T {
  main_host().run_function(() => f(io.Folder.open_to_edit("logs")) catch e { panic("{e}") })
}

pub fn set_free_bytes(bytes: Size) { main_host().edit_disk(disk => disk.free_bytes = bytes) }

pub fn fill_disk() { set_free_bytes(0) }

// Runs the test once for each of ten choices of which unsynced writes are lost.
pub fn cut_power_each_way() { main_host().edit_disk(disk => disk.restart(each(0..10))) }

// Runs the test once for each file operation of `paused`, with `meanwhile` run just before that
// operation. In the runs where `paused` ends first, the second result is none. The test fails
// unless it makes fewer operations than `limit`, so none is left out.
pub fn at_each_file_operation<A, B>(
  limit: Int,
  paused: concurrent fn() -> A,
  meanwhile: concurrent fn() -> B,
) -> (A, B?) {
  at_file_operation(each(1..=limit), limit, paused, meanwhile)
}

// One run of `at_each_file_operation`, for a test that chooses the operation itself.
pub fn at_file_operation<A, B>(
  operation: Int,
  limit: Int,
  paused: concurrent fn() -> A,
  meanwhile: concurrent fn() -> B,
) -> (A, B?) {
  // The pause ends after 5s if `meanwhile` waits for a lock. A file call would time out at 30s.
  results = sim.pause_at_file_operation(operation, 5s, paused, _ => meanwhile())
  if operation == limit { expect results.1 is none }
  results
}

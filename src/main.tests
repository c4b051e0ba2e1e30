// These tests run the real main on a simulated machine.
import server/scenarios {
  CommandResult, check_all_or_nothing, check_concurrent, read_file, run_command, write_file,
}

// A test's clock starts in March 2027. Each of these records has 30 bytes.
const old_record = "2020-01-01T00:00:00Z old chat\n"
const new_record = "2027-03-01T00:00:00Z new chat\n"
const chat = old_record.repeat(4) + new_record + old_record

const start_file = "logs/.logtrim/chat/start"
const ann_file = "logs/.logtrim/chat/readers/ann"

fn with_log(contents: Str, scene: fn()) {
  scenarios.run(main, autostart: false, files: [("logs/chat", contents)], scene)
}

// Runs a command that has to succeed, and returns what it prints.
fn logtrim(arguments: Str) -> Text {
  outcome = run_command("logs {arguments}")
  expect (outcome.exit_code, outcome.stderr) == (0, "")
  outcome.stdout
}

fn expect_refusal(arguments: Str, message: Str) {
  expect run_command("logs {arguments}")
    == CommandResult { exit_code: 1, stderr: "logtrim: {message}\n" }
}

test "a reader registers, saves its place and leaves" with scenarios {
  with_log(chat, () => {
    expect logtrim("start chat") == "0\n"
    expect logtrim("register chat ann") == "0\n"
    expect read_file(start_file) == "0\n"
    expect logtrim("save chat ann 60") == ""
    expect read_file(ann_file) == "60\n"
    expect logtrim("register chat ann") == "60\n"
    expect logtrim("unregister chat ann") == ""
    expect read_file(ann_file) is none
  })
}

test "a reader stays inside the surviving part of the log" with scenarios {
  with_log(chat, () => {
    write_file(start_file, "60\n")
    expect logtrim("register chat ann") == "60\n"
    expect_refusal(
      "save chat ann 59",
      "reader ann can't be at 59, since the first surviving offset is 60",
    )
    expect_refusal("save chat ann 181", "reader ann can't be at 181, since the log ends at 180")
    expect logtrim("save chat ann 180") == ""
    expect logtrim("save chat ann 60") == ""
  })
}

test "a mistyped name is refused" with scenarios {
  with_log(chat, () => {
    expect_refusal("save chat ann 0", "reader ann isn't registered")
    _ = logtrim("register chat ann")
    expect_refusal("save chat anne 0", "reader anne isn't registered")
    expect_refusal("unregister chat anne", "reader anne isn't registered")
    expect_refusal("register chta ann", `"logs/chta": no such file or folder`)
    expect_refusal("start chta", `"logs/chta": no such file or folder`)
    expect run_command("logs register {each("chat .ann", "chat a/b", "../chat ann")}").exit_code
      == 2
  })
}

test "a damaged position isn't replaced by a guess" with scenarios {
  with_log(chat, () => {
    write_file(ann_file, each("", "-1\n", "12 34\n", "99999999999999999999\n"))
    expect_refusal("register chat ann", "\"{ann_file}\" doesn't hold an offset")
  })
}

table Concurrent | arguments: Str {
  register_ann   | "logs register chat ann"
  register_bob   | "logs register chat bob"
  save           | "logs save chat ann 30"
  unregister     | "logs unregister chat ann"
}

test "two commands at once act as if one ran after the other" (
  first: Concurrent,
  second: Concurrent,
) with scenarios {
  with_log(chat, () => {
    _ = logtrim("register chat ann")
    _ = logtrim("save chat ann 90")
    check_concurrent(first.arguments, second.arguments)
  })
}

test "whatever fails, a reader's file is the old one or the new one" with scenarios {
  with_log(chat, () => {
    _ = logtrim("register chat ann")
    check_all_or_nothing(each("logs save chat ann 30", "logs register chat bob"))
  })
}

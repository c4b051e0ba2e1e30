import system { FakeDisk }

with Fs, Disk, FileInfo, FileControl = FakeDisk.new()

const log = "one\ntwo\nthree\n"

fn file_of(name: Path, contents: Str) -> io.File {
  io.save(name, contents)
  io.open(name)
}

fn overwrite(contents: Str) {
  file = io.open_to_write("log")
  file.resize(0)
  file.add(contents)
}

fn erased(contents: Str, start: Size) -> Text { "\u{0}".repeat(start) + contents[start..] }

fn sampled(contents: Str, start: Size) -> (Size, Size) {
  found = Fingerprint.of_log(file_of("log", contents), start)
  (found.from, found.to)
}

test "the sample is the end of the whole records above the start" {
  expect sampled(log + "unfinished", 4) == (4, 14)
  expect sampled(log + "unfinished", 14) == (14, 14)
  expect sampled(log.repeat(1000) + "x".repeat(9000), 4) == (14_000 - 4096, 14_000)
}

test "a log is the same one as it grows, and however far its hole has got" {
  file = file_of("log", log)
  fingerprint = Fingerprint.of_log(file, each(0, 4, 14))
  start = each(4, 8, 14, 19)
  overwrite(erased(log + "four\n", each(0..=start)))
  expect fingerprint.matches(file, start)
}

test "a log that has been rewritten in place is another log, even if its sample was erased" {
  file = file_of("log", log)
  fingerprint = Fingerprint.of_log(file, 0)
  overwrite(each("", "one\ntwo\n", "one\ntwo\nThree\n", "one\nthree\nfour\nfive\n"))
  expect not fingerprint.matches(file, each(0, 4, 14))
}

test "a zero above the start isn't a trim's" {
  file = file_of("log", log)
  fingerprint = Fingerprint.of_log(file, 4)
  overwrite(erased(log, 5))
  expect not fingerprint.matches(file, 4)
}

test "another file is a copy only if it has both the sample and the hole" {
  fingerprint = Fingerprint.of_log(file_of("log", log), 4)
  expect fingerprint.matches(file_of("copy", erased(log, 4) + "four\n"), 4)
  expect not fingerprint.matches(file_of("copy", "six\ntwo\nthree\n"), 4)
  expect not fingerprint.matches(file_of("copy", erased("one\nten\nthree\n", 4)), 4)
}

test "an empty or erased sample doesn't show that another file is a copy" {
  fingerprint = Fingerprint.of_log(file_of("log", log), each(0, 14))
  expect not fingerprint.matches(file_of("copy", erased(log, 14)), 14)
}

test "a fingerprint is weak unless all of a full sample survives in the same file" {
  contents = log.repeat(1000)
  file = file_of("log", contents)
  fingerprint = Fingerprint.of_log(file, 0)
  expect not fingerprint.is_weak(file, fingerprint.from)
  expect fingerprint.is_weak(file, fingerprint.from + 1)
  expect fingerprint.is_weak(file_of("copy", contents), 0)
}

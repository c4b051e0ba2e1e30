import system { FakeDisk }

// Does nothing, so that a test can look at the calls.
type IdleHoles {}

IdleHoles is Holes {
  fn first_stored(self, _id: FileId, _end: Size) -> Size { 0 }
  fn stored_bytes(self, _id: FileId, _end: Size) -> Size { 0 }
  fn may_punch(self, _id: FileId) -> Bool { true }
  fn punch(self, _id: FileId, _end: Size) {}
  fn is_marked(self, _folder: List<u8>) -> Bool { false }
}

with Holes = IdleHoles {}, Fs, Disk, FileInfo, FileControl = FakeDisk.new()

fn punched_ends(
  contents: Str,
  start: Size,
  step_bytes: StepBytes,
  is_multiline: Bool = false,
) -> List<Size> {
  Fs.files["log"] = copy contents.bytes
  id = FileId { path: copy "log".bytes, device: 1, inode: 1 }
  _ = erase(io.open_to_write("log"), id, start, Layout { is_multiline }, step_bytes)
  Holes.punch.calls.map(call => call.args.end)
}

test "a hole grows by whole records, even where one is longer than a step" {
  expect punched_ends("ab\nc\nd\nefghijklmno\np\nkeep\n", 21, step_bytes: 4) == [3, 7, 19, 21]
}

test "a hole grows by whole records where each has several lines" {
  record = "2020-01-01T00:00:00Z\n\tat\nerror\n"  // It has 31 bytes.
  ends = punched_ends(record.repeat(4), 93, step_bytes: each(1..=30), is_multiline: true)
  expect ends == [31, 62, 93]
}

test "nothing is punched if there's nothing to erase" {
  expect punched_ends("ab\n", 0, step_bytes: 4).is_empty()
}

test "the end of a hole that's stored as zeros is found, however many reads that takes" {
  zeros = each(0, 1, usual_chunk_bytes - 1, usual_chunk_bytes, 2 * usual_chunk_bytes + 1)
  Fs.files["log"] = concat([List.filled(zeros, u8(0)), each("", "a\n\u{0}b\n")])
  expect erased_end(io.open("log")) == zeros
}

import system { FakeDisk }

with Fs, Disk, FileInfo, FileControl = FakeDisk.new()

const cutoff = Moment.from_seconds(1_798_761_600)  // 2027-01-01T00:00:00Z
const policy = Policy { cutoff, layout: Layout {} }
const old_line = "2026-12-31T23:59:59.999999999Z a\n"
const new_line = "2027-01-01T00:00:00Z b\n"

fn expired_in(contents: Str, start: Size = 0, drops_undated: Bool = false) -> Expired {
  Fs.files["log"] = copy contents.bytes
  find_expired(io.open("log"), start, contents.size, Policy { ..policy, drops_undated })
}

test "a record at the cutoff stops the trim, though older ones follow it" {
  expect expired_in(old_line + new_line + old_line)
    == Expired { end: old_line.size, stop: :unexpired(cutoff) }
}

test "a record from the far future stops the trim" {
  expect expired_in("9999-12-31T23:59:59Z\n" + old_line) is Expired { end: 0, stop: :unexpired(_) }
}

test "a record with no time stops the trim" {
  expect expired_in(old_line + each("\n", "hello\n", "\u{0}\n") + old_line)
    == Expired { end: old_line.size, stop: :undated }
}

test "with --drop-undated, a record with no time goes once the next dated one has expired" {
  front = old_line + "hello\n\u{0}\n"
  expect expired_in(front + old_line + new_line, drops_undated: true)
    == Expired { end: front.size + old_line.size, stop: :unexpired(cutoff) }
  expect expired_in(front + each("", new_line + old_line), drops_undated: true)
    == Expired { end: old_line.size, stop: :undated }
}

test "a record that's still being written stays, however old it is" {
  expect expired_in(old_line + old_line.trim()) == Expired { end: old_line.size, stop: :end_of_log }
}

test "an empty log has nothing to trim" {
  expect expired_in("") == Expired { end: 0, stop: :end_of_log }
}

test "what's below the start isn't looked at" {
  expect expired_in(new_line + old_line, start: new_line.size)
    == Expired { end: new_line.size + old_line.size, stop: :end_of_log }
}

const multiline = Policy { cutoff, layout: Layout { is_multiline: true } }
const trace = old_line + "\n  " + new_line + "error\n"

fn expired_traces(contents: Str, start: Size = 0, drops_undated: Bool = false) -> Expired {
  Fs.files["log"] = copy contents.bytes
  find_expired(io.open("log"), start, contents.size, Policy { ..multiline, drops_undated })
}

test "a record of several lines expires by its first, and ends where another begins" {
  expect expired_traces(trace + new_line + trace + trace)
    == Expired { end: trace.size, stop: :unexpired(cutoff) }
  expect expired_traces(trace + "\tat \u{0}\n" + trace + trace)
    == Expired { end: trace.size, stop: :undated }
}

test "with --multiline, the last record stays until a whole line begins another" {
  unfinished = each("", "\tat", "\u{0}", old_line.trim())
  expect expired_traces(trace + unfinished) == Expired { end: 0, stop: :growing }
  expect expired_traces(trace + trace + unfinished) == Expired { end: trace.size, stop: :growing }
  expect expired_traces(unfinished) == Expired { end: 0, stop: :end_of_log }
}

test "the line at the start begins a record, which has no time if it would have continued one" {
  (front, orphan) = (each("", old_line), each("\n", "error\n", " " + old_line) + "\tat\n")
  start = front.size
  expect expired_traces(front + orphan + trace + trace, start)
    == Expired { end: start, stop: :undated }
  expect expired_traces(front + orphan, start, true) == Expired { end: start, stop: :all_undated }
  expect expired_traces(front + orphan + new_line, start, true)
    == Expired { end: start, stop: :undated }

  // The last record stays, but it has expired, and so has the one that has no time.
  expect expired_traces(front + orphan + trace, start, true)
    == Expired { end: start + orphan.size, stop: :growing }
}

fn is_leftover(contents: Str, judge: Policy = policy) -> Bool {
  Fs.files["log"] = copy contents.bytes
  first_stored = contents.bytes.find_where(byte => byte != 0) else contents.size
  has_only_leftovers(io.open("log"), first_stored, contents.size, judge)
}

test "a power cut may have left any stretch of the expired records unerased" {
  (record, judge) = each((old_line, policy), (trace, multiline))
  var contents = copy record.repeat(2).bytes
  to = each(0..=contents.size)
  for at in each(0..=to)..to { contents[at] = 0 }
  expect is_leftover(contents.utf8_lossy(), judge)
}

test "a record that has to stay isn't a leftover" {
  expect not is_leftover("\u{0}" + old_line + each(new_line, "hello\n") + old_line)
}

test "a record of several lines that has to stay isn't a leftover" {
  expect not is_leftover("\u{0}" + trace + new_line + "\tat\n", multiline)
  expect not is_leftover("\tat\n" + trace, multiline)
  expect is_leftover("\tat\n" + trace, Policy { ..multiline, drops_undated: true })
}

test "a start in the middle of a record wasn't chosen for this log" {
  expect not is_leftover(old_line + old_line.trim())
}

// Finds where a log's expired records end.
import io
import ./records { Cursor, begins_none, is_boundary, is_line, is_record_start, read_range }
import ./stamps { Layout, Stamp, stamp_of }

// A record has expired if its time is before `cutoff`. With `drops_undated`, one that has no
// readable time expires along with the next one that does.
pub data Policy { cutoff: Moment, layout: Layout, drops_undated: Bool = false }

// What follows the expired records.
pub type Stop =
  | unexpired(Moment)
  | undated
  | all_undated  // It read to the log's end, and none of the records had a time.
  | growing      // It's the last record and has expired, but may get more lines.
  | end_of_log

pub data Expired { end: Size, stop: Stop }

spec fn may_go(stamp: Stamp, policy: Policy) -> Bool {
  if stamp is :dated(time) { time < policy.cutoff } else { policy.drops_undated }
}

// Whether the policy lets go of every record that begins in `start..end`.
pub spec fn all_may_go(contents: List<u8>, start: Int, end: Int, policy: Policy) -> Bool {
  every from: Size, to: Size {
    if from < end and is_boundary(contents, start, from) and is_line(contents, from, to) {
      stamp = stamp_of(contents[from..to - 1], policy.layout)
      (stamp is :continued and from > start) or may_go(stamp, policy)
    }
  }
}

// Whether the line that begins at `from` has a time, and has expired.
spec fn has_expired(contents: List<u8>, from: Size, policy: Policy) -> Bool {
  any to: Size {
    is_line(contents, from, to)
      and stamp_of(contents[from..to - 1], policy.layout) is :dated(time)
      and time < policy.cutoff
  }
}

// Whether the last record in `start..end` has a time, and has expired.
spec fn ends_with_expired(contents: List<u8>, start: Int, end: Int, policy: Policy) -> Bool {
  any from: Size {
    from < end
      and is_boundary(contents, start, from)
      and has_expired(contents, from, policy)
      and begins_none(contents, from, end - 1, policy.layout)
  }
}

// Reads from `start`, where a record begins, to the first record that has to stay.
pub fn find_expired(file: io.File, start: Size, size: Size, policy: Policy) -> Expired {
  claim never uses files except [files.read]
  claim if succeeds { start <= result.end <= size }
  claim every contents: List<u8> {
    if succeeds and io.holds(file.name, contents) {
      is_record_start(contents, start, result.end, policy.layout)
        and all_may_go(contents, start, result.end, policy)
    }
  }

  // A record with no readable time only goes if an expired one follows it, which goes too unless it
  // may still grow.
  claim every contents: List<u8> {
    if succeeds and io.holds(file.name, contents) and result.end > start {
      if result.stop is :growing {
        has_expired(contents, result.end, policy)
      } else {
        ends_with_expired(contents, start, result.end, policy)
      }
    }
  }

  claim if succeeds and result.stop is :growing { policy.layout.is_multiline }

  var cursor = Cursor.new(file, start, size, policy.layout)
  var end = start, follows_undated = false, is_growing = false
  while cursor.next() is some(line) {
    invariant start <= end <= cursor.at <= size
    invariant if is_growing { policy.layout.is_multiline and end < cursor.at }
    invariant every contents: List<u8> {
      if io.holds(file.name, contents) {
        cursor.agrees_with(contents)
          and is_record_start(contents, start, end, policy.layout)
          and is_boundary(contents, start, cursor.at)
          and all_may_go(contents, start, cursor.at, policy)
      }
    }

    invariant every contents: List<u8> {
      if io.holds(file.name, contents) {
        if is_growing {
          has_expired(contents, end, policy)
            and begins_none(contents, end, cursor.at - 1, policy.layout)
        } else {
          end == start or ends_with_expired(contents, start, end, policy)
        }
      }
    }

    if line.stamp is :continued and line.start > start { continue }

    // An expired record of several lines only ends where the next one begins.
    if is_growing { (end, is_growing) = (line.start, false) }

    match line.stamp {
      :dated(time) if time < policy.cutoff => {
        (is_growing, follows_undated) = (policy.layout.is_multiline, false)
        end = if is_growing { line.start } else { line.end }
      }
      :dated(time) if not follows_undated => return Expired { end, stop: :unexpired(time) }
      :undated | :zeroed | :continued if policy.drops_undated => follows_undated = true
      :dated(_) | :undated | :zeroed | :continued => return Expired { end, stop: :undated }
    }
  }

  if is_growing { return Expired { end, stop: :growing } }
  if not follows_undated { return Expired { end, stop: :end_of_log } }
  Expired { end, stop: if end == start { :all_undated } else { :undated } }
}

// Returns true if what's still stored below `start` is only what a trim may leave there: zeros,
// expired records, and records that its hole has torn. Anything else means that `start` wasn't
// chosen for these bytes, or by this policy.
pub fn has_only_leftovers(file: io.File, first_stored: Size, start: Size, policy: Policy) -> Bool {
  if first_stored >= start { return true }
  if read_range(file, start - 1, start)[0] is not 0 | '\n' { return false }

  // The hole's last zero marks the record that it ends in as a torn one.
  var cursor = Cursor.new(file, max(first_stored - 1, 0), start, policy.layout)
  while cursor.next() is some(line) {
    match line.stamp {
      :dated(time) if time < policy.cutoff => {}
      :zeroed => {}
      :continued if line.start > 0 => {}
      :undated | :continued if policy.drops_undated => {}
      :dated(_) | :undated | :continued => return false
    }
  }

  true
}

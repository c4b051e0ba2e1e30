// Finds where a log's expired records end.
import io
import ./records { Cursor }

// A record has expired if its time is before `cutoff`.
pub data Policy { cutoff: Moment, time_field: Text }

// What follows the expired records.
pub type Stop = unexpired(Moment) | undated | end_of_log

pub data Expired { end: Size, stop: Stop }

// Reads from `start`, where a record begins, to the first record that has to stay.
pub fn find_expired(file: io.File, start: Size, size: Size, policy: Policy) -> Expired {
  var cursor = Cursor.new(file, start, size, policy.time_field), end = start
  while cursor.next() is some(record) {
    match record.stamp {
      :dated(time) if time < policy.cutoff => end = record.end
      :dated(time) => return Expired { end, stop: :unexpired(time) }
      :undated | :zeroed => return Expired { end, stop: :undated }
    }
  }

  Expired { end, stop: :end_of_log }
}

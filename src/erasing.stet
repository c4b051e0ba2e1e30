// Turns the beginning of a log into a hole, and finds where one ends.
import io
import ./holes { FileId, Holes }
import ./records { last_record_start, read_range, usual_chunk_bytes }
import ./stamps { Layout }

pub type StepBytes = Int where 1 <= it <= 1 << 30

// The kernel keeps a log's writers waiting during a punch, for most of a second if it's 8 GB.
pub const usual_step_bytes: StepBytes = 16 * 1024 * 1024

// Erases everything below `start`, and returns the number of bytes freed. Each step ends where a
// record does, so a run that's killed between two of them leaves none half erased. Each begins at
// 0, so that it takes in the block where the last one ended, which was only zeroed.
pub fn erase(file: io.File, id: FileId, start: Size, layout: Layout, step_bytes: StepBytes) -> Int {
  claim before Holes.punch(punched, end) { punched == id and end <= start }
  claim before Holes.punch(_, end) {
    end == start
      or last last_record_start(_, _, _, _, read_as, _) returned some(found)
        and found == end
        and identical(read_as, layout)
  }

  claim if succeeds and start > 0 { Holes.punch(end: start) returned _ }

  // Whatever the writers do meanwhile, a trim never says that it freed less than nothing.
  claim if succeeds { result >= 0 }

  if start == 0 { return 0 }
  stored_before = Holes.stored_bytes(id, start)

  var at = Holes.first_stored(id, start)
  while start - at > step_bytes {
    if last_record_start(file, at, at + step_bytes, start, layout) is some(end) {
      Holes.punch(id, end)
    }

    at += step_bytes
  }

  Holes.punch(id, start)
  stored_after = Holes.stored_bytes(id, start)  // A writer could take a block during the sync.
  file.sync()

  // If the log was all erased already, a writer that appended meanwhile has filled its last block.
  max(stored_before - stored_after, 0)
}

// Returns how many zeros the log begins with. A copy may store them, and then they're all read.
pub fn erased_end(file: io.File) -> Size {
  if file.read_exact(0, 1) is not some([0]) { return 0 }

  size = file.size()
  var at = Holes.first_stored(FileId.of_file(file), size)
  while at < size {
    chunk = read_range(file, at, min(at + usual_chunk_bytes, size))
    if chunk.find_where(byte => byte != 0) is some(index) { return at + index }
    at += chunk.size
  }

  size
}

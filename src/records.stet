// Finds the lines and records in a log. A line is whole once its newline has been written.
import io
import ./stamps { Layout, Stamp, stamp_of }

// How much of a log is read at once.
pub type ChunkBytes = Int where 1 <= it <= 1 << 30

pub const usual_chunk_bytes: ChunkBytes = 256 * 1024

// `end` is the offset just past the line's newline.
pub data Line { start: Size, end: Size, stamp: Stamp }

pub spec fn lacks(contents: [u8], byte: u8, from: Int, to: Int) -> Bool {
  every at in from..to {
    if 0 <= at < contents.size { contents[at] != byte }
  }
}

pub spec fn follows_newline(contents: [u8], at: Int) -> Bool {
  0 < at <= contents.size and contents[at - 1] == '\n'
}

// Whether a line begins at `at`, given that one begins at `start`.
pub spec fn is_boundary(contents: [u8], start: Int, at: Int) -> Bool {
  at == start or (at > start and follows_newline(contents, at))
}

// Whether `from..end` has one newline, which is its last byte.
pub spec fn is_line(contents: [u8], from: Int, end: Int) -> Bool {
  0 <= from < end and follows_newline(contents, end) and lacks(contents, '\n', from, end - 1)
}

// Whether a record begins at `at`, wherever the log's start is. If records have several lines, that
// takes a whole line, so nothing that's appended later can belong to the record before it.
pub spec fn begins_record(contents: [u8], at: Int, layout: Layout) -> Bool {
  follows_newline(contents, at)
    and if layout.is_multiline {
      any end: Size {
        is_line(contents, at, end) and stamp_of(contents[at..end - 1], layout) is not :continued
      }
    }
}

// Whether a record begins at `at`, given that one begins at `start`.
pub spec fn is_record_start(contents: [u8], start: Int, at: Int, layout: Layout) -> Bool {
  at == start or (at > start and begins_record(contents, at, layout))
}

// Whether no record begins above `from`, up to and including `to`.
pub spec fn begins_none(contents: [u8], from: Int, to: Int, layout: Layout) -> Bool {
  every at: Size {
    if from < at <= to { not begins_record(contents, at, layout) }
  }
}

// Reads the whole lines between two offsets, in order.
pub type Cursor {
  pub readonly file: read io.File,
  pub readonly layout: read Layout,
  chunk_bytes: ChunkBytes,
  pub readonly limit: Size,
  pub readonly at: Size,  // where the next line begins
  chunk: List<u8>,        // `chunk[used..]` is a copy of the file's bytes from `at` on
  used: Size,
}
  claim @used <= @chunk.size and @at + @chunk.size - @used <= @limit

pub spec fn Cursor.agrees_with(self, contents: [u8]) -> Bool {
  every i in @used..@chunk.size {
    @at + i - @used < contents.size and @chunk[i] == contents[@at + i - @used]
  }
}

pub spec fn Cursor.reads_like(self, other: Cursor) -> Bool {
  @file.name == other.file.name and identical(@layout, other.layout) and @limit == other.limit
}

pub fn Cursor.new(
  file: io.File,
  from: Size,
  limit: Size,
  layout: Layout,
  chunk_bytes: ChunkBytes = usual_chunk_bytes,
) -> Cursor {
  require from <= limit

  Cursor { file, layout, chunk_bytes, limit, at: from, chunk: [], used: 0 }
}

// Returns none if no whole line is left.
pub fn Cursor.next(edit self) -> Line? {
  claim never uses files except [files.read]
  claim @reads_like(old self)
  claim if succeeds and result is some(line) { old @at == line.start < line.end == @at }
  claim every contents: List<u8> {
    if succeeds
        and result is some(line)
        and io.holds(@file.name, contents)
        and (old self).agrees_with(contents) {
      @agrees_with(contents)
        and is_line(contents, old @at, line.end)
        and line.stamp == stamp_of(contents[old @at..line.end - 1], @layout)
    }
  }

  claim every contents: List<u8> {
    if succeeds and result is none and io.holds(@file.name, contents) {
      lacks(contents, '\n', old @at, @limit)
    }
  }

  if @next_in_chunk() is some(line) { return line }

  (@chunk, @used) = (read_range(@file, @at, min(@at + @chunk_bytes, @limit)), 0)
  @next_in_chunk() else @next_long_line()
}

fn Cursor.next_in_chunk(edit self) -> Line? {
  size = try @chunk[@used..].find('\n')
  stamp = stamp_of(@chunk[@used..@used + size], @layout)
  line = Line { start: @at, end: @at + size + 1, stamp }
  (@at, @used) = (line.end, @used + size + 1)
  line
}

// Looks before it loads the line, since a hole reads as one enormous line of zeros.
fn Cursor.next_long_line(edit self) -> Line? {
  newline = try find_byte(@file, '\n', @at, @limit, @chunk_bytes)
  has_zero = find_byte(@file, 0, @at, newline, @chunk_bytes) is not none
  stamp = if has_zero { :zeroed } else { stamp_of(read_range(@file, @at, newline), @layout) }
  line = Line { start: @at, end: newline + 1, stamp }
  (@at, @chunk, @used) = (line.end, [], 0)
  line
}

fn find_byte(file: io.File, byte: u8, from: Size, to: Size, chunk_bytes: ChunkBytes) -> Size? {
  claim if succeeds and result is some(found) { from <= found < to }
  claim every contents: List<u8> {
    if succeeds and io.holds(file.name, contents) {
      lacks(contents, byte, from, result else to)
        and if result is some(found) { found < contents.size and contents[found] == byte }
    }
  }

  var at = from
  while at < to {
    invariant every contents: List<u8> {
      if io.holds(file.name, contents) { lacks(contents, byte, from, at) }
    }

    chunk = read_range(file, at, min(at + chunk_bytes, to))
    if chunk.find(byte) is some(index) { return at + index }
    at += chunk.size
  }

  none
}

// Whether a read has found a newline just below `offset`. Unlike a claim about all that the file
// holds, this doesn't need the file to stay the same size.
pub spec fn has_read_newline(file: io.File, offset: Int) -> Bool {
  any io.File.read_exact(source, at, _) returned some(chunk) {
    source.name == file.name and follows_newline(chunk, offset - at)
  }
}

// Returns the offset just past the last newline in `from..to`, or none if there isn't one.
pub fn last_line_end(
  file: io.File,
  from: Size,
  to: Size,
  chunk_bytes: ChunkBytes = usual_chunk_bytes,
) -> Size? {
  claim never uses files except [files.read]
  claim if succeeds and result is some(found) { from < found <= to }
  claim if succeeds and result is some(found) { has_read_newline(file, found) }
  claim every contents: List<u8> {
    if succeeds and io.holds(file.name, contents) {
      lacks(contents, '\n', result else from, to)
        and if result is some(found) { follows_newline(contents, found) }
    }
  }

  var end = to
  while end > from {
    invariant every contents: List<u8> {
      if io.holds(file.name, contents) { lacks(contents, '\n', end, to) }
    }

    at = max(end - chunk_bytes, from)
    if read_range(file, at, end).find_last('\n') is some(index) { return at + index + 1 }
    end = at
  }

  none
}

// Returns the last offset above `from`, and no higher than `to`, where a record begins. If records
// have several lines, only a line that's whole by `limit` can begin one.
pub fn last_record_start(
  file: io.File,
  from: Size,
  to: Size,
  limit: Size,
  layout: Layout,
  chunk_bytes: ChunkBytes = usual_chunk_bytes,
) -> Size? {
  claim never uses files except [files.read]
  claim if succeeds and result is some(found) { from < found <= to }
  claim every contents: List<u8> {
    if succeeds and io.holds(file.name, contents) {
      (if result is some(found) { begins_record(contents, found, layout) })
        and if contents.size <= limit { begins_none(contents, result else from, to, layout) }
    }
  }

  if not layout.is_multiline { return last_line_end(file, from, to, chunk_bytes) }
  if limit < to { fail file.error(:changed) }  // The log has shrunk since `to` was found.

  var end = to
  while end > from {
    invariant every contents: List<u8> {
      if io.holds(file.name, contents) and contents.size <= limit {
        begins_none(contents, end, to, layout)
      }
    }

    at = max(end - chunk_bytes, from)
    if scan_for_last_record_start(file, at, end, limit, layout, chunk_bytes) is some(found) {
      return found
    }

    end = at
  }

  none
}

// Returns the last offset above `from`, and no higher than `to`, where a record of several lines
// begins. It reads every line in between, so `last_record_start` gives it a chunk at a time.
fn scan_for_last_record_start(
  file: io.File,
  from: Size,
  to: Size,
  limit: Size,
  layout: Layout,
  chunk_bytes: ChunkBytes,
) -> Size? {
  require to <= limit and layout.is_multiline
  claim if succeeds and result is some(found) { from < found <= to }
  claim every contents: List<u8> {
    if succeeds and io.holds(file.name, contents) {
      (if result is some(found) { begins_record(contents, found, layout) })
        and if contents.size <= limit { begins_none(contents, result else from, to, layout) }
    }
  }

  newline = try find_byte(file, '\n', from, to, chunk_bytes)
  var cursor = Cursor.new(file, newline + 1, limit, layout, chunk_bytes), found: Size? = none
  while cursor.at <= to and cursor.next() is some(line) {
    invariant every contents: List<u8> {
      if io.holds(file.name, contents) {
        cursor.agrees_with(contents)
          and follows_newline(contents, cursor.at)
          and (if found is some(start) { begins_record(contents, start, layout) })
          and begins_none(contents, found else from, cursor.at - 1, layout)
      }
    }

    if line.stamp is not :continued { found = line.start }
  }

  found
}

// A log only grows, so if bytes that were there have gone, something else has changed it.
pub fn read_range(file: io.File, from: Size, to: Size) -> List<u8> {
  file.read_exact(from, to - from) else fail file.error(:changed)
}

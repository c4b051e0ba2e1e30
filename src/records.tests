import system { FakeDisk }

with Fs, Disk, FileInfo, FileControl = FakeDisk.new()

table Piece | text: Str {
  newline   | "\n"
  time      | "2027-01-01T00:00:00Z "
  word      | "hello"
  zero      | "\u{0}"
}

// Small chunks put their edges everywhere, and make most lines long ones.
type SmallChunk = Int where 1 <= it <= 60

const layout = Layout {}

fn log_of(contents: [u8]) -> io.File {
  Fs.files["log"] = copy contents
  io.open("log")
}

fn read_lines(file: io.File, from: Size, limit: Size, chunk_bytes: ChunkBytes) -> List<Line> {
  var cursor = Cursor.new(file, from, limit, layout, chunk_bytes), lines = List<Line>()
  while cursor.next() is some(line) { lines.push(line) }
  lines
}

test "a cursor finds each whole line between its offsets" (
  before: List<Piece>,
  inside: List<Piece>,
  after: List<Piece>,
  chunk_bytes: SmallChunk,
) {
  parts = [before, inside, after].map(pieces => pieces.map(piece => piece.text).join(""))
  lines = parts[1].split('\n').list()
  var expected = List<Line>(), end = parts[0].size
  for line in lines[..lines.size - 1] {
    start = end
    end += line.size + 1
    expected.push(Line { start, end, stamp: stamp_of(line, layout) })
  }

  file = log_of(parts.join(""))
  expect read_lines(file, parts[0].size, parts[0].size + parts[1].size, chunk_bytes) == expected
}

test "an offset inside a line leads back to its start" {
  file = log_of("ab\ncdef\n\ng")
  chunk_bytes = each(1..12)
  starts = [3, 4, 5, 6, 7, 8, 9, 10].map(offset => last_line_end(file, 3, offset, chunk_bytes))
  expect starts == [none, none, none, none, none, 8, 9, 9]
}

table Kind | text: Str                         | begins_record: Bool {
  dated    | "2027-01-01T00:00:00Z hello\n"    | true
  zeroed   | "\tat \u{0}\n"                    | true
  quoted   | " 2027-01-01T00:00:00Z\n"         | false
  inner    | "at 2027-01-01T00:00:00Z hello\n" | false
  blank    | "\n"                              | false
}

// Every offset is tried, and each may read back to the beginning.
type FewLines = List<Kind> where it.size <= 12

test "an offset inside a record of several lines leads back to its first" (
  kinds: FewLines,
  from: u8,
  cut_off: u8,
  chunk_bytes: SmallChunk,
) {
  contents = kinds.map(kind => kind.text).join("")
  limit = contents.size - cut_off % (contents.size + 1)
  var starts = List<Size>(), at = 0
  for kind in kinds {
    if kind.begins_record and at > from and at + kind.text.size <= limit { starts.push(at) }
    at += kind.text.size
  }

  file = log_of(contents)
  for to in 0..=limit {
    expect last_record_start(file, from, to, limit, Layout { is_multiline: true }, chunk_bytes)
      == starts.filter(start => start <= to).last()
  }
}

test "a log that shrinks is an error, and not its end" {
  expect read_lines(log_of("a\nb\n"), 0, 9, 2) fails io.Error { reason: :changed, .. }
  expect last_record_start(log_of("a\nb\n"), 0, 4, 2, Layout {
    is_multiline: true,
  }) fails io.Error { reason: :changed, .. }
}

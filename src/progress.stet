// Compares the end of the expired records with the readers' positions.
import ./registry { Reader }

// Returns the offset below which everything has expired, and has been read by every reader.
pub fn finished_end(expired_end: Size, readers: [Reader]) -> Size {
  var end = expired_end
  for reader in readers { end = min(end, reader.position) }
  end
}

// Returns the readers that have expired records left to read, slowest first.
pub fn slow_readers(expired_end: Size, readers: [Reader]) -> List<Reader> {
  readers.filter(reader => reader.position < expired_end).sorted_by(reader => reader.position)
}

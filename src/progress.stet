// Compares the end of the expired records with the readers' positions.
import ./registry { Reader }

// Returns the offset below which everything has expired, and has been read by every reader.
pub fn finished_end(expired_end: Size, readers: [Reader]) -> Size {
  claim result <= expired_end
  claim every reader in readers { result <= reader.position }
  claim result == expired_end or any reader in readers { reader.position == result }

  var end = expired_end
  for reader in readers { end = min(end, reader.position) }
  end
}

// Returns the readers that have expired records left to read, slowest first.
pub fn slow_readers(expired_end: Size, readers: [Reader]) -> List<Reader> {
  claim every reader in readers { result.has(reader) == (reader.position < expired_end) }
  claim every reader in result { readers.has(reader) }
  claim every i in 1..result.size { result[i - 1].position <= result[i].position }

  readers.filter(reader => reader.position < expired_end).sorted_by(reader => reader.position)
}

// Tells a log from another that has taken its name. An inode number isn't enough for that: a file
// can be rewritten in place, ext4 gives a removed file's number to the next one, and a copy of the
// same log has a new number.
import codec
import file_details
import io
import json { Json }
import sha256
import ./records { last_line_end, read_range }

const sample_bytes = 4096

// The sample is the log's bytes in `from..to`. Only its hash is kept, since records have to be gone
// once they're erased. The device is left out, since its number can change at a reboot.
pub data Fingerprint { inode: Int, from: Size, to: Size, sha256: Text }
  where 0 <= to - from <= sample_bytes

pub Fingerprint is Json { is_saved = true }

// Samples the last whole records above `start`, since a change in the length of any earlier one
// would move them. The sample is empty if there are none.
pub fn Fingerprint.of_log(file: io.File, start: Size) -> Fingerprint {
  to = last_line_end(file, start, file.size(), sample_bytes) else start
  from = max(start, to - sample_bytes)
  Fingerprint { inode: inode_of(file), from, to, sha256: hash(read_range(file, from, to)) }
}

pub fn Fingerprint.is_empty(self) -> Bool { @from == @to }

// Whether this is the log that was sampled, or a copy of it. `start` is its first surviving offset.
pub fn Fingerprint.matches(self, file: io.File, start: Size) -> Bool {
  sample = file.read_exact(@from, @to - @from) else return false
  is_intact = hash(sample) == @sha256
  if inode_of(file) == @inode {
    // A trim may have erased the sample since, and then its zeros stand for it.
    return is_intact or sample.first_items(max(start - @from, 0)).has(0)
  }

  // A copy has to have the hole too, since nothing says who has read any records that it has there.
  has_hole = start == 0 or file.read_exact(start - 1, 1) is some([0])
  is_intact and not @is_empty() and has_hole
}

// Whether a new fingerprint of the same log might say more than this one does.
pub fn Fingerprint.is_weak(self, file: io.File, start: Size) -> Bool {
  @to - max(@from, start) < sample_bytes or inode_of(file) != @inode
}

fn inode_of(file: io.File) -> Int { file_details.metadata_of(file).inode }

fn hash(sample: [u8]) -> Text { codec.hex(sha256.sha256(sample)) }

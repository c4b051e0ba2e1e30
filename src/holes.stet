// Finds holes in a file and makes them, which the standard library can't. holes.c has the calls.
import glue
import grants

// A file in the granted folder. A call fails if that name has come to mean some other file.
pub data FileId { name: List<u8>, device: Int, inode: Int }

pub port Holes {
  // Returns the first offset that isn't in a hole, or `end` if there's none below that.
  first_stored(folder: grants.Writable, file: FileId, end: Size) -> Size fails glue.LibraryError
    guarded claim if succeeds { result <= end }

  // Returns how many of the bytes below `end` take up space on the disk.
  stored_bytes(folder: grants.Writable, file: FileId, end: Size) -> Size fails glue.LibraryError

  // Returns false if this account isn't allowed to write the file.
  may_punch(folder: grants.Writable, file: FileId) -> Bool fails glue.LibraryError

  // Turns the bytes below `end` into zeros, and frees the blocks that they fill. The file's size
  // and its other bytes stay as they are.
  punch(folder: grants.Writable, file: FileId, end: Size) fails glue.LibraryError
    require end > 0
}

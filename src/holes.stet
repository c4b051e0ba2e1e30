// The two Linux calls that the standard library lacks. holes.c makes them.
import glue
import grants

// A file in the granted folder. A call fails if that name has come to mean some other file.
pub data FileId { name: List<u8>, device: Int, inode: Int }

pub port Holes {
  // Returns how many of the bytes below `end` take up space on the disk.
  stored_bytes(folder: grants.Writable, file: FileId, end: Size) -> Size fails glue.LibraryError

  // Turns the bytes below `end` into zeros, and frees the blocks that they fill. The file's size
  // and its other bytes stay as they are.
  punch(folder: grants.Writable, file: FileId, end: Size) fails glue.LibraryError
    require end > 0
}

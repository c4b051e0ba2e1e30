// Finds holes in a file, makes them, and looks for a trim's mark, which the standard library can't.
// holes.c has the calls.
import file_details
import glue
import io
import system

// A call fails if the path has come to mean some other file, or the file has gained another name.
pub data FileId { path: List<u8>, device: Int, inode: Int }

pub fn FileId.of_file(file: io.File) -> FileId {
  metadata = file_details.metadata_of(file)
  FileId { path: system.raw_name_bytes(file.name), device: metadata.device, inode: metadata.inode }
}

pub port Holes {
  // Returns the first offset that isn't in a hole, or `end` if there's none below that.
  first_stored(file: FileId, end: Size) -> Size fails glue.LibraryError
    guarded claim if succeeds { result <= end }

  // Returns the space that the bytes below `end` take up on the disk, in whole blocks.
  stored_bytes(file: FileId, end: Size) -> Size fails glue.LibraryError

  // Returns false if this account isn't allowed to write the file.
  may_punch(file: FileId) -> Bool fails glue.LibraryError

  // Turns the bytes below `end` into zeros, and frees the blocks that they fill. If the file ends
  // there, it may free the last block too. The file's size and its other bytes stay as they are.
  punch(file: FileId, end: Size) fails glue.LibraryError
    require end > 0

  // Returns true if any range of the folder at this path is locked. It takes no lock itself.
  is_marked(folder: List<u8>) -> Bool fails glue.LibraryError
}

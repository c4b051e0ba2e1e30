// A Folder follows no symbolic link, but a hard link may be to any file on the disk.
import file_details
import io

// Ask this before changing a file in place. The open file's count of links isn't enough, since a
// link that has been removed since it was opened isn't counted.
pub fn is_only_name(folder: io.Folder, path: Str, file: io.File) -> Bool {
  opened = file_details.metadata_of(file)
  named = file_details.metadata_in(folder, path) else return false
  (named.device, named.inode) == (opened.device, opened.inode)
    and max(named.links, opened.links) <= 1
}

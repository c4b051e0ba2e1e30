// Runs the real main on a simulated machine. The tests that do so are in scenes/, a file for each
// subject, and scenes/helpers.tests has what they share. In an order that's good for reading:
//
//     everyday use        readers, trims, command_line, record_times, multiline, from_end
//     several at once     locks, dry_runs
//     things going wrong  crashes, full_disk, replaced_logs
//     root                accounts, links
//     generated runs      against_model
import file_details
import glue
import sim
import unix { FakeProcess, FileControl, Process }
import server/scenarios { main_host }
import ./holes { FileId, Holes }

// The simulated disk has no holes, so this writes zeros, and counts a zero as taking no space. Its
// blocks have one byte, and test/freed.py tries real ones. It checks the file's identity as holes.c
// does, which test/interrupted.py tries.
pub data FakeHoles { can_punch: Bool = true, may_write: Bool = true }

fn with_file<T: Owned>(id: FileId, f: fn(io.File) -> T fails io.Error) -> T {
  if sim.should_fail("holes") { fail glue.LibraryError { message: "Input/output error" } }
  {
    file = io.Folder.open_to_edit(".").open_to_write(id.path.utf8_lossy(), create: false)
    found = file_details.metadata_of(file)
    if (found.device, found.inode) != (id.device, id.inode) or found.links > 1 {
      fail file.error(:changed)
    }

    f(file)
  } catch e {
    fail glue.LibraryError { message: "{e}" }
  }
}

fn bytes_below(id: FileId, end: Size) -> List<u8> {
  with_file(id, file => file.read_exact(0, min(end, file.size())) else panic("the log shrank"))
}

pub FakeHoles is Holes {
  fn first_stored(self, id: FileId, end: Size) -> Size {
    bytes_below(id, end).find_where(byte => byte != 0) else end
  }

  fn stored_bytes(self, id: FileId, end: Size) -> Size {
    bytes_below(id, end).count(byte => byte != 0)
  }

  fn may_punch(self, id: FileId) -> Bool { with_file(id, _ => @may_write) }

  fn punch(self, id: FileId, end: Size) {
    if not @can_punch { fail glue.LibraryError { message: "unsupported" } }
    with_file(id, file => file.write_at(0, List.filled(end, u8(0))))
  }

  // The simulated disk can't lock a range of a folder, so this tries the lock that the mark goes
  // with, and nothing else runs before it lets go. test/interrupted.py tries the mark.
  fn is_marked(self, folder: List<u8>) -> Bool {
    opened = io.Folder.open_to_edit(".").subfolder(folder.utf8_lossy()) catch e {
      fail glue.LibraryError { message: "{e}" }
    }

    FileControl.flock(opened.handle, :shared) is :failed(:busy)
  }
}

fn main_with(holes: FakeHoles) -> u8 {
  (own_user, own_group) = main_host().edit_disk(disk => (disk.user, disk.group))
  with Holes = holes, Process = FakeProcess { own_user, own_group } { main() }
}

// Each account is a user and a group.
pub const root = (0, 0)
pub const service = (65534, 65534)

pub fn log_in_as(account: (Int, Int)) {
  main_host().edit_disk(disk => (disk.user, disk.group) = account)
}

pub fn as_root_with_log(contents: Str, holes: FakeHoles = FakeHoles {}, scene: fn()) {
  scenarios.run(() => main_with(holes), autostart: false, files: [("logs/chat", contents)], scene)
}

// Root writes the registry's files in a way of its own, so a scene runs for both kinds of account.
pub fn with_log(contents: Str, holes: FakeHoles = FakeHoles {}, scene: fn()) {
  as_root_with_log(contents, holes, () => {
    log_in_as(each(root, service))
    scene()
  })
}

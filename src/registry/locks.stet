// The two locks, each of which is an flock on one of the registry's folders. A trim takes the
// trims' lock and then the readers'. A reader's command only takes the readers'.
part of registry

// Only this module can make these, so a function that takes one runs with that lock held.
pub type TrimLock { _held: io.Lock }
pub type ReadersLock { _held: io.Lock }

// Whether this subfolder has been locked, in the way that keeps everyone else out.
spec fn Registry.has_locked(self, path: Str) -> Bool {
  any io.Folder.subfolder(parent, opened) returned folder {
    parent.name == @logs.name
      and opened == path
      and any io.Folder.lock(locked, _, is_shared) returned _ {
        locked.name == folder.name and not is_shared
      }
  }
}

// This is held for a whole trim. It doesn't hold up the readers or the log's writers.
pub fn Registry.lock_trim(self) -> TrimLock {
  claim if succeeds { @has_locked(@folder_path()) }

  held = @logs.subfolder(@folder_path()).lock(0s) catch io.Error { reason: :busy, .. } {
    fail Problem.being_trimmed
  }

  // An flock can only be tested by taking it, so dry runs look for this mark, which goes with it.
  // A trim is as safe without it.
  _ = Disk.lock(held.file, 0, 1, :shared)
  TrimLock { _held: held }
}

// Fails if a trim is running, or has moved the start since it was `start`. It's in no trim's way.
pub fn Registry.check_undisturbed(self, log: io.File, start: Size) {
  folder = system.raw_name_bytes(@logs.name_of(@folder_path()))
  if @has_readers_folder() and Holes.is_marked(folder) { fail Problem.being_trimmed }
  if @start(log) != start { fail Problem.trimmed_meanwhile }
}

// While this is held, no reader joins or moves back, and nobody else moves the start. It fails
// with `busy` if the lock is held elsewhere for all of `wait`.
pub fn Registry.lock_readers(self, wait: Duration = forever) -> ReadersLock {
  claim if succeeds { @has_locked(@readers_path()) }

  ReadersLock { _held: @logs.subfolder(@readers_path()).lock(wait) }
}

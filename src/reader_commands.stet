// The commands that a reader runs: register, save and unregister.
import io
import ./records { has_read_newline, lacks, last_line_end }
import ./registry { Name, Problem, Reader, ReadersLock, Registry, check_start }

// Returns the reader's position. A new reader begins at the first surviving offset, or with
// `is_from_end`, just after the last newline if one survives.
pub fn register(registry: Registry, log: io.File, reader: Name, is_from_end: Bool) -> Size {
  claim if succeeds {
    registry.has_read(registry.reader_path(reader), result)
      or registry.has_saved(registry.reader_path(reader), result)
  }

  // A known reader isn't moved, and a new one skips nothing that survives unless it asks to.
  claim before Registry.write_position(_, joined, _) {
    registry.was_missing(registry.reader_path(joined.name))
      and last Registry.start returned start
      and (is_from_end or joined.position == start)
  }

  // Even if the log is growing, a new reader gets no part of a line without the rest, and a power
  // cut can't leave it past the end.
  claim before Registry.write_position(_, joined, _) {
    (last Registry.start returned start and joined.position == start)
      or (has_read_newline(log, joined.position)
        and last synced_size(synced) returned size
        and synced.name == log.name
        and joined.position <= size)
  }

  // One that joins at the end has no whole line ahead of it, if nothing was appended meanwhile.
  claim before Registry.write_position(_, joined, _) {
    every contents: List<u8> {
      if is_from_end and io.holds(log.name, contents) {
        lacks(contents, '\n', joined.position, contents.size)
      }
    }
  }

  // The position mustn't outlast the records below it. This can be slow, so it's before the lock.
  log_end: Size? = if is_from_end { synced_size(log) } else { none }

  registry.make_folders()
  lock = registry.lock_readers()
  registry.create_missing_files(log, lock)
  start = registry.start(log)
  check_and_renew_fingerprint_if_allowed(registry, log, start, lock)
  check_start(start, log.size())
  if registry.position_of(reader) is some(position) {
    // It may have written its own file just now, so the log is measured again.
    Reader { name: reader, position }.check_inside(start, log.size())

    // The run that registered it may have been killed before it synced.
    registry.sync_readers_folder()
    return position
  }

  position = if log_end is some(end) { last_line_end(log, start, end) else start } else { start }
  registry.write_position(Reader { name: reader, position }, lock)
  position
}

// Returns a size that a power cut can't take the log below. It's measured before the sync, which
// may not cover what's appended meanwhile.
fn synced_size(log: io.File) -> Size {
  claim if succeeds {
    last io.File.size(measured) returned size and measured.name == log.name and size == result
  }

  claim if succeeds {
    after io.File.size returned _ {
      any io.File.sync(synced) returned _ { synced.name == log.name }
    }
  }

  size = log.size()
  log.sync()
  size
}

pub fn save(registry: Registry, log: io.File, reader: Reader) {
  claim before Registry.write_position(_, saved, _) { saved == reader }
  claim if succeeds {
    registry.has_saved(registry.reader_path(reader.name), reader.position)
  }

  // The position mustn't outlast the records below it. This can be slow, so it's before the lock.
  log.sync()

  lock = lock_registered(registry, reader.name)
  start = registry.start(log)
  check_and_renew_fingerprint_if_allowed(registry, log, start, lock)
  reader.check_inside(start, log.size())
  registry.write_position(reader, lock)
}

pub fn unregister(registry: Registry, reader: Name) {
  claim before io.Folder.remove(_, path, _) { path == registry.reader_path(reader) }
  claim never uses files except [files.read, Registry.lock_readers, io.Folder.remove]

  lock = lock_registered(registry, reader)
  registry.remove_reader(reader, lock)
}

// A reader under a third account may have no access to the fingerprint. A trim never skips it.
fn check_and_renew_fingerprint_if_allowed(
  registry: Registry,
  log: io.File,
  start: Size,
  lock: ReadersLock,
) {
  {
    registry.check_fingerprint(log, start)
    registry.renew_fingerprint_if_weak(log, start, lock)
  } catch io.Error { reason: :denied, .. } {}
}

// Takes the readers' lock, and fails unless this is one of them.
fn lock_registered(registry: Registry, reader: Str) -> ReadersLock {
  lock = registry.lock_readers() catch io.Error { reason: :missing, .. } {
    fail Problem.not_registered(reader)
  }

  if not registry.has_reader(reader) { fail Problem.not_registered(reader) }
  lock
}

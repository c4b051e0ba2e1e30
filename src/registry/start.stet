// The log's first surviving offset, which is called its start.
part of registry

// Returns the first surviving offset. A log may have a hole before one is published, as a restored
// backup does.
pub fn Registry.start(self, log: io.File) -> Size {
  claim if succeeds {
    @has_read(@start_path(), result)
      or (@was_missing(@start_path()) and last erased_end returned end and end == result)
  }

  @read_offset(@start_path()) else erased_end(log)
}

// Saves a new first surviving offset, even on a full disk if there's a spare file.
pub fn Registry.publish(self, start: Size, _turn: TrimLock, lock: ReadersLock) {
  claim before Registry.save(_, path, _, _) { path == @start_path() }
  claim if succeeds {
    @has_saved(@start_path(), start) or @has_published_by_spare(start)
  }

  @save_offset(@start_path(), start, lock) catch io.Error(e) {
    if e.reason is not :full or not @publish_by_spare(start) { fail e }
  }
}

pub fn check_start(start: Size, size: Size) {
  if size < start { fail Problem.shorter_than_start(size, start) }
}

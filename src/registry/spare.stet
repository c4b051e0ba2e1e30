// A full disk is when a trim is needed most, but no new file can be saved then. So the spare file
// holds a block in reserve, and the start can be written into that.
part of registry

pub fn Registry.has_spare(self) -> Bool { @logs.exists(@spare_path()) }

// Sets aside room for any start that `publish` may write. If there's none now, a later run tries
// again.
fn Registry.keep_spare(self, lock: ReadersLock) {
  if @has_spare() { return }
  longest = format_offset(largest_offset)
  @save(@spare_path(), longest, lock) catch io.Error { reason: :full, .. } {}
}

// Returns false if there's no spare file that's safe to write. The old start becomes the next
// spare, since a log's writers would take a block that was given back.
fn Registry.publish_by_spare(self, start: Size) -> Bool {
  if not @has_spare() { return false }
  spare = @logs.open_to_write(@spare_path(), create: false)
  if not is_only_name(@logs, @spare_path(), spare) { return false }
  owners.prepare_to_replace(@logs.open(@start_path()), spare)

  // After a run that was killed before it synced its swap, this file is still the start on disk.
  @logs.sync(@folder_path())
  contents = format_offset(start)
  spare.write_at(0, contents)
  spare.resize(contents.size)
  spare.sync()
  if not @logs.swap(@spare_path(), @start_path()) { @logs.rename(@spare_path(), @start_path()) }
  true
}

spec fn Registry.has_published_by_spare(self, start: Size) -> Bool {
  any io.File.write_at(spare, at, contents) returned _ {
    spare.name == @logs.name_of(@spare_path())
      and at == 0
      and contents == format_offset(start).bytes
  }
    and (any io.Folder.swap(_, from, to, is_durable) returned true {
      from == @spare_path() and to == @start_path() and is_durable
    }
      or any io.Folder.rename(_, from, to, is_durable, _) returned _ {
        from == @spare_path() and to == @start_path() and is_durable
      })
}

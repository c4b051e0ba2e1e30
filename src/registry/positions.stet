// The readers' positions. ../reader_commands.stet decides where a reader is put.
part of registry

pub data Reader { name: Text, position: Size }

pub fn Reader.check_inside(self, start: Size, size: Size) {
  if @position < start { fail Problem.before_start(@name, @position, start) }
  if @position > size { fail Problem.past_end(@name, @position, size) }
}

fn Registry.has_readers_folder(self) -> Bool { @logs.exists(@readers_path()) }

// Returns every reader, by name. It fails if it can't tell where one of them is.
pub fn Registry.readers(self, _lock: ReadersLock) -> List<Reader> {
  claim never uses files except [files.read]
  claim if succeeds {
    any io.Folder.list_names(folder, path) returned listed {
      folder.name == @logs.name and path == @readers_path() and every name in listed {
        name.starts_with(".") or any reader in result { reader.name == name }
      }
    }
  }

  claim if succeeds {
    every reader in result { @has_read(@reader_path(reader.name), reader.position) }
  }

  @read_positions(@reader_names(), skips_missing: false)
}

// Returns the readers for a dry run. With no lock, one may be unregistered after it's been listed,
// and is then left out.
pub fn Registry.readers_without_lock(self) -> List<Reader> {
  if not @has_readers_folder() { return [] }
  loop {
    names = @reader_names()
    readers = @read_positions(names, skips_missing: true)

    // If they've all left, others may have taken over, so the log needn't be without readers.
    if names.is_empty() or not readers.is_empty() { return readers }
  }
}

fn Registry.reader_names(self) -> List<Text> {
  @logs.list_names(@readers_path()).filter(name => not name.starts_with("."))
}

fn Registry.read_positions(self, names: [Text], skips_missing: Bool) -> List<Reader> {
  var readers = List<Reader>()
  for name in names {
    path = @reader_path(name)
    match @read_offset(path) {
      some(position) => readers.push(Reader { name, position })
      none => if not skips_missing { fail @logs.error(path, :missing) }
    }
  }

  readers
}

// A reader that writes its own file may not have synced it, and a power cut would then take the
// reader back to records that are gone.
pub fn Registry.sync_positions(self, readers: [Reader]) {
  for reader in readers { @logs.sync(@reader_path(reader.name)) }
  @sync_readers_folder()
}

pub fn Registry.sync_readers_folder(self) { @logs.sync(@readers_path()) }

pub fn Registry.has_reader(self, reader: Str) -> Bool { @logs.exists(@reader_path(reader)) }

// Returns none if the reader isn't registered.
pub fn Registry.position_of(self, reader: Str) -> Size? { @read_offset(@reader_path(reader)) }

pub fn Registry.write_position(self, reader: Reader, lock: ReadersLock) {
  claim before Registry.save(_, path, contents, _) {
    path == @reader_path(reader.name) and contents == format_offset(reader.position).bytes
  }

  @save_offset(@reader_path(reader.name), reader.position, lock)
}

pub fn Registry.remove_reader(self, reader: Str, _lock: ReadersLock) {
  @logs.remove(@reader_path(reader))
}

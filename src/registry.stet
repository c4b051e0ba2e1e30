// The files that are kept for one log, in .logtrim/LOG:
//
//     start           its first surviving offset
//     readers/READER  a reader's position
//     fingerprint     which log those offsets are in
//     spare           room to write the start on a full disk
//
// This file has their paths, and how they're created, read and saved. Each has its rules in a part,
// and so do the locks.
part registry/start, registry/positions, registry/fingerprint, registry/spare, registry/locks

import file_details
import io
import json
import system { Disk }
import unix { Metadata }
import ./erasing { erased_end }
import ./fingerprints { Fingerprint }
import ./holes { Holes }
import ./links { is_only_name }
import ./offsets { format_offset, largest_offset, parse_offset }
import ./owners

// Other accounts write these files, and could make one too large for memory. An offset needs 18
// bytes at most and a fingerprint under 200, so this leaves room for blanks. main.stet has a claim
// that no read goes beyond it.
const max_file_bytes = 4096

// A log's name or a reader's. Those that begin with a dot are left for temporary files.
pub type Name = Text
  where not it.is_empty() and not it.starts_with(".") and not it.has('/'),
    "has to be a name that has no slash and doesn't begin with a dot"

pub type Problem =
  | not_an_offset(path: Text)
  | not_a_fingerprint(path: Text)
  | replaced(folder: Text, fingerprint: Text)
  | being_trimmed
  | trimmed_meanwhile
  | not_registered(reader: Text)
  | shorter_than_start(size: Size, start: Size)
  | before_start(reader: Text, position: Size, start: Size)
  | past_end(reader: Text, position: Size, size: Size)

pub Problem is Shown {
  fn text(self) -> LogLine {
    match self {
      :not_an_offset(path) => "{path} doesn't hold an offset"
      :not_a_fingerprint(path) => "{path} doesn't hold a fingerprint"
      :replaced(folder, fingerprint) => "the log seems to have been replaced: remove {folder} and register the readers again, or if it's the same log, remove just {fingerprint}"
      :being_trimmed => "another trim of this log is running"
      :trimmed_meanwhile => "a trim of this log ran during the dry run"
      :not_registered(reader) => "reader {reader} isn't registered"
      :shorter_than_start(size, start) =>
        "the log ends at {size}, which is below its first surviving offset, {start}"
      :before_start(reader, position, start) =>
        "reader {reader} can't be at {position}, since the first surviving offset is {start}"
      :past_end(reader, position, size) =>
        "reader {reader} can't be at {position}, since the log ends at {size}"
    }
  }
}

pub type Registry { logs: read io.Folder, log: Name }

pub fn Registry.new(logs: io.Folder, log: Name) -> Registry { Registry { logs, log } }

fn Registry.folder_path(self) -> Text { ".logtrim/{@log}" }
fn Registry.start_path(self) -> Text { "{@folder_path()}/start" }
fn Registry.spare_path(self) -> Text { "{@folder_path()}/spare" }
fn Registry.fingerprint_path(self) -> Text { "{@folder_path()}/fingerprint" }
fn Registry.readers_path(self) -> Text { "{@folder_path()}/readers" }
pub fn Registry.reader_path(self, reader: Str) -> Text { "{@readers_path()}/{reader}" }

// This comes before either lock, since those are on folders.
pub fn Registry.make_folders(self) {
  if not owners.is_root() { return @logs.make_folders(@readers_path()) }
  log = @log_metadata()
  top = owners.shared_subfolder(@logs, ".logtrim")
  folder = owners.own_subfolder(top, @log, like: log)
  _ = owners.own_subfolder(folder, "readers", like: log)
}

// Writes the start and the spare file, unless they're there. Root makes them for the log's owner.
pub fn Registry.create_missing_files(self, log: io.File, lock: ReadersLock) {
  // It never resets a start that's there, and a new one is where the log's hole ends.
  claim before Registry.save(_, path, contents, _) {
    path == @spare_path()
      or (path == @start_path()
        and (last erased_end returned end and contents == format_offset(end).bytes)
        and io.Folder.exists(path: path) returned false)
  }

  if not @logs.exists(@start_path()) {
    start = erased_end(log)
    if start > 0 { log.sync() }  // Otherwise a power cut could leave the log shorter than that.
    @save_offset(@start_path(), start, lock)
  }

  @keep_spare(lock)
}

// Returns none if the file is missing.
fn Registry.read_offset(self, path: Str) -> Size? {
  damaged = Problem.not_an_offset(@logs.name_of(path))
  parse_offset(try @read_file(path, damaged)) else fail damaged
}

// Returns none if the file is missing, and fails with `damaged` if it's too large to be one of
// ours.
fn Registry.read_file(self, path: Str, damaged: Problem) -> List<u8>? {
  @logs.read(path, max_file_bytes) catch e {
    if e.reason is :missing { return none }
    if e.reason is :too_large { fail damaged }
    fail e
  }
}

fn Registry.save_offset(self, path: Str, offset: Size, lock: ReadersLock) {
  @save(path, format_offset(offset), lock)
}

// A file that exists keeps its owner and mode.
fn Registry.save(self, path: Str, contents: [u8], _lock: ReadersLock) {
  if not owners.is_root() { return @logs.save(path, contents) }
  @logs.with_parent(path, (folder, name) => {
    owners.save(folder, name, contents, like: @log_metadata())
  })
}

fn Registry.log_metadata(self) -> Metadata {
  file_details.metadata_in(@logs, @log) else fail @logs.error(@log, :missing)
}

// Whether this file has been read, and held this offset.
pub spec fn Registry.has_read(self, path: Str, offset: Int) -> Bool {
  any io.Folder.read(folder, name, _) returned contents {
    folder.name == @logs.name
      and name == path
      and parse_offset(contents) is some(found)
      and found == offset
  }
}

pub spec fn Registry.has_saved(self, path: Str, offset: Size) -> Bool {
  any Registry.save(_, name, contents, _) returned _ {
    name == path and contents == format_offset(offset).bytes
  }
}

pub spec fn Registry.has_synced_log(self) -> Bool {
  any io.File.sync(synced) returned _ { synced.name == @logs.name_of(@log) }
}

pub spec fn Registry.was_missing(self, path: Str) -> Bool {
  any io.Folder.read(_, name, _) failed io.Error { reason: :missing, .. } { name == path }
}

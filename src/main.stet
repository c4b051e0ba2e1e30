import cli
import io
import system
import tzdata
import ./expiry { Policy }
import ./holes { Holes }
import ./reader_commands
import ./registry { Name, Reader, Registry, check_start }
import ./report
import ./stamps { Layout }
import ./times { Format }
import ./trimming

// Only a trim moves a start or punches a hole.
claim never uses Registry.publish except [trimming.trim]
claim never uses Holes.punch except [trimming.trim]

// No command puts a reader below the start. `write_position` needs the readers' lock, so that has
// been held since the start was read.
claim before Registry.write_position(_, reader, _) {
  (last Registry.start returned start and start <= reader.position)
    and (after Registry.lock_readers returned _ { Registry.start returned _ })
}

// Nor does one put a reader where a power cut could leave it past the log's end, and so past
// records that are still to come. A trim has synced the log as far as the start.
claim before Registry.write_position(registry, reader, _) {
  (last Registry.start returned start and reader.position == start) or registry.has_synced_log()
}

// Nothing else writes a reader's file, since each of these says which files it saves.
claim never uses Registry.save except [
  Registry.write_position,
  Registry.create_missing_files,
  Registry.publish,
  Registry.renew_fingerprint,
]

// Nor does any command change a file behind the registry's back.
claim never uses files except [
  files.read,
  io.Folder.open_to_edit,
  io.Folder.sync,
  io.Folder.lock,
  Registry.lock_trim,
  io.File.sync,
  Holes,
  Registry.make_folders,
  Registry.save,
  Registry.publish,
  reader_commands.unregister,
]

// Other accounts write the registry's files, so none of those is read beyond the 4 KiB that
// NOTES.md allows. The number is written out, so that raising the registry's limit breaks this.
claim before io.Folder.read(_, _, max_bytes) { max_bytes <= 4096 }

// Frees the old beginnings of logs that are still being appended to, by punching holes in them.
// Each LOG is the name of a file in FOLDER.
data Options { folder: cli.File, command: Command }

type Command =
  | trim(logs: Names, TrimOptions)  // erase the records that have expired and been read
  // add a reader if it's new, and print its position
  | register(log: Name, reader: Name, RegisterOptions)
  | save(log: Name, reader: Name, offset: Size)  // save how far a reader has read
  | unregister(log: Name, reader: Name)          // stop keeping records for a reader
  | start(log: Name)                             // print the first surviving offset

type Names = List<Name> where it.size > 0

type ZoneName = Text
  where tzdata.load(it) is not none, "has to be an IANA name, such as Europe/Berlin or UTC"

type TimePath = Text
  where it.split('.').all(name => not name.is_empty()), "can't have an empty name"

data TrimOptions {
  keep: Duration,  // how long a record lasts, such as 30d or 12h
  time_format: Format = :rfc3339,  // rfc3339, datetime, epoch-s, epoch-ms, epoch-us or epoch-ns
  time_zone: ZoneName?,  // the zone of a datetime that has none, such as Europe/Berlin
  time_field: Text?,  // the field of a JSON record that holds its time (time by default)
  time_path: TimePath?,  // or the way to it through nested objects, such as meta.sent
  multiline: Bool,  // keep a line that has no time, or is indented, with the record before it
  drop_undated: Bool,  // erase a record that has no readable time once a later one has expired
  allow_no_readers: Bool,  // trim a log that has no registered reader
  dry_run: Bool,  // report what a trim would do, and change nothing
}
  where time_field is none or time_path is none, "--time-path can't be used with --time-field",
    time_zone is none or time_format is :datetime, "--time-zone needs --time-format datetime"

data RegisterOptions {
  from_end: Bool,  // add it just after the last newline, and not at the first surviving offset
}

Options is cli.Cli { folder as "FOLDER", command as "COMMAND" }

TrimOptions is cli.Cli {
  time_format as "--time-format FORMAT",
  time_zone as "--time-zone NAME",
  time_field as "--time-field NAME",
  time_path as "--time-path PATH"
}

RegisterOptions is cli.Cli

fn layout_of(options: TrimOptions) -> Layout {
  claim result.time_format == options.time_format and result.is_multiline == options.multiline
  claim (result.time_zone is none) == (options.time_zone is none)
  claim if options.time_path is none { result.time_path == [options.time_field else "time"] }

  time_path: List<Text> = match options.time_path {
    some(path) => path.split('.').map(name => copy name)
    none => [options.time_field else "time"]
  }

  time_zone = options.time_zone.map(name => tzdata.load(name) else panic("its type checked it"))
  Layout { time_format: options.time_format, time_zone, time_path, is_multiline: options.multiline }
}

// One log's failure doesn't keep the others from being trimmed. Returns the exit code.
fn trim_logs(logs: io.Folder, names: [Name], options: TrimOptions) -> u8 {
  claim if options.dry_run { trimming.trim never called and io.Folder.lock never called }
  claim before io.Folder.lock(_, wait, _) { wait <= 30s }
  claim before trimming.trim(_, _, settings) {
    settings.policy.drops_undated == options.drop_undated
      and identical(settings.policy.layout, layout_of(options))
      and any Clock.now returned now { settings.policy.cutoff == now - options.keep }
  }

  policy = Policy {
    cutoff: Clock.now() - options.keep,
    layout: layout_of(options),
    drops_undated: options.drop_undated,
  }

  settings = trimming.Settings { policy, allows_no_readers: options.allow_no_readers }
  var exit_code: u8 = 0
  for name in names {
    outcome = (if options.dry_run {
      trimming.dry_run(logs, name, settings)
    } else {
      trimming.trim(logs, name, settings)
    }) catch e {
      exit_code = io.report(1, "logtrim: {name}: {e}")
      continue
    }

    for line in report.lines(name, outcome, options.dry_run) { Console.print(line) }
    if report.failure(outcome, policy) is some(reason) {
      exit_code = io.report(1, "logtrim: {name}: {reason}")
    }
  }

  exit_code
}

fn print_offset(offset: Size) { Console.print("{offset}") }

fn run(folder: Path, command: Command) -> u8 {
  // Nobody is sent to an offset that's below the start or past the log's end.
  claim before print_offset(offset) {
    (last Registry.start returned start and start <= offset)
      and last Registry.start(_, log) returned _
      and any io.File.size(measured) returned size { measured.name == log.name and offset <= size }
  }

  logs = io.Folder.open_to_edit(folder)
  match command {
    :trim(names, options) => return trim_logs(logs, names, options)
    :register(log, reader, options) => {
      file = logs.open(log)  // A reader of a mistyped log would protect nothing.
      print_offset(
        reader_commands.register(Registry.new(logs, log), file, reader, options.from_end)
      )
    }
    :save(log, reader, offset) => {
      file = logs.open(log)
      reader_commands.save(Registry.new(logs, log), file, Reader { name: reader, position: offset })
    }
    :unregister(log, reader) => reader_commands.unregister(Registry.new(logs, log), reader)
    :start(log) => {
      file = logs.open(log)
      start = Registry.new(logs, log).start(file)
      check_start(start, file.size())
      print_offset(start)
    }
  }

  0
}

fn main() -> u8 {
  options = cli.read<Options>("logtrim", reject_repeats: true) catch e { return cli.report(e) }
  run(options.folder.path(), options.command) catch e { io.report(1, "logtrim: {e}") }
}

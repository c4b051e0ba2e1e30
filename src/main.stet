import cli
import io
import system
import ./registry { Name, Reader, Registry }

// Frees the old beginnings of logs that are still being appended to, by punching holes in them.
// Each LOG is the name of a file in FOLDER.
data Options { folder: cli.File, command: Command }

type Command =
  | register(log: Name, reader: Name)            // add a reader if it's new, and print its position
  | save(log: Name, reader: Name, offset: Size)  // save how far a reader has read
  | unregister(log: Name, reader: Name)          // stop keeping records for a reader
  | start(log: Name)                             // print the first surviving offset

Options is cli.Cli { folder as "FOLDER", command as "COMMAND" }

fn run(folder: Path, command: Command) {
  logs = io.Folder.open_to_edit(folder)
  match command {
    :register(log, reader) => {
      _ = logs.open(log)  // A reader of a mistyped log would protect nothing.
      Console.print("{Registry.new(logs, log).register(reader)}")
    }
    :save(log, reader, offset) => {
      size = logs.open(log).size()
      Registry.new(logs, log).save_position(Reader { name: reader, position: offset }, size)
    }
    :unregister(log, reader) => Registry.new(logs, log).unregister(reader)
    :start(log) => {
      _ = logs.open(log)
      Console.print("{Registry.new(logs, log).start()}")
    }
  }
}

fn main() -> u8 {
  options = cli.read<Options>("logtrim") catch e { return cli.report(e) }
  run(options.folder.path(), options.command) catch e { return io.report(1, "logtrim: {e}") }
  0
}

// The command line, and what each command loads, saves and prints.
import cli
import system
import ./delivery
import ./storage

// Serves the documents of a growing dump that have the most text you haven't read.
type Command =
  | add(paths: Paths)  // add files and folders as a new delivery

Command is cli.Cli

type Paths = List<cli.File> where it.size > 0

const exit_skipped = 3

fn add(paths: [cli.File]) -> u8 {
  delivered = delivery.read_delivery(paths)
  file_count = delivered.files.size

  storage.create()
  lock = storage.lock()
  var dump = storage.load_dump()
  earlier = dump.documents.size
  dump.add_delivery(take delivered.files)
  storage.save_dump(dump)
  _ = take lock

  added = dump.documents.size - earlier
  Console.print("Added {added} of {file_count} files.")
  for file in delivered.skipped { warn("skipped {file.name}: {file.reason}") }
  if delivered.skipped.is_empty() { 0 } else { exit_skipped }
}

fn run(command: Command) -> u8 {
  match command {
    :add(paths) => add(paths)
  }
}

fn warn(message: Str) { Log.line("unread: {system.unquoted_line(message)}") }

fn main() -> u8 {
  command = cli.read<Command>("unread") catch e { return cli.report(e) }
  run(command) catch e {
    warn("{e}")
    1
  }
}

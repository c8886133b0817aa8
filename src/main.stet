// capbridge --folder DIR [--table NAME] COMMAND
//
// Opens a packed file-capability table with the old system's C module, and reports on it.
import cli
import grants
import io
import system
import ./capabilities { Capability }
import ./entries
import ./loader { Table }
import ./reports { Report }

// Tells what each path was allowed to do, from a packed file-capability table.
data Options {
  folder: cli.File,                   // the folder that holds the table
  table: Text = "capabilities.fcap",  // the table's name in that folder
  command: Command,
}

type Command =
  | show(paths: Paths)                    // print the capabilities of each path
  | granting(capabilities: Capabilities)  // list the entries that grant all of these
  | audit                                 // list the entries that are rejected or have unknown bits

type Paths = List<Text> where it.size > 0
type Capabilities = List<Capability> where it.size > 0

// The folder has to stay an option. If it were an operand, the sandbox would let the C module read
// every path on the command line.
Options is cli.Cli {
  folder as "-d --folder DIR", table as "-t --table NAME", command as "COMMAND"
}

const exit_negative: u8 = 1  // The audit found something, or a query found nothing.
const exit_trouble: u8 = 2

fn show(table: Table, paths: [Text]) -> Report {
  var report = Report {}
  for argument in paths {
    path = system.raw_name_bytes(argument)
    report.show(path, entries.read_path(table, path))
  }

  report
}

fn run(table: Table, command: Command) -> Report {
  match command {
    :show(paths) => show(table, paths)
    :granting(wanted) => reports.granting(entries.read_all(table), wanted)
    :audit => reports.audit_table(entries.read_all(table))
  }
}

fn warn(message: Str) { Log.line("capbridge: {system.unquoted_line(message)}") }

fn main() -> u8 {
  options = cli.read<Options>("capbridge") catch e { return cli.report(e) }
  folder = grants.readable(options.folder.path())
  table = Table.open(folder, options.table) catch e {
    warn("can't load {options.folder.text()}/{options.table}: {e.message}")
    return exit_trouble
  }

  report = run(table, options.command)
  io.with_stdout(add => add(report.answer)) catch e {
    warn("the output is incomplete: {e}")
    return exit_trouble
  }

  for warning in report.warnings { warn(warning) }
  if report.is_success { 0 } else { exit_negative }
}

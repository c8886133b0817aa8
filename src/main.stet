// capbridge --folder DIR [--table NAME] COMMAND
//
// Opens a packed file-capability table with the old system's C module, and reports on it.
import cli
import grants
import io
import system
import unix { Stderr }
import ./capabilities { Capability }
import ./entries { Verdict }
import ./escaping
import ./loader { Table }
import ./plan
import ./queries
import ./renames { Renames }
import ./reports { Report }
import ./stages { Stage }

// Tells what each path was allowed to do, from a packed file-capability table.
data Options {
  folder: cli.File,                   // the folder that holds the table
  table: Text = "capabilities.fcap",  // the table's name in that folder
  command: Command,
}

type Command =
  | show(paths: Paths)                     // print the capabilities of each path
  | granting(capabilities: Capabilities)   // list the entries that grant all of these
  | audit                                  // list the entries that are rejected or need a decision
  | plan(paths: List<Stage>, PlanOptions)  // print a setcap script for these paths, or for all

data PlanOptions {
  renames: Renames,  // write NEW in place of OLD at the start of a path
}

PlanOptions is cli.Cli { renames as "--rename OLD=NEW" }

type Paths = List<Text> where it.size > 0
type Capabilities = List<Capability> where it.size > 0

// The folder has to stay an option. If it were an operand, the sandbox would let the C module read
// every path on the command line.
Options is cli.Cli {
  folder as "-d --folder DIR", table as "-t --table NAME", command as "COMMAND"
}

const exit_negative: u8 = 1  // A query found nothing, or something needs attention.
const exit_trouble: u8 = 2

// The verdicts that each lookup of a path has given so far.
spec fn lookups() -> [[Verdict]] { entries.read_path.calls.map(call => call.result else []) }

// The warnings for each of `paths`, where `found` has the verdicts on each one's records.
spec fn warnings_for(paths: [Text], found: [[Verdict]]) -> [[u8]] {
  verdicts = found.last() else return []
  argument = paths.get(found.size - 1) else return []
  warnings_for(paths, found[..found.size - 1])
    + reports.path_warnings(system.raw_name_bytes(argument), verdicts)
}

fn show(table: Table, paths: [Text]) -> Report {
  // Each path is looked up once, in the order asked.
  claim entries.read_path.calls.size == paths.size
  claim before entries.read_path(_, path) {
    paths.get(entries.read_path.calls.size) is some(argument)
      and path == system.raw_name_bytes(argument)
  }

  claim result.answer.bytes
    == lookups().flat_map(verdicts => reports.entry_lines(queries.accepted_in(verdicts)))
  claim result.warnings == warnings_for(paths, lookups())
  claim reports.are_single_lines(result.warnings)
  claim result.is_success == every entries.read_path returned verdicts {
    verdicts.any(verdict => verdict is :accepted(_))
  }

  var report = Report {}
  for done, argument in paths {
    invariant entries.read_path.calls.size == done
    invariant report.warnings == warnings_for(paths, lookups())
    invariant reports.are_single_lines(report.warnings)

    path = system.raw_name_bytes(argument)
    report.show(path, entries.read_path(table, path))
  }

  report
}

fn run(table: Table, command: Command) -> Report {
  claim reports.are_single_lines(result.warnings)
  claim match command {
    :show(paths) => any show(_, asked) returned report { asked == paths and result == report }
    :granting(wanted) => any entries.read_all returned verdicts {
      result == reports.granting(verdicts, wanted)
    }
    :audit => any entries.read_all returned verdicts { result == reports.audit_table(verdicts) }
    :plan(asked, options) => any entries.read_all returned verdicts {
      result == reports.describe_plan(plan.make(verdicts, asked, options.renames))
    }
  }

  match command {
    :show(paths) => show(table, paths)
    :granting(wanted) => reports.granting(entries.read_all(table), wanted)
    :audit => reports.audit_table(entries.read_all(table))
    :plan(asked, options) => {
      reports.describe_plan(plan.make(entries.read_all(table), asked, options.renames))
    }
  }
}

// All that has been sent to standard error so far, apart from the log.
spec fn warned() -> [u8] { Stderr.write.calls.flat_map(call => call.args.bytes) }

spec fn warning_lines(warnings: [Text]) -> [u8] {
  warnings.flat_map(warning => "capbridge: {warning}\n".bytes)
}

// Warnings are part of the answer, so they don't go through the log, which hides a failed write.
fn warn(warnings: [Text]) {
  proved require reports.are_single_lines(warnings)  // Nothing here escapes them.
  claim fails == Stderr.write returned :failed(_)
  claim if succeeds { warned() == warning_lines(warnings) }

  for warning in warnings {
    if Stderr.write("capbridge: {warning}\n") is :failed(reason) {
      fail io.error("standard error", reason)
    }
  }
}

fn report_trouble(message: Str) -> u8 {
  io.report(exit_trouble, "capbridge: {system.unquoted_line(escaping.escape_invisible(message))}")
}

fn main() -> u8 {
  // There's only one table in a run, and it's the one that was named.
  claim Table.open.calls.size <= 1
  claim before Table.open(_, name) {
    any cli.read<Options> returned options { name == options.table }
  }

  claim before run(_, command) {
    any cli.read<Options> returned options { command == options.command }
  }

  // A table that's refused gets no answer.
  claim if Table.open failed _ { result == 2 and io.printed() == [] }

  // Unless there's trouble, the report is printed whole, with each of its warnings word for word,
  // and sets the exit code.
  claim (result == 2)
    == (cli.read<Options> failed _
      or Table.open failed _
      or io.with_stdout failed _
      or Stderr.write returned :failed(_))
  claim if result != 2 {
    any run returned report {
      io.printed() == report.answer.bytes
        and warned() == warning_lines(report.warnings)
        and result == if report.is_success { 0 } else { 1 }
    }
  }

  options = cli.read<Options>("capbridge", reject_repeats: true) catch e {
    // This is what cli.report prints, but that leaves invisible characters in a misplaced path.
    return report_trouble("{e} (see --help)")
  }

  folder = grants.readable(options.folder.path())
  table = Table.open(folder, options.table) catch e {
    return report_trouble("can't load {options.folder.text()}/{options.table}: {e.message}")
  }

  report = run(table, options.command)
  {
    io.with_stdout(add => add(report.answer))
    warn(report.warnings)
  } catch e {
    return report_trouble("the output is incomplete: {e}")
  }

  if report.is_success { 0 } else { exit_negative }
}

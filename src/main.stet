// padbounds [--check | [--emit] [--max-align N]] [FILE]
import cli
import io
import system
import ./bounds { Alignment, address_space }
import ./emit
import ./outside
import ./parser
import ./plan
import ./redeclare
import ./report

// Lays out records so that a pointer to a protected field can't reach its neighbors.
data Options {
  file: cli.File?,        // the declarations, or standard input if it's left out
  check: Bool,            // only list the exposures, and exit with 1 if there are any
  emit: Bool,             // print the file, rewritten to declare the repaired layouts
  max_align: Alignment?,  // align no record to more than N, a power of two from 1 to 2^48
}
  where not (check and emit), "--check and --emit can't be used together",
    not check or max_align is none, "--check and --max-align can't be used together"

Options is cli.Cli { file as "FILE", max_align as "--max-align N" }

table Trouble | exit_code: u8 {
  no_repair   | 1
  bad_input   | 2
  lost_output | 3
}

type Failure { trouble: Trouble, message: Text }

fn bad_input(message: Str) -> Failure { Failure { trouble: :bad_input, message } }

fn read_input(file: cli.File?) -> Text {
  input = io.reader_or_stdin(file?.path()).read_all() catch e { fail bad_input("{e}") }
  input.into_text() else fail bad_input("the input isn't UTF-8")
}

fn print(text: Str) {
  io.with_stdout(add => add(text)) catch e {
    fail Failure { trouble: :lost_output, message: "the output is incomplete: {e.text()}" }
  }
}

fn run(options: Options) -> u8 {
  text = read_input(options.file)
  var outlines = List<parser.Outline>()  // Keeping these would slow a report down.
  declarations = parser.parse_and_outline(text, outline => {
    if options.emit { outlines.push(outline) }
  }) catch e {
    fail bad_input("line {e.line}, column {e.column}: {e.message}")
  }

  declared = plan.as_declared(declarations) catch e {
    fail bad_input(report.refusal(declarations, e))
  }

  if options.check {
    exposures = report.exposures(declarations, declared)
    print(exposures)
    return if exposures.is_empty() { 0 } else { 1 }
  }

  cap = options.max_align else address_space
  repairs = plan.repaired(declarations, declared, cap) catch e {
    message = report.no_repair(declarations, e, outside.hold_on(declarations, e.record, cap))
    fail Failure { trouble: :no_repair, message }
  }

  if options.emit {
    redeclared = redeclare.all(declarations, declared, repairs.layouts)
    print(emit.file(text, outlines, redeclared, declared, repairs.layouts))
  } else {
    print(report.repairs(declarations, declared, repairs))
  }

  0
}

fn main() -> u8 {
  options = cli.read<Options>("padbounds") catch e { return cli.report(e) }
  run(options) catch failure {
    io.report(failure.trouble.exit_code, "padbounds: {system.unquoted_line(failure.message)}")
  }
}

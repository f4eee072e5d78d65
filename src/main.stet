// provenance compare CATALOGUE
import cli
import io
import printf
import system
import ./catalogue { Work }
import ./comparison

// Reads the lines that record who has had each artwork.
type Command =
  | compare(catalogue: cli.FileOrDash)  // show where the old Python reader and this one differ

Command is cli.Cli

table Outcome | exit_code: u8 {
  all_clear   | 0
  needs_look  | 1
  bad_input   | 2
  lost_output | 3
}

type Failure { outcome: Outcome, message: Text }

fn read_works(file: cli.FileOrDash) -> List<Work> {
  contents = io.reader_or_stdin(file.path()).read_all() catch e {
    fail Failure { outcome: :bad_input, message: "{e}" }
  }

  catalogue.read(contents) catch e {
    fail Failure { outcome: :bad_input, message: "line {e.line_number}: {e.problem.message}" }
  }
}

// Prints a work's title and what was found. The catalogue's text can't control the terminal.
fn print_work(work: Work, lines: [Text], is_first: Bool) {
  var text = if is_first { "" } else { "\n" }
  text.add("{printf.replace_control_chars(work.title)}\n")
  for line in lines { text.add("  {printf.replace_control_chars(line)}\n") }
  io.write_stdout(text) catch e {
    fail Failure { outcome: :lost_output, message: "the output is incomplete: {e}" }
  }
}

fn run(command: Command) -> Outcome {
  :compare(file) = command
  var outcome = Outcome.all_clear
  for index, work in read_works(file) {
    compared = comparison.compare(work.line)
    print_work(work, compared.lines, is_first: index == 0)
    if not compared.is_same { outcome = :needs_look }
  }

  outcome
}

fn main() -> u8 {
  command = cli.read<Command>("provenance") catch e { return cli.report(e) }
  outcome = run(command) catch e {
    return io.report(e.outcome.exit_code, "provenance: {system.unquoted_line(e.message)}")
  }

  outcome.exit_code
}

// provenance timeline CATALOGUE
// provenance compare CATALOGUE
// provenance audit CATALOGUE PERIOD [--held-by NAME]
import cli
import io
import printf
import system
import ./audit { Question, Verdict }
import ./audit_report
import ./catalogue { Work }
import ./comparison
import ./dates
import ./reader
import ./report
import ./timeline

// Reads the lines that record who has had each artwork.
type Command =
  | timeline(catalogue: cli.FileOrDash)  // print each work's timeline, with its dates narrowed
  | compare(catalogue: cli.FileOrDash)   // show where the old Python reader and this one differ
  // say who owned each work in a period, such as "1933 to 1945"
  | audit(catalogue: cli.FileOrDash, period: Text, AuditOptions)

data AuditOptions {
  held_by: Text?,  // who owns the works today
}

Command is cli.Cli
AuditOptions is cli.Cli { held_by as "--held-by NAME" }

table Outcome | exit_code: u8 {
  all_clear   | 0
  needs_look  | 1
  bad_input   | 2
  lost_output | 3
}

type Failure { outcome: Outcome, message: Text }

fn read_works(file: cli.FileOrDash) -> List<Work> {
  contents = io.reader_or_stdin(file.path()).read_all() catch e {
    fail Failure { outcome: :bad_input, message: "{e}" }
  }

  catalogue.read(contents) catch e {
    fail Failure { outcome: :bad_input, message: "line {e.line_number}: {e.problem.message}" }
  }
}

// Prints a heading and what was found. The catalogue's text can't control the terminal.
fn print_section(heading: Str, lines: [Text], is_first: Bool) {
  var text = if is_first { "" } else { "\n" }
  text.add("{printf.replace_control_chars(heading)}\n")
  for line in lines { text.add("  {printf.replace_control_chars(line)}\n") }
  io.write_stdout(text) catch e {
    fail Failure { outcome: :lost_output, message: "the output is incomplete: {e}" }
  }
}

data Section { lines: List<Text>, needs_look: Bool }

fn timeline_section(work: Work) -> Section {
  entries = reader.read_line(work.line) catch e {
    return Section { lines: ["UNREADABLE: {e.explain()}"], needs_look: true }
  }

  written = report.of(timeline.build(entries, work.exhibitions))
  Section { lines: written.lines, needs_look: written.has_contradiction }
}

fn comparison_section(work: Work) -> Section {
  compared = comparison.compare(work.line)
  Section { lines: compared.lines, needs_look: not compared.is_same }
}

fn print_works(file: cli.FileOrDash, section_for: fn(Work) -> Section) -> Outcome {
  var outcome = Outcome.all_clear
  for index, work in read_works(file) {
    section = section_for(work)
    print_section(work.title, section.lines, is_first: index == 0)
    if section.needs_look { outcome = :needs_look }
  }

  outcome
}

fn read_question(text: Str, options: AuditOptions) -> Question {
  period = dates.read_period(text) else fail Failure {
    outcome: :bad_input,
    message: "the period has to be DATE or DATE to DATE, with no qualifiers, and can't run backward",
  }

  Question { period, held_by: options.held_by }
}

fn audit_work(work: Work, question: Question) -> (Verdict, List<Text>) {
  entries = reader.read_line(work.line) catch _ {
    return (:unchecked, audit_report.lines_of(:unchecked(:unreadable), [], []))
  }

  found = audit.of(timeline.build(entries, work.exhibitions), work.made, question)
  (found.verdict(), audit_report.lines_of(found, entries, work.exhibitions))
}

fn print_audits(file: cli.FileOrDash, question: Question) -> Outcome {
  var verdicts = List<Verdict>()
  for work in read_works(file) {
    (verdict, lines) = audit_work(work, question)
    print_section("{work.title}: {verdict.label}", lines, is_first: verdicts.is_empty())
    verdicts.push(verdict)
  }

  print_section(audit_report.totals(verdicts), [], is_first: verdicts.is_empty())
  if verdicts.any(verdict => verdict.needs_look) { :needs_look } else { :all_clear }
}

fn run(command: Command) -> Outcome {
  match command {
    :timeline(file) => print_works(file, timeline_section)
    :compare(file) => print_works(file, work => comparison_section(work))
    :audit(file, period, options) => print_audits(file, read_question(period, options))
  }
}

fn main() -> u8 {
  command = cli.read<Command>("provenance") catch e { return cli.report(e) }
  outcome = run(command) catch e {
    return io.report(e.outcome.exit_code, "provenance: {system.unquoted_line(e.message)}")
  }

  outcome.exit_code
}

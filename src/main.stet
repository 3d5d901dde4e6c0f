// glossary LETTER --period YEARS --rules FILE [--allowance N]
//
// Prints a line-by-line glossary of an old German letter. HISTORICAL_URL and MODERN_URL say where
// the two dictionaries are.
import cli
import client
import error
import io
import settings
import system
import web
import ./desk { Desk }
import ./glossary { Gloss }
import ./letter
import ./period { Period }
import ./report
import ./rules { Cost, Rule }
import ./search { LetterCount, Policy }

// Every request goes through the desk, which counts it.
claim never uses web.Http except [Desk.ask]

// Prints a line-by-line glossary of an old German letter, from the dictionaries at HISTORICAL_URL
// and MODERN_URL.
data Options {
  letter: cli.FileOrDash,  // the transcription, in UTF-8, or - for standard input
  period: Period,  // when the letter was written, as in 1794 or 1790-1810
  rules: cli.File,  // your weighted rules
  allowance: Size = 200,  // the most requests to send, to both dictionaries together
  max_cost: Size?,  // try no form whose rules cost more than this in all
  split_cost: Cost = search.default_split_cost,  // the cost of each cut in a compound
  min_piece: LetterCount = search.default_min_piece,  // the fewest letters in a compound's piece
}

Options is cli.Cli { letter as "LETTER", period as "--period YEARS" }

// The ways that a run can fail. Each one holds the message for the user.
type Failure = bad_input(Text) | output_lost(Text)

fn read_letter(file: cli.FileOrDash) -> List<letter.Line> {
  bytes = io.reader_or_stdin(file.path()).read_all() catch e { fail Failure.bad_input("{e}") }
  letter.parse(bytes.utf8() else fail Failure.bad_input("the letter isn't in UTF-8"))
}

fn read_rules(file: cli.File) -> List<Rule> {
  text = io.read_text(file.path()) catch e { fail Failure.bad_input("{e}") }
  rules.parse(text) catch e {
    fail Failure.bad_input("{file.text()}, line {e.number}: {e.problem.message}")
  }
}

fn open_desk(allowance: Size) -> Desk {
  historical = settings.url("HISTORICAL_URL") else fail error.other("HISTORICAL_URL isn't set")
  modern = settings.url("MODERN_URL") else fail error.other("MODERN_URL isn't set")
  Desk(web.site(historical), web.site(modern), allowance)
}

// A word that's simply not in the dictionaries doesn't make the run fail.
fn exit_code(glosses: [Gloss]) -> u8 {
  if glosses.any(gloss => gloss.had_failure) { return 3 }
  if glosses.any(gloss => gloss.unasked is not none) { 1 } else { 0 }
}

fn run(options: Options) -> u8 {
  claim web.Http.send.calls.size <= options.allowance

  policy = Policy {
    period: options.period,
    rules: read_rules(options.rules),
    max_cost: options.max_cost,
    split_cost: options.split_cost,
    min_piece: options.min_piece,
  }

  var desk = open_desk(options.allowance) catch e { fail Failure.bad_input("{e}") }
  lines = read_letter(options.letter)

  spellings = Set.of(lines.flat_map(line => line.words)).keys()
  glosses = glossary.gloss_all(spellings, policy, edit desk)
  for dictionary, reason in desk.troubles {
    io.print_error("glossary: the {dictionary.name} dictionary failed: {reason}")
  }

  text = report.render(lines, glosses, policy.period)
    + "\nRequests used: {options.allowance - desk.requests_left} of {options.allowance}\n"
  io.write_stdout(text) catch e { fail Failure.output_lost("the glossary is incomplete: {e}") }
  exit_code(glosses)
}

fn report_error(code: u8, message: Str) -> u8 {
  io.report(code, "glossary: {system.unquoted_line(message)}")
}

fn main() -> u8 {
  options = cli.read<Options>("glossary") catch e { return cli.report(e) }

  // The pool is quiet, since `run` reports each dictionary's trouble once.
  with web.Http = client.new_pool(quiet: true) {
    run(options) catch failure {
      match failure {
        :bad_input(message) => report_error(2, message)
        :output_lost(message) => report_error(4, message)
      }
    }
  }
}

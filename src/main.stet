// glossary LETTER
//
// Prints a line-by-line glossary of an old German letter.
import cli
import io
import system
import ./letter

// Prints a line-by-line glossary of an old German letter.
data Options {
  letter: cli.FileOrDash,  // the transcription, in UTF-8, or - for standard input
}

Options is cli.Cli { letter as "LETTER" }

// The ways that a run can fail. Each one holds the message for the user.
type Failure = bad_input(Text) | output_lost(Text)

fn read_letter(file: cli.FileOrDash) -> List<letter.Line> {
  bytes = io.reader_or_stdin(file.path()).read_all() catch e { fail Failure.bad_input("{e}") }
  letter.parse(bytes.utf8() else fail Failure.bad_input("the letter isn't in UTF-8"))
}

fn run(options: Options) {
  var text = ""
  for line in read_letter(options.letter) { text.add("{line.words.join(" ")}\n") }
  io.write_stdout(text) catch e { fail Failure.output_lost("the glossary is incomplete: {e}") }
}

fn report_error(exit_code: u8, message: Str) -> u8 {
  io.report(exit_code, "glossary: {system.unquoted_line(message)}")
}

fn main() -> u8 {
  options = cli.read<Options>("glossary") catch e { return cli.report(e) }
  run(options) catch failure {
    return match failure {
      :bad_input(message) => report_error(2, message)
      :output_lost(message) => report_error(4, message)
    }
  }

  0
}

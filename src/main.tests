// These tests run the real main on a simulated machine.
import server/scenarios { CommandResult, run_command }

with scenarios

test "the letter's words are listed by line" {
  scenarios.run(main, autostart: false, () => {
    expect run_command("-", input: "Liebe Baſe,\nſey!")
      == CommandResult { stdout: "Liebe Baſe\nſey\n" }
    expect run_command("-", input: [0xfc])
      == CommandResult { exit_code: 2, stderr: "glossary: the letter isn't in UTF-8\n" }
  })
}

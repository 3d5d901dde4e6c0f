// These tests run the real main against two fake dictionaries, on a simulated network.
import server/scenarios {
  CommandResult, FakeResponse, PeerRequest, Peers, peer_address, run_command, start_command,
  write_file,
}
import ./dictionary { Dictionary }
import ./shelf { Shelf, entry, reference }

with scenarios

shared type Dictionaries { shelf: Shelf }

Dictionaries is Peers {
  fn respond(edit self, request: PeerRequest) -> FakeResponse {
    expect request.route == ["GET", "entries"]
    dictionary = Dictionary.from_name(request.peer) else panic("unknown peer")
    form = request.query.get("word") else return FakeResponse { status: 400 }
    FakeResponse { body: @shelf.reply(dictionary, form) }
  }
}

fn dictionaries() -> Dictionaries {
  historical = [entry("Base", "aunt", 800, 1850), entry("Gift", "present", to: 1800)]
  modern = [
    entry("Base", "alkali", 1830),
    entry("Gift", "poison"),
    entry("Tür", "door"),
    reference("Pforte", "Tür"),
    reference("Oheim", "Ohm"),
    entry("List", "trick\nLine 9: \u{1b}[2J"),
  ]
  Dictionaries { shelf: Shelf { historical, modern } }
}

with Peers = dictionaries()

fn with_tool(scene: fn()) {
  variables: [Str] = [
    "HISTORICAL_URL={peer_address("historical")}",
    "MODERN_URL={peer_address("modern")}",
  ]
  rules_text = "spelling th t 1\nending e - 2\n"
  scenarios.run(main, autostart: false, settings: variables, files: [("rules", rules_text)], scene)
}

fn run_on(text: Str, options: Str = "") -> CommandResult {
  run_command("- --period 1794 --rules rules {options}", input: text)
}

test "the glossary goes line by line, and shows how each meaning was reached" {
  expected = """
    Glossary for a letter of 1794

    Line 1: Baſe Lotte,
      Baſe
        1. aunt [800-1850] — Base (historical), exact entry
        2. alkali [from 1830, outside the period] — Base (modern), exact entry
      Lotte: not found

    Line 3:  Thüre,  Baſe! Lotte, Thüre?
      Thüre
        1. door [undated] — Tür (modern), guessed "tür" by th → t, ending -e dropped (cost 3)
      Baſe: as in line 1
      Lotte: not found

    Not found:
      Lotte (line 1)

    Requests used: 14 of 200

    """
  with_tool(() => {
    expect run_on("Baſe Lotte,\n\n Thüre,  Baſe! Lotte, Thüre?")
      == CommandResult { stdout: expected }
  })
}

test "skipped words are kept apart from those that weren't found" {
  expected = """
    Glossary for a letter of 1794

    Line 1: Thüre Fritz
      Thüre: skipped, the allowance ran out before "türe" (historical)
      Fritz: not found

    Not found:
      Fritz (line 1)

    Skipped because the allowance ran out:
      Thüre (line 1)

    Requests used: 5 of 5

    """
  with_tool(() => {
    expect run_on("Thüre Fritz", "--allowance 5")
      == CommandResult { exit_code: 1, stdout: expected }
  })
}

test "references are shown, even if they lead nowhere" {
  with_tool(() => {
    output = run_on("Pforthe Oheim").stdout
    expect output.contains(`Tür (modern), guessed "pforte" by th → t (cost 1), see Tür`)
    expect output.contains("Oheim: not found\n    referred to Ohm, without reaching a meaning\n")
  })
}

test "--max-cost rules out unlikely forms" {
  with_tool(() => {
    expect run_on("Thüre", "--max-cost 2").stdout.contains("Thüre: not found")
    expect run_on("Thüre", "--max-cost 3").stdout.contains("1. door")
  })
}

test "a dictionary's text can't forge a line" {
  with_tool(() => {
    expect run_on("List").stdout.contains("1. trick\u{fffd}Line 9: \u{fffd}[2J")
  })
}

fn refusal(message: Str) -> CommandResult {
  CommandResult { exit_code: 2, stderr: "glossary: {message}\n" }
}

test "bad input is refused" {
  with_tool(() => {
    expect run_command("x --period 1794 --rules rules") == refusal("\"x\": no such file or folder")
    expect run_command("- --period 1794 --rules rules", input: [0xfc])
      == refusal("the letter isn't in UTF-8")
    expect run_command("MODERN_URL= - --period 1794 --rules rules")
      == refusal("MODERN_URL isn't set")
    expect run_command("- --period soon --rules rules").stderr.contains("1794 or 1790-1810")
    expect run_on("Gift", "--allowance -1").exit_code == 2

    write_file("rules", "\nprefix ge - 1")
    expect run_on("Gift") == refusal("rules, line 2: the kind has to be spelling, ending or link")
  })
}

test "lost output is reported" {
  with_tool(() => {
    write_file("letter", "Gift")
    process = start_command("letter --period 1794 --rules rules")
    process.close_output()
    expect process.wait_for_exit(1m) == 4
  })
}

// These tests run the real main against two fake dictionaries, on a simulated network.
import server/scenarios {
  Behavior, CommandResult, FakeResponse, PeerRequest, PeerResponse, Peers, checkpoint, set_peer,
  set_peer_behavior, peer_address, run_command, start_command, write_file,
}
import ./dictionary { Dictionary }
import ./shelf { Shelf, entry, reference }

with scenarios

shared type Dictionaries {
  shelf: Shelf,
  // These are sent first, whatever is asked.
  mishaps: Deque<FakeResponse> = Deque(),
  request_times: List<Moment> = [],
  // These are written as in "modern tür". The one that's refused gets a 403.
  asked: List<Text> = [],
  refused: Text = "",
}

Dictionaries is Peers {
  fn respond(edit self, request: PeerRequest) -> FakeResponse {
    expect request.route == ["GET", "entries"]
    @request_times.push(request.at)
    if @mishaps.pop_front() is some(response) { return response }
    dictionary = Dictionary.from_name(request.peer) else panic("unknown peer")
    form = request.query.get("word") else return FakeResponse { status: 400 }
    @asked.push("{dictionary.name} {form}")
    if @refused == "{dictionary.name} {form}" { return FakeResponse { status: 403 } }
    FakeResponse { body: @shelf.reply(dictionary, form) }
  }
}

fn Dictionaries.fail_next(edit self, response: FakeResponse) { @mishaps.push_back(response) }

fn Dictionaries.refuse(edit self, question: Str) { @refused = question }

fn dictionaries() -> Dictionaries {
  historical = [entry("Base", "aunt", 800, 1850), entry("Gift", "present", to: 1800)]
  modern = [
    entry("Base", "alkali", 1830),
    entry("Gift", "poison"),
    entry("Tür", "door"),
    reference("Pforte", "Tür"),
    reference("Oheim", "Ohm"),
    reference("Gifte", "Gabe"),
    entry("List", "trick\nLine 9: \u{1b}[2J"),
  ]
  Dictionaries { shelf: Shelf { historical, modern } }
}

with Peers = dictionaries()

fn with_tool(scene: fn()) {
  variables: [Str] = [
    "HISTORICAL_URL={peer_address("historical")}",
    "MODERN_URL={peer_address("modern")}",
  ]
  rules_text = "spelling th t 1\nending e - 2\n"
  scenarios.run(main, autostart: false, settings: variables, files: [("rules", rules_text)], scene)
}

fn run_on(text: Str, options: Str = "") -> CommandResult {
  run_command("- --period 1794 --rules rules {options}", input: text)
}

test "the glossary goes line by line, and shows how each meaning was reached" {
  expected = """
    Glossary for a letter of 1794

    Line 1: Baſe Lotte,
      Baſe
        1. aunt [800-1850] — Base (historical), exact entry
        2. alkali [from 1830, outside the period] — Base (modern), exact entry
      Lotte: not found

    Line 3:  Thüre,  Baſe! Lotte, Thüre?
      Thüre
        1. door [undated] — Tür (modern), guessed "tür" by th → t, ending -e dropped (cost 3)
      Baſe: as in line 1
      Lotte: not found

    Not found:
      Lotte (line 1)

    Requests used: 14 of 200

    """
  with_tool(() => {
    expect run_on("Baſe Lotte,\n\n Thüre,  Baſe! Lotte, Thüre?")
      == CommandResult { stdout: expected }
  })
}

test "skipped words are kept apart from those that weren't found" {
  expected = """
    Glossary for a letter of 1794

    Line 1: Thüre Fritz
      Thüre: skipped, the allowance ran out before "türe" (historical)
      Fritz: not found

    Not found:
      Fritz (line 1)

    Skipped because the allowance ran out:
      Thüre (line 1)

    Requests used: 5 of 5

    """
  with_tool(() => {
    expect run_on("Thüre Fritz", "--allowance 5")
      == CommandResult { exit_code: 1, stdout: expected }
  })
}

test "references are shown, even if they lead nowhere" {
  with_tool(() => {
    output = run_on("Pforthe Oheim").stdout
    expect output.contains(`Tür (modern), guessed "pforte" by th → t (cost 1), see Tür`)
    expect output.contains("Oheim: not found\n    referred to Ohm, without reaching a meaning\n")
  })
}

test "a piece's references are shown too, if they lead nowhere" {
  with_tool(() => {
    output = run_on("Thürgifte").stdout
    expect output.contains("compound of Thür + gifte\n")
    expect output.contains("(cost 2)\n      referred to Gabe, without reaching a meaning\n")
  })
}

test "a broken word is looked up whole, and both lines stay as they were" {
  with_tool(() => {
    output = run_on("Ba=\nſe!").stdout
    expect output.contains("Line 1: Ba=\n  Ba=ſe\n    1. aunt")
      and output.contains("Line 2: ſe!\n\n")
  })
}

test "files whose lines end with a carriage return are read line by line" {
  with_tool(() => {
    write_file("rules", "# Mine\rspelling th t 1\r")
    output = run_on("Gift\rThür\r").stdout
    expect output.contains("Line 2: Thür\n  Thür\n    1. door")
  })
}

test "--max-cost rules out unlikely forms" {
  with_tool(() => {
    expect run_on("Thüre", "--max-cost 2").stdout.contains("Thüre: not found")
    expect run_on("Thüre", "--max-cost 3").stdout.contains("1. door")
  })
}

test "--min-piece and --split-cost reach the search" {
  with_tool(() => {
    expect run_on("Giftbase", "--min-piece 4").stdout.contains("compound of Gift + base")
    expect run_on("Giftbase", "--min-piece 5").stdout.contains("Giftbase: not found")

    // Dropping the -e costs 2, and the whole word wins a tie.
    expect run_on("Giftbase", "--allowance 2 --split-cost 1").stdout.contains(`before "gift"`)
    expect run_on("Giftbase", "--allowance 2 --split-cost 2").stdout.contains(`before "giftbas"`)
  })
}

test "a dictionary's text can't forge a line" {
  with_tool(() => {
    expect run_on("List").stdout.contains("1. trick\u{fffd}Line 9: \u{fffd}[2J")
  })
}

fn refusal(message: Str) -> CommandResult {
  CommandResult { exit_code: 2, stderr: "glossary: {message}\n" }
}

test "bad input is refused" {
  with_tool(() => {
    expect run_command("x --period 1794 --rules rules") == refusal("\"x\": no such file or folder")
    expect run_command("- --period 1794 --rules rules", input: [0xfc])
      == refusal("the letter isn't in UTF-8")
    expect run_command("MODERN_URL= - --period 1794 --rules rules")
      == refusal("MODERN_URL isn't set")
    expect run_command("- --period soon --rules rules").stderr.contains("1794 or 1790-1810")
    expect run_on("Gift", "--allowance -1").exit_code == 2

    write_file("rules", "\nprefix ge - 1")
    expect run_on("Gift") == refusal("rules, line 2: the kind has to be spelling, ending or link")
  })
}

test "lost output is reported" {
  with_tool(() => {
    write_file("letter", "Gift")
    process = start_command("letter --period 1794 --rules rules")
    process.close_output()
    expect process.wait_for_exit(1m) == 4
  })
}

// ## Dictionaries that fail

fn busy(seconds: Int) -> FakeResponse {
  FakeResponse { status: 429, headers: [("retry-after", "{seconds}")] }
}

test "a busy dictionary gets the pause that it asks for, and the retry is counted" {
  with_tool(() => {
    Peers.fail_next(busy(20))
    run = run_on("Gift")
    expect run.exit_code == 0 and run.stderr == ""
    expect run.stdout.contains("1. present") and run.stdout.contains("Requests used: 3 of")
    expect Peers.request_times[1] - Peers.request_times[0] >= 20s
  })
}

test "a pause that's asked for after the retry holds for the next question" {
  with_tool(() => {
    for _ in 0..2 { Peers.fail_next(busy(20)) }
    expect run_on("Gift Base").exit_code == 3
    expect Peers.request_times[2] - Peers.request_times[1] >= 20s
  })
}

test "a dictionary that asks for an hour's pause isn't asked again" {
  with_tool(() => {
    Peers.fail_next(busy(3600))
    run = run_on("Gift Base")

    // The other three requests ask the modern dictionary for "gift", "base" and "bas".
    expect run.exit_code == 3 and Peers.request_times.size == 4
  })
}

test "a broken dictionary is given up on, and the other's meanings come with a warning" {
  with_tool(() => {
    set_peer("historical", :status(503))
    run = run_on("Gift Lotte Fritz Thüre")
    expect run.exit_code == 3
    expect run.stderr == "glossary: the historical dictionary failed: it answered with status 503\n"
    expect run.stdout.contains("Gift: unfinished, a dictionary failed\n    1. poison")
    expect run.stdout.contains("Thüre: unfinished, a dictionary failed\n    1. door")

    // Three questions were each tried twice, and the modern dictionary answered eight.
    expect run.stdout.ends_with(
      "Unanswered because a dictionary failed:\n  Lotte (line 1)\n  Fritz (line 1)\n"
        + "\nRequests used: 14 of 200\n"
    )
  })
}

test "with no dictionary left, words are unanswered, however many forms they have" {
  trouble: PeerResponse = each(:down, :stall, :drop, :status(404))
  with_tool(() => {
    for name in ["historical", "modern"] { set_peer(name, trouble) }
    run = run_on("Gift " + "th".repeat(60))
    expect run.exit_code == 3 and run.stderr.lines().size == 2
    expect run.stdout.count(": unanswered, a dictionary failed\n") == 2
  })
}

test "a request whose reused connection closes isn't sent again uncounted" {
  with_tool(() => {
    found_nothing = FakeResponse { body: `{"entries": []}` }
    for response in [found_nothing, found_nothing, FakeResponse { status: 0 }] {
      Peers.fail_next(response)
    }

    expect run_on("Thüre", "--allowance 3").exit_code == 3
    expect Peers.request_times.size == 3
  })
}

test "whatever fails, the allowance holds and no known word is called not found" {
  with_tool(() => {
    set_peer("modern", :flaky(30))
    since = checkpoint()
    run = simulate(() => run_on("Gift Thüre Pforthe", "--allowance 14"))
    expect since.outgoing_calls("GET").size <= 14
    expect not run.stdout.contains("not found")
    if run.exit_code == 0 {
      expect run.stdout.contains("1. present") and run.stdout.count("1. door") == 2
    }
  })
}

// ## Drawn letters

// `forms` are all that a word's search has to look up. None of the words is long enough to split.
table Word | written: Str | typed: Str | forms: Str            | is_known: Bool {
  gift     | "GIFT"       | "GIFT"     | "gift"                | true
  base     | "Ba=ſe"      | "Ba=\n=ſe" | "base"                | true
  thuer    | "Thür"       | "Thür"     | "thür tür"            | true
  fritz    | "Fritz"      | "Fritz"    | "fritz"               | false
  oheim    | "Oheim"      | "Oheim"    | "oheim ohm"           | false
  thale    | "Tha¬le"     | "Tha¬\nle" | "thale tale thal tal" | false
}

type DrawnLines = List<[Word; 2]> where it.size <= 4
type Allowance = Size where it <= 24

fn Word.questions(self) -> List<Text> {
  @forms.words().list().flat_map(form => ["historical {form}", "modern {form}"])
}

// Returns the words under one of the headings at the glossary's end.
fn listed(output: Str, heading: Str) -> Set<Text> {
  rest = output.cut_text("\n{heading}:\n").1 else return Set()
  Set.of(rest.cut_text("\n\n").0.lines().map(row => "{row.trim().cut(' ').0}"))
}

test "the lists at the end agree with what the dictionaries were really asked" (
  drawn: DrawnLines,
  allowance: Allowance,
  unlucky: Word?,
) {
  text = drawn.map(([a, b]) => " {a.typed}, {b.typed}!\n").join("")
  words = Set.of(drawn.flat_map(([a, b]) => [a, b])).keys()
  with_tool(() => {
    if unlucky is some(word) { Peers.refuse(word.questions().last() else "") }
    run = run_on(text, "--allowance {allowance}")
    asked = copy Peers.asked
    expect asked.size <= allowance and Set.of(asked).size == asked.size

    rows = run.stdout.lines().filter(row => row.starts_with("Line "))
    expect rows.map(row => row.cut_text(": ").1 else "") == text.lines()

    var open = Map<Text, Set<Text>>(), exit_code = 0
    for word in words {
      is_cut_short = word.questions().any(question => not asked.has(question))
      had_failure = word == unlucky and asked.has(Peers.refused)
      exit_code = max(exit_code, if had_failure { 3 } else if is_cut_short { 1 } else { 0 })
      has_meaning = run.stdout.contains("\n  {word.written}\n    1. ")
        or run.stdout.contains("\n  {word.written}: unfinished, ")
      expect word.is_known or not has_meaning
      if word.is_known and not is_cut_short and not had_failure {
        expect has_meaning
        continue
      }

      heading = match (has_meaning, is_cut_short, had_failure) {
        (true, _, _) => "Found, but the search is unfinished"
        (_, true, _) => "Skipped because the allowance ran out"
        (_, _, true) => "Unanswered because a dictionary failed"
        else => "Not found"
      }

      open.get_or_insert(heading, Set()).add(word.written)
    }

    expect run.exit_code == exit_code
    expect run.stdout.count(" (line ") == open.values().sum(each => each.size)
    for heading, expected in open { expect listed(run.stdout, heading) == expected }
  })
}

table LineEnd         | text: Str {
  cr_lf               | "\r\n"
  cr                  | "\r"
  vertical_tab        | "\u{b}"
  next_line           | "\u{85}"
  line_separator      | "\u{2028}"
  paragraph_separator | "\u{2029}"
}

test "the glossary is the same however an editor ended the files' lines" (
  drawn: DrawnLines,
  end: LineEnd,
) {
  text = drawn.map(([a, b]) => "{a.typed}\n\n{b.typed}\n").join("")
  rules_text = "# Mine\nspelling th t 1  # Thür\n\nending e - 2\n"
  with_tool(() => {
    write_file("rules", rules_text)
    expected = run_on(text)
    write_file("rules", rules_text.replace("\n", end.text))
    expect expected.exit_code == 0 and run_on(text.replace("\n", end.text)) == expected
  })
}

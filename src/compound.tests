import ./glossary { Gloss }
import ./shelf { Shelf, entry, policy_of, reference }

fn old_spelling() -> Policy {
  policy_of("spelling th t 1\nspelling uͤ ü 1\nending en - 2\nlink s - 1\nlink - e 3")
}

fn nouns() -> Shelf {
  headwords = "Amt Ei Gelb Haus Kirche Schlüssel Stube Tube Turm Tür Wach Weg Wegweiser Weiser"
  Shelf {
    historical: [reference("Gaden", "Stube")],
    modern: headwords.words().map(headword => entry(headword, "a meaning")),
  }
}

fn Gloss.split(self) -> Text? {
  :compound(pieces) = @finding else return none
  pieces.map(piece => "{piece.written}={piece.readings[0].headword}").join(" ")
}

fn split(word: Str) -> Text? { nouns().run(word, old_spelling()).glosses[0].split() }

test split {
  "Hausthür"          => "Haus=Haus thür=Tür"
  "HAUSTHÜREN"        => "HAUS=Haus THÜREN=Tür"
  "Hausthuͤrſchlüſſel" => "Haus=Haus thuͤr=Tür ſchlüſſel=Schlüssel"
  "Haus¬thür"         => "Haus¬=Haus thür=Tür"
  "Hausthü-ren"       => "Haus=Haus thü-ren=Tür"
  "Amtsweg"           => "Amts=Amt weg=Weg"
  "Kirchthurm"        => "Kirch=Kirche thurm=Turm"
  "Thurmgaden"        => "Thurm=Turm gaden=Stube"
  "Wachstube"         => "Wach=Wach stube=Stube"  // "Wachs" and "tube" would take a rule.
  "Wegweiser"         => none                     // A word that's known isn't split.
  "Hausxthür"         => none
  "Hausthürx"         => none
  "Wegamts"           => none  // A link can't end the word.
  "Thürenhaus"        => none  // An ending can't stand inside it.
  "Eigelb"            => none
  "Eishaus"           => none  // A rule can't make a piece shorter than the minimum.
}

test "the translator can allow shorter pieces" {
  policy = Policy { ..old_spelling(), min_piece: 2 }
  expect nouns().run("Eigelb", policy).glosses[0].split() == "Ei=Ei gelb=Gelb"
}

test "a likely split doesn't wait for the whole word's unlikely forms" {
  policy = policy_of("spelling th t 1\nspelling s ß 9\nspelling l ll 9\nspelling ü i 9")
  gloss = nouns().run("Hausthürschlüssel", policy, 100).glosses[0]  // It has over 500 forms.
  expect gloss.status() == :found and gloss.split() == "Haus=Haus thür=Tür schlüssel=Schlüssel"
}

test "a guess at the whole word wins unless a split is cheaper" {
  shelf = Shelf { modern: ["Rat", "Rath", "Haus", "Rathaus"].map(word => entry(word, "a meaning")) }
  expect shelf.run("Rathhaus", policy_of("spelling th t 3")).glosses[0].finding is :meanings(_)
  expect shelf.run("Rathhaus", policy_of("spelling th t 4")).glosses[0].split()
    == "Rath=Rath haus=Haus"
}

test "a split reuses the answers for other words" {
  run = nouns().run("Haus Thür Hausthür", old_spelling())
  expect run.glosses[2].split() == "Haus=Haus thür=Tür"
  expect Set.of(run.asked).size == run.asked.size
}

test "half a split is never shown, and makes the word skipped" {
  needed = nouns().run("Hausthür", old_spelling()).asked.size
  for allowance in 0..needed {
    gloss = nouns().run("Hausthür", old_spelling(), allowance).glosses[0]
    expect gloss.status() == if allowance == needed - 1 { :unfinished } else { :skipped }
  }
}

test "a whole word's meaning is shown if the allowance ends while a likelier split is tried" {
  shelf = Shelf { modern: [entry("Torheit", "folly")] }
  gloss = shelf.run("Thorheit Torheit", policy_of("spelling th t 4"), each(4..8)).glosses[0]
  expect gloss.status() == :unfinished
  expect gloss.finding is :meanings([reading]) and reading.sense.meaning == "folly"
}

test "a split is shown if the allowance ends while a likelier whole form is tried" {
  gloss = nouns().run("Haus Thür Hausthür", policy_of("spelling th t 4"), each(12, 13)).glosses[2]
  expect gloss.status() == :unfinished and gloss.split() == "Haus=Haus thür=Tür"
}

test "a word isn't called not found if a question about a piece failed" {
  run = nouns().run("Hausthür", old_spelling(), refused: ["modern haus"])
  expect run.glosses[0].status() == :unanswered
}

// ## Pieces whose meanings are from another time

fn with_obsolete_piece() -> Shelf {
  Shelf {
    historical: [entry("Rath", "provisions", to: 1500)],
    modern: [entry("Rat", "council"), entry("Haus", "house"), entry("Rathschluss", "decree")],
  }
}

test "a piece's unlikely guesses wait until the rest of its split is found" {
  run = with_obsolete_piece().run("Rathhaus", policy_of("spelling th t 9"))
  expect run.asked == [
    "historical rathhaus",
    "modern rathhaus",
    "historical rath",
    "modern rath",
    "historical haus",
    "modern haus",
    "modern rat",
    "historical rat",
  ]
  expect run.glosses[0].finding is :compound([rath, _])
    and rath.readings.map(reading => reading.sense.meaning) == ["provisions", "council"]
}

test "a piece's unlikely guesses don't hold up a likelier guess at the whole word" {
  policy = policy_of("spelling ß ss 4\nspelling a aa 9")
  run = with_obsolete_piece().run("Rathschluß", policy)
  expect run.glosses[0].finding is :meanings([reading]) and reading.sense.meaning == "decree"
  expect not run.asked.has("modern raath")
}

test "a compound is unfinished until the guesses at its pieces have been answered" {
  policy = policy_of("spelling th t 9")
  cut_short = with_obsolete_piece().run("Rathhaus", policy, each(6, 7))
  refused = with_obsolete_piece().run("Rathhaus", policy, refused: ["historical rat"])
  for gloss in cut_short.glosses + refused.glosses {
    expect gloss.status() == :unfinished and gloss.split() == "Rath=Rath haus=Haus"
  }
}

test "the guesses at several pieces go likeliest first, and in turn with other words' guesses" {
  shelf = Shelf { historical: ["Rath", "Haus"].map(word => entry(word, "obsolete", to: 1500)) }
  policy = policy_of("spelling th t 5\nspelling s ß 7\nspelling y i 9")
  guesses = shelf.run("Rathhaus bey", policy).asked.filter(each => each.starts_with("modern"))
  expect guesses.last_items(3) == ["modern rat", "modern bei", "modern hauß"]
}

import ./dictionary { Entry }
import ./shelf { Shelf, entry, policy_of, reference }

fn old_spelling() -> Policy { policy_of("spelling th t 1\nspelling ey ei 2\nending e - 4") }

fn Gloss.meanings(self) -> List<Text> {
  :meanings(readings) = @finding else return []
  readings.map(reading => reading.sense.meaning)
}

test "every word is tried as it's written, and then the likeliest guess of any word" {
  shelf = Shelf { modern: [entry("bei", "at"), entry("Tür", "door")] }
  run = shelf.run("bey Thüre", old_spelling())
  expect run.asked == [
    "historical bey", "historical thüre", "modern bey", "modern thüre",
    "modern türe", "historical türe", "modern bei", "historical bei",
    "modern thür", "historical thür", "modern tür", "historical tür",
  ]
  expect run.glosses.map(gloss => gloss.meanings()) == [["at"], ["door"]]
}

test "an exact entry ends the search, and its capitals cost nothing more" {
  shelf = Shelf {
    historical: [entry("Thor", "fool", 1500, 1900)],
    modern: [entry("Thor", "the god"), entry("Tor", "gate")],
  }

  run = shelf.run("Thor THOR", old_spelling())
  expect run.asked == ["historical thor", "modern thor"]
  expect run.glosses.map(gloss => gloss.written) == ["Thor", "THOR"]
  expect run.glosses.all(gloss => gloss.meanings() == ["fool", "the god"])
}

test "an exact entry from another time doesn't end the search, but still ranks first" {
  shelf = Shelf { modern: [entry("Thor", "a missile", 1957), entry("Tor", "gate", 800)] }
  expect shelf.run("Thor", old_spelling()).glosses[0].meanings() == ["a missile", "gate"]
}

test "equally likely forms are all tried, and less likely ones aren't" {
  shelf = Shelf {
    modern: [entry("Kur", "cure"), entry("zur", "to the", 800), entry("Schur", "shearing")],
  }

  policy = policy_of("spelling c k 1\nspelling c z 1\nspelling c sch 2")
  expect shelf.run("Cur", policy).glosses[0].meanings() == ["to the", "cure"]
}

test "a respelled letter is joined with its accent before it's looked up" {
  run = Shelf { modern: [entry("über", "over")] }.run("v\u{308}ber", policy_of("spelling v u 1"))
  expect run.glosses[0].meanings() == ["over"]
}

test "a word is skipped until its very last question has been answered" {
  allowance = each(0..=5)
  run = Shelf {}.run("Thal", old_spelling(), allowance)
  expect run.asked.size == min(allowance, 4)
  expect run.glosses[0].status() == if allowance < 4 { :skipped } else { :not_found }
}

test "a meaning is kept when the allowance runs out before the second dictionary" {
  run = Shelf { historical: [entry("Thor", "fool")] }.run("Thor THOR", old_spelling(), 1)
  expect run.glosses.all(gloss => gloss.status() == :unfinished and gloss.meanings() == ["fool"])
}

test "a word isn't called not found if any of its questions failed" {
  refused = each("historical thal", "modern thal", "modern tal", "historical tal")
  expect Shelf {}.run("Thal", old_spelling(), refused: [refused]).glosses[0].status() == :unanswered
}

// ## Cross-references

test "references are followed from one dictionary into the other" {
  shelf = Shelf {
    historical: [reference("itzo", "Jetzo"), reference("jetzo", "jetzt")],
    modern: [entry("jetzt", "now")],
  }

  expect shelf.run("itzo", old_spelling()).glosses[0].finding is :meanings([reading])
    and reading.references == ["Jetzo", "jetzt"]
    and not reading.is_guess()
}

test "a chain ends at its first meaning" {
  shelf = Shelf {
    historical: [
      Entry { ..entry("Base", "aunt"), see: ["Muhme"] },
      Entry { ..entry("Muhme", "mother's sister"), see: ["Oheim"] },
      entry("Oheim", "uncle"),
    ],
  }

  expect shelf.run("Base", old_spelling()).glosses[0].meanings() == ["aunt", "mother's sister"]
}

test "a circle of references ends, and is pointed out" {
  shelf = Shelf { modern: [reference("ob", "obs"), reference("obs", "Ob"), reference("obs", " ")] }
  run = shelf.run("ob", old_spelling())
  expect run.asked.size == 4
  expect run.glosses[0].status() == :not_found and run.glosses[0].loose_ends == ["obs"]
}

test "a reference that the allowance didn't reach makes the word skipped" {
  run = Shelf { modern: [reference("itzo", "jetzt")] }.run("itzo", old_spelling(), 2)
  expect run.glosses[0].status() == :skipped and run.glosses[0].loose_ends == ["jetzt"]
}

test "a long chain doesn't starve another word's guess" {
  chain = List.filled_by(100, size => reference("a".repeat(size + 1), "a".repeat(size + 2)))
  run = Shelf { historical: chain, modern: [entry("bei", "at")] }.run("a bey", old_spelling(), 12)
  expect run.glosses.map(gloss => gloss.status()) == [:skipped, :found]
}

test "a meaning that's reached twice is given once, by the better way" {
  shelf = Shelf { historical: [reference("Thor", "Tor")], modern: [entry("Tor", "goal", 1890)] }
  expect shelf.run("Thor", old_spelling()).glosses[0].finding is :meanings([reading])
    and not reading.is_guess()
}

import ./shelf { Shelf, entry, policy_of }

fn old_spelling() -> Policy { policy_of("spelling th t 1\nspelling ey ei 2\nending e - 4") }

fn Gloss.meanings(self) -> List<Text> {
  :meanings(readings) = @finding else return []
  readings.map(reading => reading.sense.meaning)
}

test "every word is tried as it's written, and then the likeliest guess of any word" {
  shelf = Shelf { modern: [entry("bei", "at"), entry("Tür", "door")] }
  run = shelf.run("bey Thüre", old_spelling())
  expect run.asked == [
    "historical bey", "historical thüre", "modern bey", "modern thüre",
    "modern türe", "historical türe", "modern bei", "historical bei",
    "modern thür", "historical thür", "modern tür", "historical tür",
  ]
  expect run.glosses.map(gloss => gloss.meanings()) == [["at"], ["door"]]
}

test "an exact entry ends the search, and its capitals cost nothing more" {
  shelf = Shelf {
    historical: [entry("Thor", "fool", 1500, 1900)],
    modern: [entry("Thor", "the god"), entry("Tor", "gate")],
  }

  run = shelf.run("Thor THOR", old_spelling())
  expect run.asked == ["historical thor", "modern thor"]
  expect run.glosses.map(gloss => gloss.written) == ["Thor", "THOR"]
  expect run.glosses.all(gloss => gloss.meanings() == ["fool", "the god"])
}

test "an exact entry from another time doesn't end the search, but still ranks first" {
  shelf = Shelf { modern: [entry("Thor", "a missile", 1957), entry("Tor", "gate", 800)] }
  expect shelf.run("Thor", old_spelling()).glosses[0].meanings() == ["a missile", "gate"]
}

test "equally likely forms are all tried, and less likely ones aren't" {
  shelf = Shelf {
    modern: [entry("Kur", "cure"), entry("zur", "to the", 800), entry("Schur", "shearing")],
  }

  policy = policy_of("spelling c k 1\nspelling c z 1\nspelling c sch 2")
  expect shelf.run("Cur", policy).glosses[0].meanings() == ["to the", "cure"]
}

test "a word is skipped until its very last question has been answered" {
  allowance = each(0..=5)
  run = Shelf {}.run("Thal", old_spelling(), allowance)
  expect run.asked.size == min(allowance, 4)
  expect run.glosses[0].status() == if allowance < 4 { :skipped } else { :not_found }
}

test "a meaning is kept when the allowance runs out before the second dictionary" {
  run = Shelf { historical: [entry("Thor", "fool")] }.run("Thor THOR", old_spelling(), 1)
  expect run.glosses.all(gloss => gloss.status() == :unfinished and gloss.meanings() == ["fool"])
}

test "a word isn't called not found if any of its questions failed" {
  refused = each("historical thal", "modern thal", "modern tal", "historical tal")
  expect Shelf {}.run("Thal", old_spelling(), refused: [refused]).glosses[0].status() == :unanswered
}

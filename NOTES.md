# Notes

## Open questions
- **Which two dictionaries?** SPEC.md names none, and gives no API. Both are taken to speak one small
  JSON API, with no sign-in. A real service would need an adapter, or a change in src/desk.stet.
- **Whose allowance?** It's taken to be one number for a run, shared by both dictionaries. Nothing
  is kept between runs, so a second run pays again for what the first one learned.
- **What's a weight?** It's taken to be a cost, as in a weighted edit distance: the lower, the
  likelier, and the costs of several rules add up.
- **Should dates decide between splits?** Only cost does. "Staubecken" is shown as Staub + ecken,
  marked as outside the period, even if Stau + becken costs the same and fits. Such a split also
  ends the guessing at the whole word. Looking further would take more requests.
- **Should a cross-reference hold up its word?** A word's other guesses and splits wait until the
  reference has had its turn, so other words' less likely guesses can overtake them, against rule 6,
  and leave it skipped. References could be free, but a long chain would then hold up every word.
- **What if the allowance can't cover each word twice?** The historical dictionary gets every word
  first. With 220 distinct words and the default of 200, the modern one is never asked, and no word
  is finished. It could finish the first 100 words, or begin with the modern dictionary.
- **Should a skipped word be glossed out of turn?** A search stops at the first question that it
  can't afford. So "Hausthür" can be skipped at the guess "haustür", although "Haus" and "Thür" were
  found elsewhere in the letter. It could go on through the answers that it has.
- **Which marks does the transcription use?** "H[err]n" is read as three words. A broken word isn't
  joined across a blank line or a repeated „, and "Fre-/und" stays apart while "Haus-/vnd" is joined.
- **Should one bad entry spoil a reply?** It does, even if it's a near miss with a year out of range,
  and so does `"entries": null`. The word is then unanswered. Such entries could be passed over.

## Rules that must always hold
1. My letter's lines and words are shown exactly as I spelled them.
2. The pieces of a compound, put together, are the whole word: no letter is lost, added or moved.
3. An exact entry always ranks above a guessed form, whatever their dates.
4. A word is only called "not found" if everything was tried. One that the allowance didn't reach,
   or that a dictionary failed to answer for, is listed apart.
5. No more requests are sent than I allowed, and an answer is never paid for twice.
6. Requests go to the likeliest forms first, and no guess is sent until every word has been looked
   up as it's written.
7. Among exact entries, and among guesses, meanings dated to my letter's period come first.

## Other rules
- In the letter and the rules, a line ends with LF, CR LF, CR, a vertical tab, NEL, or Unicode's
  line or paragraph separator.
- A word is a run of letters, with any apostrophe or soft hyphen inside it. Anything else ends it,
  including an editor's brackets and a hyphen within a line.
- A word that's broken at a line's end by -, =, ¬ or ⸗ is glossed whole under its first line, with
  its mark. The next line has to begin with the rest of it, which may repeat the mark, and can't be
  the word "und", "oder" or "u" (as in "u.").
- Capitals, the long s and the way that an accent was typed don't stop an entry from being exact.
  Any other difference, such as ß for ss or uͤ for ü, takes a rule.
- A rule for a plain letter leaves ü or é alone. It does apply under an accent that Unicode can't
  join to that letter, and keeps the accent, so v → u turns v̈ into ü.
- An entry whose headword isn't the form that was asked about is ignored.
- Guessing stops at the first form with a meaning that's undated or of the period, once the other
  forms of the same cost have been tried.
- A meaning is of the period if they share a year. Undated meanings rank next, and then the rest,
  nearest first. Ties go to the lower cost, and then to the fewer cross-references.
- A meaning that an exact entry refers to ranks as exact.
- A form's own cross-references are always followed, and further ones only from entries that have
  no meaning. Each step waits its turn as if it cost 1 more. If none reaches a meaning, the glossary
  names them under the word, or under a piece of the split that's shown, and the search goes on.
- A word is shown as a compound only if that's cheaper than every whole form that's been found.
  Only one split is shown: the first found of the cheapest. `--max-cost` applies to each piece by
  itself.
- `--min-piece` holds for a piece's guessed forms too, so at 3 "Baumöhl" doesn't reach "Öl".
- A search that's cut short shows the best that it has found, whole or split, as unfinished.
- If a piece's meanings are all from another time, guessing at it goes on once the rest of its split
  has been found. A guess then waits its turn at what the split would cost with it.
- Blank lines are left out but counted. A spelling that was glossed before points back to that line.
- A request has 10 s. If it gets no reply, or a 408, 429 or 5xx, it's sent once more, after 1 s or
  the Retry-After. If that fails in the same way, the dictionary's next question waits likewise.
  Every attempt comes out of the allowance, even one that couldn't connect.
- A dictionary is given up on after three failed questions in a row, or if it asks for a pause of
  over a minute. The run goes on with the other.
- A word that met both a failure and the allowance's end is listed as skipped, and its gloss gives
  both reasons.

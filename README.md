# Glossary for Old Letters

Prints a line-by-line glossary of an old German letter. It looks each word up in a historical and a
modern dictionary, tries your spelling and ending rules, follows cross-references and splits
compounds, and spends each request on the word whose next question is likeliest.

## Try it

The demo serves two tiny dictionaries for as long as the command runs. It needs Python 3.

    stet build
    python3 demo/with_dictionaries.py demo/dictionaries.json \
      tmp/main demo/letter.txt --period 1794 --rules demo/rules.txt

It prints [demo/glossary.txt](demo/glossary.txt), which has glosses such as these:

      Hausthür
        compound of Haus + thür
        Haus
          1. house [undated] — Haus (modern), exact entry
        thür
          1. door [undated] — Tür (modern), guessed "tür" by th → t (cost 1)
      blöde
        1. shy, timid [1500-1900] — blöde (historical), exact entry
        2. stupid [undated] — blöde (modern), exact entry
        3. frail [until 1600, outside the period] — blöde (historical), exact entry

For your own dictionaries, set `HISTORICAL_URL` and `MODERN_URL`, and run `tmp/main` by itself.

| Argument | Meaning |
|-|-|
| `LETTER` | The transcription, in UTF-8, or `-` for standard input |
| `--period YEARS` | When it was written: `1794` or `1790-1810` |
| `--rules FILE` | Your rules |
| `--allowance N` | The most requests to send, to both dictionaries together (200) |
| `--max-cost N` | Try no form whose rules cost more than this in all (no limit) |
| `--split-cost N` | The cost of each cut in a compound, on your rules' scale (3) |
| `--min-piece N` | The fewest letters in a piece of a compound (3) |

Each form takes two requests, one for each dictionary, so guessing only starts once two have gone to
each distinct word. With many rules, set `--max-cost`, or a name can use up whatever is left.

The glossary ends with separate lists of the words that need your attention:

- **Unfinished:** it has a meaning, but the search was cut short and may have missed a better one.
- **Not found:** everything that your rules and options allow was tried, in both dictionaries.
- **Skipped:** the allowance ran out first.
- **Unanswered:** a dictionary failed.

The exit code is 0 if every search finished, 1 if the allowance ran out, 2 for bad input, 3 if a
dictionary failed, and 4 if the glossary couldn't be written.

## Rules

    # KIND    OLD  NEW  COST
    spelling  th   t    1
    ending    en   -    2
    link      s    -    1

A cost is from 1 to 1000000. The lower, the likelier, and costs add up. `-` stands for no letters.
Spelling rules apply anywhere, and several can combine, but no letter is respelled twice. Then one
ending rule may apply. In a piece that another piece follows, one link rule may apply instead, so
"Amtsweg" is "Amts" (Amt) and "weg".

## The dictionaries

Each has to answer `GET URL/entries?word=base` with status 200 and JSON like this. The word is in
lower case and NFC, and has to be matched whatever the headword's case. `senses`, `see`, `from` and
`to` are optional. An unknown word gets `{"entries": []}`, since a 404 counts as a failure.

    {"entries": [{"headword": "Base", "senses": [{"meaning": "aunt", "from": 800, "to": 1850}], "see": ["Muhme"]}]}

## What's proved, and what's only tested

Proved, of the glosses that are handed to the printer:

- Each word's gloss carries the spelling it was given.
- A compound's pieces, put together, are exactly that spelling.
- A word's meanings, and each piece's, have every exact entry above every guess. Within each of the
  two, the period's meanings come first, and those dated to another time come last.
- A meaning is called exact just when it was reached from the word or the piece as it's written, and
  any other is called a guess.
- Unless a dictionary failed for that word, a guess or a compound only comes first if neither
  dictionary has a meaning for the word as it's written, or for anything that it refers to.
- A word is only called not found if both dictionaries answered, with no meaning, for the word as
  it's written, for each form that was proposed for it, and for all that those refer to. And however
  it's split, the same goes for one of the pieces, leaving out forms shorter than `--min-piece`.
- A word is only called skipped if the allowance is spent and the question that it names has no
  answer. None is called unanswered unless a dictionary has failed or both were given up on.
- A word whose search has reached a meaning or a whole split is never left without a gloss.

Proved, of the requests:

- A run makes no more HTTP calls than the allowance, counting retries.
- An answer is never forgotten or replaced, and a question that has one is never sent again.

Those proofs stop at these jobs, which are only tested:

- **Dividing the letter into lines and words,** joining words that are broken across lines, finding
  where a letter begins, and evening out capitals, the long s and accents. Drawn letters check that
  no line is altered and no letter is lost.
- **Proposing forms.** That the rules yield every form, at its least cost, is compared with a slow
  model.
- **Reading options, rules and replies.** That a bad reply counts as a failure, and that an entry
  with another headword is ignored, are tested on examples.
- **Sending questions.** Tests check that each goes to the right dictionary, that pauses are kept,
  and that the HTTP client doesn't resend a call by itself.
- **Printing.** Drawn glossaries are read back for every line, word, meaning and list. Whole runs
  check the lists and the exit code against what the dictionaries were really asked.

These are only tested too, mostly against a slow model of whole searches:

- That every word is looked up as it's written before any guess, and that the likeliest go first.
  A word's guesses wait for its cross-references, though (see the open questions in NOTES.md).
- That the meanings shown are the dictionaries' own, with none left out, and with the right route.
- When guessing stops, and the order of meanings within the groups above.
- That the cheapest reading or split is found, and that every search comes to an end.

Indexes and sums are checked at run time, and the proofs say nothing of a run that panics. The limits
in package.stet are checked at run time too. Under them, the program can't write to any file, or
reach any host but the two dictionaries.

The main claims are on `gloss_all` in src/glossary.stet. src/absence.stet defines what "not found"
takes, and src/proofs/ has the lemmas.

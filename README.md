# Glossary for Old Letters

Prints a line-by-line glossary of an old German letter. It looks each word up in a historical and a
modern dictionary, tries your spelling and ending rules, follows cross-references and splits
compounds, and always spends its next request on the likeliest question.

## Try it

The demo serves two tiny dictionaries for as long as the command runs. It needs Python 3.

    stet build
    python3 demo/with_dictionaries.py demo/dictionaries.json \
      tmp/main demo/letter.txt --period 1794 --rules demo/rules.txt

It prints [demo/glossary.txt](demo/glossary.txt), which has glosses such as these:

      Hausthür
        compound of Haus + thür
        Haus
          1. house [undated] — Haus (modern), exact entry
        thür
          1. door [undated] — Tür (modern), guessed "tür" by th → t (cost 1)
      blöde
        1. shy, timid [1500-1900] — blöde (historical), exact entry
        2. stupid [undated] — blöde (modern), exact entry
        3. frail [until 1600, outside the period] — blöde (historical), exact entry

For your own dictionaries, set `HISTORICAL_URL` and `MODERN_URL`, and run `tmp/main` by itself.

| Argument | Meaning |
|-|-|
| `LETTER` | The transcription, in UTF-8, or `-` for standard input |
| `--period YEARS` | When it was written: `1794` or `1790-1810` |
| `--rules FILE` | Your rules |
| `--allowance N` | The most requests to send, to both dictionaries together (200) |
| `--max-cost N` | Try no form whose rules cost more than this in all (no limit) |
| `--split-cost N` | The cost of each cut in a compound, on your rules' scale (3) |
| `--min-piece N` | The fewest letters in a piece of a compound (3) |

Each form takes two requests, one for each dictionary, so guessing only starts once two have gone to
each distinct word. With many rules, set `--max-cost`, or a name can use up whatever is left.

The glossary ends with separate lists of the words that need your attention:

- **Unfinished:** it has a meaning, but the search was cut short and may have missed a better one.
- **Not found:** everything that your rules and options allow was tried, in both dictionaries.
- **Skipped:** the allowance ran out first.
- **Unanswered:** a dictionary failed.

The exit code is 0 if every search finished, 1 if the allowance ran out, 2 for bad input, 3 if a
dictionary failed, and 4 if the glossary couldn't be written.

## Rules

    # KIND    OLD  NEW  COST
    spelling  th   t    1
    ending    en   -    2
    link      s    -    1

A cost is from 1 to 1000000. The lower, the likelier, and costs add up. `-` stands for no letters.
Spelling rules apply anywhere, and several can combine, but no letter is respelled twice. Then one
ending rule may apply. In a piece that another piece follows, one link rule may apply instead, so
"Amtsweg" is "Amts" (Amt) and "weg".

## The dictionaries

Each has to answer `GET URL/entries?word=base` with status 200 and JSON like this. The word is in
lower case and NFC, and has to be matched whatever the headword's case. `senses`, `see`, `from` and
`to` are optional. An unknown word gets `{"entries": []}`, since a 404 counts as a failure.

    {"entries": [{"headword": "Base", "senses": [{"meaning": "aunt", "from": 800, "to": 1850}], "see": ["Muhme"]}]}

## What's proved, and what's only tested

Proved:

- A run makes no more HTTP calls than the allowance, counting retries, and a question whose answer
  is already held is never sent again.
- The letter's lines are read unaltered, and each word's gloss carries the spelling it was given.
- A compound's pieces, put together, are exactly that spelling.
- Ranking puts every exact entry above every guess, and loses no meaning. Within each of the two,
  the period's meanings come first, and those dated to another time come last.
- A word with a question still open isn't counted as not found, and none is counted as skipped
  while any of the allowance is left.

Only tested:

- Dividing lines into words, reading rules and replies, and printing the glosses and their ranking.
- That every form, reference and split is tried before a word is called not found, that the
  likeliest go first, and that the cheapest reading is found. These are compared with slow models.
- That a failing dictionary never makes a word "not found", and that the HTTP client doesn't resend
  a call by itself.

Indexes and sums are checked at run time. So are the limits in package.stet, under which the program
can't write to any file, or reach any host but the two dictionaries.

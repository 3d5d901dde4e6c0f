#!/bin/sh
# Runs the built program on a book's worth of words, and on single words that are absurdly long.
set -eu
demo=$(dirname "$0")/../demo

python3 - <<'PYTHON'
import random

random.seed(1794)
syllables = "Haus thür bey Son nen ſchein cu ste the ge lich keit".split()
def word():
    return "".join(random.choices(syllables, k=random.randint(1, 5)))

letters = {
    "book": "\n".join(" ".join(word() for _ in range(10)) for _ in range(10_000)),
    "many-forms": "th" * 1_000,
    "many-splits": "Haus" * 500,
}
for name, text in letters.items():
    with open(name, "w", encoding="utf-8") as file:
        file.write(text)
PYTHON

for letter in book many-forms many-splits; do
  code=0
  python3 "$demo/with_dictionaries.py" "$demo/dictionaries.json" "$PROGRAM" "$letter" \
    --period 1794 --rules "$demo/rules.txt" --allowance 3000 > "$letter.out" 2> err || code=$?
  [ "$code" = 1 ] || { echo "$letter: exit code $code: $(cat err)"; exit 1; }
  grep -qF 'got 3000 requests' err
  grep -qF 'Skipped because the allowance ran out:' "$letter.out"
done

# Every line comes out just as it went in.
echo >> book
sed -n 's/^Line [0-9]*: //p' book.out | cmp - book

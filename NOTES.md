# Notes

## Open questions
- **Which two dictionaries?** SPEC.md names none, and gives no API. Both are taken to speak one small
  JSON API, with no sign-in. A real service would need an adapter, or a change in src/desk.stet.
- **Whose allowance?** It's taken to be one number for a run, shared by both dictionaries. Nothing
  is kept between runs, so a second run pays again for what the first one learned.
- **What's a weight?** It's taken to be a cost, as in a weighted edit distance: the lower, the
  likelier, and the costs of several rules add up.

## Rules that must always hold
1. My letter's lines and words are shown exactly as I spelled them.
2. The pieces of a compound, put together, are the whole word: no letter is lost, added or moved.
3. An exact entry always ranks above a guessed form, whatever their dates.
4. A word is only called "not found" if everything was tried. One that the allowance didn't reach,
   or that a dictionary failed to answer for, is listed apart.
5. No more requests are sent than I allowed, and an answer is never paid for twice.
6. Requests go to the likeliest forms first, and no guess is sent until every word has been looked
   up as it's written.
7. Among meanings that were reached in the same way, those dated to my letter's period come first.

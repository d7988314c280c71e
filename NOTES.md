# Notes

## Open questions about the spec
None.

## Rules that must always hold
1. Every reading I'm shown spells my word, letter for letter.
2. A reading follows one variety's rules from its root to its last suffix, and has no piece that the
   seniors didn't enter, except a name that I gave, as its root and marked as a name.
3. No reading is kept from me, so those that differ in an important meaning are shown together.
4. If two readings differ in a meaning that the seniors marked as important, I'm told so.
5. A word that can't be completed is reported as unknown, and never guessed at.
6. Confirmed readings come first, and never push another out.
7. Only seniors change the rules or confirm a reading.
8. No request may hide a variety's readings. A word is read in every variety.
9. A word with too many readings is refused whole, counting all varieties together. None of its
   readings is shown, even a confirmed one.
10. A reading is shown as confirmed only if a senior confirmed those very pieces, with the classes,
    explanations and meanings that I'm shown.
11. The list of confirmations never disagrees with what a colleague is told about the word.
12. A passage's parts give back my text exactly.
13. Each word of a passage that isn't refused has every reading that it has alone, and no others but
    those that my names allow.
14. Nothing of a passage or its names is saved or logged, or changes another request's answer.
15. Unless I ask for `fold`, nothing is folded and no reading has `also_in`.
16. Each reading of the long answer is in the folded one exactly once, either shown or in an `also_in`.
17. Two readings of one variety are never folded together.
18. `to_check` has just the words that aren't known, have differences, end in a colon, or have no capital
    and only readings with a name.
19. A correction that sends its version never overwrites one that was saved since, even when two arrive
    together.
20. A folded answer tells me of each reading, shown or in an `also_in`, whether it's confirmed, just as
    the long answer does.

## Other rules
- Capitals, composed or separate accents, and the apostrophes ' ’ ʼ count as the same letters. The
  answer's `word` is in that standard form, and it's what the pieces spell. No other spelling is
  guessed at: *qocha* isn't *qucha* unless a senior enters that change.
- A word or a form has 1 to 100 letters, of those that README.md lists. So every suffix has a letter,
  and a meaning that has none goes on another piece. An accent that Unicode can't compose with its
  letter, as in *q̈*, counts as one more toward the 100.
- The accents are U+0300 to U+036F, apart from U+034F, which can't be seen. One that's at the start,
  or on an apostrophe or a colon, gets 400.
- A 400 names a character as it was typed, so a Cyrillic capital *А* is `U+0410`.
- If several of a piece's spelling changes apply at one place, each of their spellings is right. A
  narrower change doesn't override a wider one.
- A piece that isn't written as its form is names the first of its spelling changes that applies there
  and gives those letters. One that's written as its form names none.
- Readings agree on a distinction only if their pieces give the same values in the same order. Saying
  nothing differs from saying something.
- Readings that aren't confirmed are grouped by variety. Their order says nothing of how likely they are.
- A word may have several confirmed readings, and any senior may withdraw one. Confirming a reading
  that the rules don't give gets 409.
- A confirmation holds for that word and those pieces, with the letters, form, class, explanation and
  meanings that each had. While any of those differs, even by a comma, the reading has another `id`.
  Then, or while the rules don't give the reading, the confirmation has no effect, but stays in the
  list. It takes effect again if that's undone, though a piece that's removed and entered anew is
  another piece. Any other edit keeps the id, such as rewording a spelling change's explanation.
- A listed confirmation's `is_in_effect` is true exactly when asking about its word without `fold`
  would show that reading as confirmed. So it's false for a word that has too many readings, and the
  list still answers.
- `PUT` replaces a piece whole. A second piece with the same kind, form, class and explanation in a
  variety gets 409.
- A piece's version rises even if its `PUT` alters nothing, or is saved by a copy of an earlier release.
  A `PUT` that's repeated with its `idempotency-key` gets its first reply, and counts once.
- A `version` that isn't current gets 409, even if it's 0 or negative, and before the piece's class,
  letters and meanings are checked. If there's no such piece it's 404. `2.0` counts as 2, and a number
  that has an exponent or doesn't fit in 64 bits gets 400.
- Only pieces have versions. For a variety, a class or a distinction, the last `PUT` wins, and a piece's
  `DELETE` removes whichever version there is.
- A variety, class or distinction can't be removed while a rule names it (409).
- Names and meanings' values have up to 60 of a-z, 0-9 and -, and a path with any other gets 404.
  Descriptions and explanations have up to 300 characters. A piece has up to 10 meanings, one for each
  distinction, and 20 spelling changes, each with up to 100 items in `after`. A body has up to 64 KiB,
  or for a passage 256 KiB, so that the longest text and names fit however JSON escapes them.
- The admin is also a senior, and has no token but `ADMIN_TOKEN`. A new token ends an account's last one.
  A write that began just before its token ended may still be saved, a few seconds later.
- An account's name has 1 to 100 characters of any kind. Its confirmations stay when its token ends.
- A word that's only asked about isn't saved or logged.
- A passage's 5,000 characters are Unicode's code points, as typed, so a separate accent counts as one.
  Its 200 words include those that are unreadable, and its 50 names include those that are repeated.
- A refused word's `error` in a passage is the very message that it would get alone. Its readings
  aren't shown, so they don't count toward the passage's 30,000 pieces.
- A word's readings come in the same order in a passage as alone, whatever the other words are.
- `names` may be left out or empty, but not null. A 400 says which name is wrong, as in `names[1]`.
- A name that's also an entered root gives its own readings, beside the root's.
- For `to_check`, a capital counts anywhere in the word, with or without accents. The capitals in `names`
  make no difference.
- `PUT` replaces a class whole, so one that leaves out `takes_names` turns it off.
- `agreed` is in the order of its names' bytes, so - comes before 0, and 9 before a.
- `fold` is exactly `true` or `false`. So `1`, `TRUE`, an empty value and a body's null get 400.
- A meaning that isn't important doesn't keep readings apart in folding, and only the first reading's is
  shown.
- Confirmed readings come first before folding too. So a confirmed reading is only ever folded into
  another that's confirmed, and confirming a repeat may change which variety's reading is shown.
- Whether a piece is a name doesn't count in folding. A name's reading repeats an entered root's only
  if a senior explained that root as "a name that you gave".

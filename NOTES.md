# Notes

## Rules that must always hold
1. Every reading I'm shown spells my word, letter for letter.
2. A reading follows one variety's rules from its root to its last suffix, and has no piece that the
   seniors didn't enter, except a name that I gave, as its root and marked as a name.
3. No reading is kept from me, so those that differ in an important meaning are shown together. A word
   is read in every variety, and no request may hide a variety's readings.
4. If two readings differ in a meaning that the seniors marked as important, I'm told so.
5. A word that can't be completed is reported as unknown, and never guessed at.
6. A word with too many readings is refused whole, counting all varieties together. None of its
   readings is shown, even a confirmed one.
7. Only seniors change the rules or confirm a reading.
8. A correction that sends its version never overwrites one that was saved since, even when two arrive
   together.
9. Confirmed readings come first, and never push another out.
10. A reading is shown as confirmed only if a senior confirmed those very pieces, with the letters,
    forms, classes, explanations and meanings that I'm shown.
11. The list of confirmations never disagrees with what I'm told: one `is_in_effect` exactly when asking
    about its word without `fold` would show that reading as confirmed.
12. A passage's parts give back my text exactly.
13. Each word of a passage that isn't refused has every reading that it has alone, and no others but
    those that my names allow.
14. `to_check` has just the words that aren't known, have differences, end in a colon, or have no capital
    and only readings with a name.
15. Nothing that I only ask about, whether a word, a passage or its names, is saved or logged, or changes
    another request's answer.
16. Readings are folded only if I ask for that. Each reading of the long answer is then in the folded one
    exactly once, either shown or in an `also_in`, and says whether it's confirmed just as it did there.
17. Two readings of one variety are never folded together.

## Other rules

### Letters
- A word or a form has 1 to 100 letters. So every suffix has a letter, and a meaning that has none goes
  on another piece. An accent that Unicode can't compose with its letter, as in *q̈*, counts as one more
  toward the 100.
- The accents are U+0300 to U+036F, apart from U+034F, which can't be seen. One that's at the start,
  or on an apostrophe or a colon, gets 400.
- A 400 names a character as it was typed, so a Cyrillic capital *А* is `U+0410`.
- An answer's `word` is in standard form, and that's what the pieces spell. No other spelling is guessed
  at: *qocha* isn't *qucha* unless a senior enters that change.

### Answers
- If several of a piece's spelling changes apply at one place, each of their spellings is right. A
  narrower change doesn't override a wider one.
- A reading that says nothing on a distinction differs from one that says something.
- The order of the readings that aren't confirmed says nothing of how likely they are.
- `agreed` is in the order of its names' bytes, so - comes before 0, and 9 before a.
- A meaning that isn't important is shown only for the reading that stays in a folded answer.
- Confirmed readings are put first before folding. So a confirmed reading is only ever folded into
  another that's confirmed, and confirming a repeat may change which variety's reading is shown.
- Whether a piece is a name doesn't count in folding. A name's reading repeats an entered root's only
  if a senior explained that root as "a name that you gave".

### Passages
- A passage's 5,000 characters are Unicode's code points, as typed, so a separate accent counts as one.
  Its 200 words include those that are unreadable, and its 50 names include those that are repeated.
- A refused word's readings don't count toward the passage's 30,000 pieces.
- `names` may be left out or empty, but not null. A 400 says which name is wrong, as in `names[1]`.
- For `to_check`, a capital counts anywhere in the word, with or without accents. The capitals in `names`
  make no difference.

### Confirmations
- A word may have several confirmed readings, and any senior may withdraw one. Confirming a reading
  that the rules don't give gets 409.
- A confirmation that has no effect stays in the list, and takes effect again once the rules give that
  very reading. A comma in a piece's explanation makes it another reading, and so does removing a piece
  and entering it anew. Rewording a spelling change's explanation doesn't.

### Entering rules
- `PUT` replaces a piece or a class whole. So one that leaves out `takes_names` turns it off.
- A second piece with the same kind, form, class and explanation in a variety gets 409.
- An empty `?form=` lists every piece.
- A `PUT` of a piece that's repeated with its `idempotency-key` gets its first reply, and counts once.
- A `version` that isn't current gets 409, even if it's 0 or negative, and before the piece's class,
  letters and meanings are checked. If there's no such piece it's 404. `2.0` counts as 2, and a number
  that has an exponent or doesn't fit in 64 bits gets 400.
- A variety, class or distinction can't be removed while a rule names it (409).
- The name of a variety, a class or a distinction, and a meaning's value, has up to 60 of a-z, 0-9 and -.
  A path with any other gets 404.
- Descriptions and explanations have up to 300 characters. A piece has up to 10 meanings, one for each
  distinction, and 20 spelling changes, each with up to 100 items in `after`.
- A body has up to 64 KiB, or for a passage 256 KiB, so that the longest text and names fit however JSON
  escapes them.

### Accounts
- The admin is also a senior, and has no token but `ADMIN_TOKEN`.
- A new token ends an account's last one. A write that began just before its token ended may still be
  saved, a few seconds later. An account's confirmations stay when its token ends.
- An account's name has 1 to 100 characters, and can't have U+0000.

# Reviews

## 2027-01-09, at a91dc61

**No bug found.** I tried these on the built program, with Postgres:

- 2,400 words by 120 random sets of rules in three varieties, against a model of my own: alone and in
  passages, with and without names, confirmations and `fold`. The letters included *ñ*, *q̈*, ' and :.
- Odd text in words, passages, names and explanations. Repeated parameters, wrong JSON and wrong cursors.
- A stranger, an interpreter and a senior on routes that aren't theirs, and a write that's sent twice.
- Three seniors confirming while three others corrected pieces. After a `kill -9` and a restart, a word's
  answer and a list's cursor were as before.
- 20 varieties, each with about 1,450 pieces and 3,160 links. A passage of 200 words, or a page of 200
  confirmations, took at most 0.5 s. Eight passages at once took under 1 s.
- The edge of 10,000 pieces, and passages of 30,000. With 10,000 senses of one root, or 1,500 differences,
  such a passage took 7 s, or up to 12 s folded, where README.md said about 2 s. All were answered.
- Passages that ran out of time. Other colleagues were still answered, and the log had neither the word
  nor the name that I'd put in to look for.

### For the owner to decide

Each of these is as README.md or NOTES.md says, but could hurt a user. The worst is first. The first six
start from examples/nouns.sh.

1. **A colon that's only punctuation can become a suffix.** Enter `:` as an `owner` suffix, "my", since
   central varieties write a long vowel so. In a passage, `wasi:` is then `known` as "my house", with no
   reading "house", and isn't in `to_check`. Should a word that ends in a colon always be listed there?
2. **`to_check` can be empty when there's something to check.** It's `[]` for *wasis*, which is plainly
   hearsay. It's also `[]` for a root that's entered twice, as "hand" and as "sleeve", if no important
   meaning tells the two apart. Should hearsay, or readings with different explanations, be listed?
3. **A folded reading can look confirmed for a variety in which it isn't.** Confirm Cusco's *wasi-s*, and
   ask with `fold=true`. The one reading has `is_confirmed: true` and Ayacucho in `also_in`, with nothing
   to show that Ayacucho's is unconfirmed. This is open question 2 in NOTES.md.
4. **Folding hides a meaning that isn't marked important.** Enter *wawa*, "child", with `number` as `one`
   in Ayacucho and `many` in Cusco. Folded, it shows only `one`, with Cusco in `also_in`. This is part of
   open question 1.
5. **One senior's correction can undo another's, without warning.** Both fetch *pi*. One adds a meaning,
   and the other then saves a new explanation. Both get 204, and the meaning is gone.
6. **A `PUT` of a class that leaves out `takes_names` turns it off.** Send Cusco's `noun` just
   `{"may_end_word": true}`, and *Juansi* with the name *Juan* goes from `known` to `unknown`. A piece's
   `PUT` requires every field, so that this can't happen.
7. **Nothing limits how slow the rules can make a word.** With 200 suffixes that sound alike, each with full
   lists of spelling changes, a word of 100 letters took 17.5 s. Confirming in it got 500, and a passage
   with 40 of it got 504. Only a senior can enter such rules, and no real grammar is like that.

Too small to count: an empty `?form=` lists every piece, and an account's name with U+0000 gets 400,
though NOTES.md allows characters "of any kind".

## 2027-01-09, at 3457a76

**No bug found.** This looked where the review above didn't, on the built program with Postgres:

- A database that's down, silent, or cuts its connections partway. Of 2,000 reads, each got the right
  answer or 503. 600 pieces that were sent until they got through were each saved once, and whole.
- Two copies started at once on one database. Corrections raced reads, and new pieces raced the removal of
  their classes and distinctions. An ended token stopped on both, and idempotency keys held across them.
- A write whose body trickled in after its token had ended. It was saved after 2 s, but not after 8 s or more.
- An upgrade from a2f550c through 61bf5e4, the release before `fold`. Without `fold`, or with it false,
  400 words and 20 passages got that release's answers, byte for byte. A restore from a dump kept a
  word's answer and its confirmation.
- A lifelike grammar of nouns and verbs in six varieties, with 547,000 pieces. A passage of 200 words took
  0.4 s, or 3 s the first time. With 64 callers reading and confirming, none failed or waited over 4 s.
- Paging under a collation that ignores - and ', a page of 200 of the largest pieces, every kind of white
  space, and thousands of accents on one letter.
- Malformed passages, wrong routes and wrong tokens. Neither the log nor a dump of the database had the
  word or the name that I'd put in to look for. I couldn't try Postgres's own logging.

### For the owner to decide

These are besides the seven above. None goes against README.md or NOTES.md, but each could hurt a user.
The worst is first. The first three start from examples/nouns.sh, with Cusco's `noun` taking names.

1. **A name that ends in e, o or an accented vowel can lose a reading, without warning.** With the name
   *Rosa*, *Rosan* is "his or her" or "firsthand", and is in `to_check`. With *Pedro*, *Pedron* is only "his
   or her", and `to_check` is `[]`. The sample's "after a vowel" lists just a, i and u, and an `after` of
   *i* doesn't match *í*, so *Martí* loses it too, where *Marti* doesn't. Should the sample list every
   vowel, and README.md warn seniors of this?
2. **A name can hide a word that hasn't been entered.** *killapi*, "in the month", is `unknown` and in
   `to_check`. Give the name *Killa*, and the same lower-case word is `known`, only as the name, and
   leaves `to_check`. Should a word whose readings all need a name be listed there?
3. **A restored backup brings ended tokens back.** Dump the database, end a senior's token, and restore.
   That token changes rules again (204), even with a new `ADMIN_TOKEN`. README.md says nothing of backups.
4. **An ordinary passage is refused once there are enough varieties, even with `fold`.** By my grammar,
   200 everyday words got 200 with 20 varieties that were alike, and 422 with 22. The limit counts the
   repeats, as the ticket asks, and the error doesn't say that a shorter passage would do.
5. **A lapsed confirmation doesn't say what was confirmed.** Confirm Cusco's *wasi-pi-s*, and remove *si*.
   The list has the word, a hash and an account's number, with no variety or pieces to confirm again.
6. **`/healthz` answers 200 while the database is down,** though words then get 503. So a monitor that
   watches only that won't notice.
7. **A distant database makes passages slow.** With 50 ms to Postgres and back, 200 words took 12 s.

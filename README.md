# Quechua Suffix Chains

This is an HTTP service for court interpreters. It takes a long Quechua word apart into its root and
suffixes, and shows where two readings of it would change the testimony. For example, *wasinkunapis*
may mean "her houses too", or "in her houses, I'm told", which is hearsay.

Senior interpreters enter each regional variety's roots, suffixes and spelling changes, and say what
may follow what. A colleague then sends a word or a passage of testimony, and gets every reading that
those rules allow, with each piece explained. Readings that a senior has confirmed come first. The
service keeps its data in Postgres.

## Trying it

You need `stet` on your `PATH`, and Postgres 14 or later installed, though it needn't be running. The
example also uses `openssl`, `jq`, and `curl` 7.82 or later. Run all of it in one shell, from the top of
the project.

First build the service, and start it on a development database. The last line waits until it's ready.

    stet build
    export ADMIN_TOKEN=$(openssl rand -hex 16)
    kit/bin/with-database tmp/main > service.log 2>&1 &
    url=http://127.0.0.1:8080
    curl -s -o /dev/null --retry 30 --retry-delay 1 --retry-connrefused $url/healthz

As the admin, add a senior and get her token. Then have her enter the sample rules, which cover a few
suffixes of nouns in two varieties.

```sh
admin="Authorization: Bearer $ADMIN_TOKEN"
id=$(curl -sS $url/accounts -H "$admin" --json '{"name": "Rosa", "role": "senior"}' | jq .id)
token=$(curl -sS -X POST $url/accounts/$id/token -H "$admin" | jq -r .token)
rosa="Authorization: Bearer $token"
examples/nouns.sh $url $token
```

**Ask about a word.** Here `jq` picks each reading's pieces out of the answer, and then the sides of each
difference.

```sh
curl -sS -G $url/readings -H "$rosa" --data-urlencode word=wasinkunapis |
  jq -c '(.readings[] | [.variety, .pieces[].written]), .differences[].sides[]'
```

```text
["ayacucho","wasi","n","kuna","pi","s"]
["cusco","wasi","n","kuna","pis"]
["cusco","wasi","n","kuna","pi","s"]
{"values":["reported"],"readings":[0,2]}
{"values":[],"readings":[1]}
```

The word has three readings. Counting from 0, readings 0 and 2 are hearsay, and reading 1 isn't.

**Send a passage.** This one has a person's name in it, so first let Cusco's nouns take names.

```sh
curl -sS -X PUT $url/varieties/cusco/classes/noun -H "$rosa" \
  --json '{"may_end_word": true, "takes_names": true}'
curl -sS $url/passages -H "$rosa" --json '{"text": "Juansi wasipis, 1990", "names": ["Juan"]}' |
  jq -c '(.parts[] | [.text, .status]), {to_check}'
```

```text
["Juansi","known"]
[" ","gap"]
["wasipis","known"]
[", ","gap"]
["1990","unreadable"]
{"to_check":[2,4]}
```

Parts 2 and 4 need a closer look, since the readings of *wasipis* differ on hearsay, and *1990* isn't a
word. Leave out `jq` to see the whole of each answer.

Stop the service with `kill $!`. The development database keeps what you entered, so the sample rules
are still there the next time, and entering them again gets 409.

## Words

`GET /readings?word=` answers one word. This is the answer for *wasinkunapis*, shortened:

```
{"word": "wasinkunapis", "status": "known",
 "differences": [
   {"distinction": "evidence", "description": "Whether the witness saw it or was told it",
    "sides": [{"values": ["reported"], "readings": [0, 2]}, {"values": [], "readings": [1]}]}],
 "agreed": [],
 "readings": [
   {"id": "…", "variety": "ayacucho", "is_confirmed": false, "pieces": [
     {"written": "wasi", "piece_id": 8, "kind": "root", "form": "wasi", "class": "noun",
      "explanation": "house", "meanings": []},
     …
     {"written": "s", "piece_id": 14, "kind": "suffix", "form": "si", "class": "evidential",
      "explanation": "the speaker was told it",
      "meanings": [{"distinction": "evidence", "value": "reported"}],
      "spelling_change": "Shortened after a vowel"}]},
   …]}
```

A side lists positions in `readings`, from 0. A word that can't be completed has the status
`unknown` and no readings. One whose readings have over 10,000 pieces between them gets 422
`too_many_readings`.

`agreed` lists, in name order, each important distinction to which all the readings give the same
values, if they give any. So for *wasis* it has `evidence`, with its `description` and the `values`
`["reported"]`.

## Passages

`POST /passages` reads each word of a `text`, by the rules of one moment. It may have `names` too.
This is the answer for "Juansi, 1990" with the name *Juan*, shortened:

```
{"parts": [
   {"status": "known", "text": "Juansi", "word": "juansi", "differences": [],
    "agreed": [{"distinction": "evidence", "description": "…", "values": ["reported"]}],
    "readings": [{"variety": "cusco", "is_confirmed": false, "pieces": [
      {"written": "juan", "kind": "name", "form": "juan", "class": "noun",
       "explanation": "a name that you gave", "meanings": []},
      {"written": "si", "piece_id": 7, …}]}]},
   {"status": "gap", "text": ", "},
   {"status": "unreadable", "text": "1990", "error": "word: can't have U+0031 there: …"}],
 "to_check": [2]}
```

- The text has 1 to 5,000 characters and at most 200 words. `parts` has its words and gaps in order,
  exactly as typed. A gap is a run of white space and `. , ; ! ? ¿ ¡ " “ ” « » ( ) [ ] … – —`.
- **A colon or an apostrophe always belongs to a word.** So *wasi:* and *'wasi'* aren't read as *wasi*.
  Take out any that are only punctuation, and quote with “ ” or « ». A word that ends in a colon is
  always in `to_check`, but a colon inside a word, as in *wasi:pi*, isn't flagged.
- A word's part has its answer from `GET /readings`. If it would be refused there, its status is
  `unreadable` or `too_many_readings`, and it has that `error` instead.
- `to_check` lists the positions in `parts` of the words that aren't `known`, have `differences`, end
  in a colon, or have no capital and only readings with a name. A confirmation takes none of them off
  the list. A word isn't listed just for being plainly hearsay, so read `agreed` too.
- If the readings to be shown have over 30,000 pieces between them, the passage gets 422
  `too_many_readings`.
- `names` has up to 50 items, each with a word's letters, so give *Juan Carlos* as two. For that request
  alone, each is a root in every class that takes names, in every variety. Its readings are added to
  the word's others, whatever capitals the text has. They have no `id`, and can't be confirmed.
- **A word with a capital passes as the name,** as at the start of a sentence. Say that you give *Killa*,
  and nobody has entered *killa*, "month". Then *killapi* is in `to_check`, but *Killapi* isn't, though
  it too may mean "in the month".
- Nothing of a passage is saved or logged. Its words are only looked up in Postgres, as a single word is.

## Folding repeated readings

Neighboring varieties often read a word the same way. To see such a reading once, add `fold=true` to
`GET /readings`, or `"fold": true` to a passage. It's false if left out, and any other value gets 400.
This is the folded answer for *wasipis*, shortened:

```
{"word": "wasipis", "status": "known",
 "differences": [
   {"distinction": "evidence", "description": "Whether the witness saw it or was told it",
    "sides": [{"values": ["reported"], "readings": [0]}, {"values": [], "readings": [1]}]}],
 "agreed": [],
 "readings": [
   {"id": "f863…", "variety": "ayacucho", "is_confirmed": false,
    "pieces": [{"written": "wasi", …}, {"written": "pi", …}, {"written": "s", …}],
    "also_in": [{"variety": "cusco", "id": "a33a…", "is_confirmed": false}]},
   {"id": "97bd…", "variety": "cusco", "is_confirmed": false,
    "pieces": [{"written": "wasi", …}, {"written": "pis", …}],
    "also_in": []}]}
```

- A reading repeats an earlier one if it cuts the word at the same places, and gives each piece the
  same form and explanation. Ids, classes and notes on spelling needn't match.
- **Readings that differ in an important meaning both stay,** however alike they look. Other meanings
  needn't match.
- A repeat goes into the first reading that it repeats and that doesn't have its variety yet. If
  there's none, it stays.
- `also_in` lists what was folded into a reading, in the old order. Each item has its own
  `is_confirmed`, as in the long answer. One that has a name has no `id`, and is never confirmed. The
  reading's other fields, including its `is_confirmed`, are its own, and say nothing of those.
- Positions in `differences` refer to the shorter list.
- The limits of 10,000 and 30,000 pieces count the readings before they're folded.

## How rules are entered

- A **piece** is a root or a suffix of one variety. A word is one root, and then any suffixes.
- Each piece is in one **class**. A **link** lets one class follow another, and a class says whether
  it may end a word, and whether it takes names. For a suffix with rules of its own, make a class for
  it alone.
- A **spelling change** gives a piece other letters, `after` any of some letters, before a piece of
  its `before_class`, or where both hold. With neither it applies everywhere. Where it applies, the
  piece's own form is wrong, unless the change `is_optional`.
- **List the vowels that names bring, too.** An `after` matches only the letters that it lists, so *e*
  doesn't match *é*. With just a, i and u, *Pedron* would lose its "firsthand" reading without warning.
  The sample lists a, e, i, o, u, á, é, í, ó and ú, and doesn't count y as a vowel, so *Nancyn* is only
  "his or her".
- A **distinction** is a point of meaning that all varieties share, such as `evidence`. A piece's
  **meanings** give its value for some of them. Those that are marked important get highlighted.

| Route | Body | Who writes |
|-|-|-|
| `GET /readings?word=&fold=` | | |
| `POST /passages` | `text`, `names`, `fold` | |
| `PUT`, `DELETE /varieties/:variety` | `description` | Seniors |
| `PUT`, `DELETE /varieties/:variety/classes/:class` | `may_end_word`, and `takes_names`, which is false if left out | Seniors |
| `PUT`, `DELETE /varieties/:variety/links/:class/:next_class` | | Seniors |
| `POST /varieties/:variety/pieces`, and `PUT`, `DELETE …/:id` | `kind`, `form`, `class`, `explanation`, `meanings`, `spelling_changes`, and in a `PUT`, `version` | Seniors |
| `PUT`, `DELETE /distinctions/:name` | `description`, `is_important` | Seniors |
| `POST /confirmations`, `DELETE /confirmations/:reading_id` | `word`, `reading_id` | Seniors |
| `POST /accounts` | `name`, `role` (`interpreter` or `senior`) | The admin |
| `POST`, `DELETE /accounts/:id/token` | | The admin |

A meaning has a `distinction` and a `value`. A spelling change has `written` and `explanation`, and
may have `after`, `before_class` and `is_optional`. examples/nouns.sh shows both.

Every route but `/healthz` needs a token. `GET` on a collection lists it, 200 at a time: pass a
reply's `next` as `?after=`. Pieces also take `?form=`. Only seniors list confirmations, and only
the admin lists accounts.

## Correcting a piece

Each listed piece has a `version`. It starts at 1, and each `PUT` that succeeds adds 1, even if it
alters nothing.

**Send the `version` that you fetched with each `PUT` of a piece.** If that's no longer the current one,
you get 409 `piece_changed`, and nothing changes. Fetch the piece again, and make your correction on
that. Without `version` the last `PUT` wins, and may undo a colleague's correction with no warning.

Anything but an integer there gets 400, and so does a `version` on a new piece. Readings don't show
versions, and their ids and confirmations don't depend on them.

Only pieces have versions. For a variety, a class or a distinction, the last `PUT` wins, and a piece's
`DELETE` removes whichever version there is.

## Letters

The letters are a to z, with or without accents, the apostrophe and the colon. An accented letter
counts if Unicode takes it apart into one of a to z and accents, so *ñ*, *ä* and *ĉ* do, and *ŋ* and
*ø* don't. Capitals, separate accents, ’ and ʼ are put in standard form.

Anything else gets 400 in a word, a name, a form, `?form=`, or a spelling change's `written` or `after`.
That includes look-alikes such as ʻ, ː and a Cyrillic *а*, so the error names a character that isn't
allowed by its code, as in `U+02BB`.

Any accent on a to z is allowed, even one that looks like an apostrophe. So *ť* (U+0165), and *t* with
U+0315, are letters of their own. They aren't *t'*, and *ťanta* doesn't match *t'anta*.

## Confirmations

A confirmation holds for a word and its pieces, with the letters, form, class, explanation and
meanings that each had when it was confirmed. While any of those differs it has no effect, and the
reading has another `id`, by which a senior can confirm it again.

Each item of `GET /confirmations` has `is_in_effect`, which is true exactly when asking about its word
now, without `fold`, would show that reading as confirmed. So it's false for a word that has too many
readings.

## Running the service

This section is for whoever runs the service for others. `stet build` writes the program to tmp/main,
and names a file that has to stay beside it. The program takes these settings from its environment.

| Setting | What it's for |
|-|-|
| `ADMIN_TOKEN` | It's the admin's token, and needs at least 16 bytes. |
| `DATABASE_URL` | It names a database on Postgres 14 or later, in which the service creates its own tables. |
| `HOST`, `PORT` | They say where to listen, which is otherwise 127.0.0.1 and 8080. |
| `HOSTS` | It lists the names that the service is called by. |

- **The database should be near.** With 50 ms there and back, a passage of 200 words took 11 s.
- **A restored backup brings back tokens that were ended since,** including those that a new token
  replaced. So end them again, with `DELETE /accounts/:id/token`.
- Each word that's asked about is looked up in Postgres, so keep Postgres from logging the parameters of
  statements.
- `/healthz` tells only that the service is running, and nothing of its database.

### Upgrading

A new release migrates the database when it starts. **The migration's role has to be able to create a
function and a trigger,** as well as tables. That's the role in `DATABASE_URL`, and it needs them on a
first start too.

Each piece that was saved before there were versions starts at version 1. If a copy of the earlier
release is still serving, each correction that it saves raises the version too.

An upgrade never changes the saved rules, so ask the seniors to check these:

- **Rules that came from an earlier sample** may shorten *mi* and *si* only after a, i and u. Widen those
  to the vowels that names bring, as "How rules are entered" explains.
- **A piece that was saved with a letter that's now refused** is still listed, and can be corrected or
  removed by its id. Until then, no word matches that spelling.
- **Confirmations from a release in which they outlasted a new class or explanation** have no effect,
  since nobody can tell what the senior saw. They stay in the list and can be withdrawn. Confirm those
  readings again.

## What's proved, and what's tested

**If you're an interpreter, this is what you can rely on.** It's proved that every reading you're shown
spells your word and follows one variety's rules, and that no reading which those rules allow is left
out. It's also proved that whenever two readings differ in a meaning that the seniors marked as
important, the difference is highlighted, even in a folded answer. A word that the rules can't complete
is reported as unknown, and one with too many readings is refused whole. All of that holds for each word
of a passage too, where a name that you gave may be a root.

Reading your request, fetching the rules and sending you the answer are only tested. So is the promise
that nothing you ask about is saved or logged. Nothing checks that the seniors' rules are right or
complete, so a word may have a meaning that you aren't shown.

The rest of this section gives the details, for a programmer or a reviewer.

### What's proved

The proofs are about working out an answer from the rules and confirmations that were fetched, with
words and names already in standard form. **Reading the request, fetching from Postgres and writing
the reply are only tested,** so each rule below relies on those tests too.

**A word,** before any folding (`for_word` in src/answers.stet):

- It gets an answer unless its readings have over 10,000 pieces between them, and then it's refused.
  Working that out always ends and never crashes, given enough memory and time.
- Each reading's pieces spell the word, letter for letter.
- Each reading is a root and suffixes of a single variety, and obeys that variety's links, endings and
  spelling changes. Its pieces have the explanations and meanings that were entered.
- No reading that the rules allow is left out, so those that differ are always together. The word is
  unknown exactly when there's none.
- A piece whose letters differ from its form names one of its own spelling changes, which applies at
  that place and gives those letters. No other piece names one.
- An important distinction is highlighted, with its description, exactly when two readings disagree
  on it. Each reading is on the side that has its values, and on no other. Readings agree if they give
  the same values in the same order, on whichever pieces.
- `agreed` has just the important distinctions on which every reading says something, and all say the
  same. They're in name order, each with its description and values.
- No reading or highlight is listed twice, unless a variety, piece or distinction was fetched twice.
- A reading is marked as confirmed exactly when its `id` was confirmed, and those come first.
- A reading's `id` depends only on the pieces that are shown, and it has none exactly when it has a name.
- No reading has `also_in`.

**A passage,** before any folding (`for_passage` in src/testimony.stet):

- The parts give back the text exactly. Which characters make a gap is only tested.
- Each name counts as a root in each class that takes names, and the rules are otherwise unchanged.
- Each readable word is answered or refused by those rules as a single word is, so the list above holds
  for it. That a name's readings aren't listed twice is only tested.
- A word that isn't refused has every reading that it has without the names. Any other reading has
  one of the names as its root, marked as a name, and then only suffixes that were entered. A name's
  readings count toward the 10,000 pieces, so they can get a word refused.
- `to_check` lists, in order, each word that isn't `known`, has differences, ends in a colon, or has no
  capital and only readings with a name, and nothing else. So a word with no capital that isn't listed
  has a reading by the seniors' rules alone. Which characters are capitals is only tested.
- The passage is refused exactly when it would show over 30,000 pieces. That the work around its words
  never crashes is only tested.

**Folding** (`fold` in src/folding.stet and in src/testimony.stet):

- Each reading of the long answer is in the folded one exactly once, either shown or in an `also_in`.
- A reading is folded only into one that it repeats, and that agrees with it on every important
  distinction. It goes into the first of those that doesn't have its variety yet, and stays only if
  there's none.
- The readings that stay keep their order and their other fields. Each `also_in` is in the old order,
  with each reading's own variety, `id` and `is_confirmed`.
- Every important difference of the long answer is still highlighted, and its sides are right for the
  shorter list. The word, its status and `agreed` stay as they were.
- In a passage, each known word is folded in the same way, and nothing else changes.

**Confirmations, fetching and who may write:**

- A confirmation doesn't pass to other pieces, or to ones with other letters, forms, classes,
  explanations or meanings. This is proved in part: any such change alters the text that the `id` is
  made from (`vouches_for_no_other` in src/readings.stet). That it then alters the `id`, which is that
  text's SHA-256, is only tested.
- The confirmations that are in effect for a word are just those that its answer shows as confirmed, and
  none if it's refused (`shown_as_confirmed` in src/answers.stet). Marking each item of the list from
  that is only tested.
- No reading is lost by fetching just the pieces that have a spelling somewhere in the word, with their
  classes' links and endings (`loses_no_reading` in src/rules.stet).
- Every route that can save something requires the staff role (src/main.stet). That seniors have it
  and interpreters don't is only tested.

### What's only tested

Each of these is checked by tests, and has no proof.

- Rules and confirmations are saved and fetched correctly, and the answer is written correctly as JSON.
  test/model.py compares every short word with an independent model. test/history.py compares whole
  answers while rules with long spellings are corrected, and readings are confirmed and withdrawn. Give
  it a number to try other histories. test/many_rows.py checks that nothing is cut short past a page of
  rows.
- The rules for a passage are fetched so that a word has the same readings in the same order as alone.
  A repeated name counts once, and a refused word has the `error` that it would get alone.
  test/passages.py compares whole passages with a model while the rules change.
- The routes fold only when they're asked to, by the distinctions that they fetched, and after the
  limits are applied. test/folding.py compares folded words and passages with a model, and
  test/largest.py and test/hardest_folds.py run the largest, which can take two or three times as long
  when they're folded.
- An edit that doesn't touch what was confirmed leaves a reading's id as it was, and so do the upgrades
  that added names and versions. The ids from before they covered classes and explanations match no
  reading.
- If several spelling changes fit, the first is named. Readings that aren't confirmed are grouped by
  variety.
- An answer fits the server's limits on time and memory. test/largest.py runs the longest words and a
  full answer, which take about half a second. Nothing limits how many pieces sound alike, and hundreds
  of them with full lists of spelling changes can make a word of 100 letters take 20 s. Confirming a
  reading of a word that takes over 2 s gets 500.
- A page of confirmations fits those limits too. It takes each of its words apart, which for 200
  ordinary words in 20 varieties takes about 1 s, and for 200 full answers up to 20 s. A page fails if
  it takes over 30 s, so then ask for a shorter one with `?limit=`.
- A passage fits them, and its route may use 768 MiB. The largest answer takes about 2 s, or 7 s with
  thousands of senses or over a thousand differences. A passage costs what its words cost, and gets 504
  past 30 s, which two of those slowest words could reach.
- A word's case, accents and apostrophes are put in standard form before it's taken apart, and other
  letters are refused. Every character of Unicode is tried.
- A correction that sends its version never overwrites one that was saved since.
  src/scenes/versions.tests tries generated orders of fetches and corrections, and test/corrections.py
  races eight seniors.
- Callers have to sign in, only the admin manages accounts, and what's entered keeps to its limits.
- A token, a passage, its names or a word that's only asked about isn't saved or written to the
  service's log, and one request's names never reach another.
- Answers and saved rules stay right in a race and after a lost reply, and no word is called unknown
  because the database is down.

Two rules are checked at run time: the database refuses any rule that names another variety's class,
and any piece that isn't a root or a suffix.

## Working on it

`stet prove` proves the claims, and `stet test --scripts` runs all of the tests. The scripts need Python
3.10 or later, `curl` and `jq`. NOTES.md lists the rules that must always hold.

- src/ has the program, and a module's own tests are beside it.
- src/scenes/ has the tests that call the server, one file for each subject. The helpers that they share
  are in src/scenes/helpers/, and src/main.tests starts the server for them.
- test/ has the scripts that run the built program. What they share is in test/support/, and no script
  imports another.

The spec functions, and the slow models in the tests and scripts, look like copies of the code on
purpose. Keep them apart from what they check, and keep test/model.py's way of building words apart
from test/support/slow_model.py's.

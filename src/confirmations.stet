// The routes by which seniors confirm a reading of a word, or take that back.
import error
import format
import json { Json }
import server/db { Page, Tx }
import server/http { Staff }
import server/owned
import server/verbs { Verbs }
import ./access { Confirmation }
import ./answers
import ./chains { TooManyReadings }
import ./errors
import ./letters
import ./rules

pub fn add_routes(edit router: http.Router<Text>) {
  router.change("DELETE /confirmations/:reading_id", withdraw)

  // The list takes a whole page of words apart. Confirming takes one apart inside its transaction,
  // which for the largest answer takes about 0.1 s.
  router.with(http.Options { cpu: 2s }, group => {
    group.read("GET /confirmations", list_confirmations)
    group.change("POST /confirmations", confirm)
  })
}

data Listed is Json { confirmation: format.Flat<Confirmation>, is_in_effect: Bool }

fn list_confirmations(
  senior: Staff<Text>,
  request: http.Request,
  paging: owned.Wanted<200>,
) -> Page<Listed> {
  // One snapshot, so that the whole page is true of one moment.
  (page, page_words, fetched) = db.snapshot(tx => {
    saved = tx.page<Confirmation>(
      access.confirmations_for(senior).read_only(),
      "word, reading_id",
      paging.page(),
    )
    their_words = Set.of(saved.items.map(item => item.word)).keys()
    (saved, their_words, rules.for_words(edit tx, their_words))
  })

  in_effect = request.compute(
    () => Set.of(page_words.flat_map(word => answers.shown_as_confirmed(word, fetched)))
  )
  Page {
    items: page.items.map(item => Listed {
      confirmation: format.Flat(item),
      is_in_effect: in_effect.has(item.reading_id),
    }),
    next: page.next,
  }
}

data NewConfirmation is Json { word: Text, reading_id: Text }

// Confirming a reading again changes nothing.
fn confirm(senior: Staff<Text>, edit tx: Tx, new: NewConfirmation) {
  word = letters.read_field("word", new.word)
  answer = answers.for_word(word, rules.for_words(edit tx, [word])) catch TooManyReadings(_) {
    fail errors.too_many_readings(:word)
  }

  if not answer.readings.any(reading => reading.id == new.reading_id) {
    fail error.conflict("the rules don't give the word that reading", code: "no_such_reading")
  }

  tx.execute("""
    insert into {access.confirmations_for(senior)} (reading_id, word, confirmed_by)
    values ({new.reading_id}, {word}, {access.account_id(senior)})
    on conflict (reading_id) do nothing
    """)
}

fn withdraw(senior: Staff<Text>, edit tx: Tx, reading_id: Str) {
  tx.must_change("delete from {access.confirmations_for(senior)} where reading_id = {reading_id}")
}

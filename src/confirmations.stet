// The routes by which seniors confirm a reading of a word, or take that back.
import error
import json { Json }
import server/db { Page, Tx }
import server/http { Staff }
import server/owned
import server/verbs { Verbs }
import ./access { Confirmation }
import ./letters
import ./rules
import ./words

pub fn add_routes(edit router: http.Router<Text>) {
  router.read("GET /confirmations", list_confirmations)
  router.change("DELETE /confirmations/:reading_id", withdraw)

  // It takes the word apart inside its transaction, which for the largest answer takes about 0.1 s.
  router.with(http.Options { cpu: 2s }, group => group.change("POST /confirmations", confirm))
}

fn list_confirmations(senior: Staff<Text>, paging: owned.Wanted<200>) -> Page<Confirmation> {
  db.page<Confirmation>(
    access.confirmations_for(senior).read_only(),
    "word, reading_id",
    paging.page(),
  )
}

data NewConfirmation is Json { word: Text, reading_id: Text }

// Confirming a reading again changes nothing.
fn confirm(senior: Staff<Text>, edit tx: Tx, new: NewConfirmation) {
  word = letters.read_field("word", new.word)
  answer = words.answer(word, rules.for_word(edit tx, word))
  if not answer.readings.any(reading => reading.id == new.reading_id) {
    fail error.conflict("the rules don't give the word that reading", code: "no_such_reading")
  }

  tx.execute("""
    insert into {access.confirmations_for(senior)} (reading_id, word, confirmed_by)
    values ({new.reading_id}, {word}, {access.account_id(senior)})
    on conflict (reading_id) do nothing
    """)
}

fn withdraw(senior: Staff<Text>, edit tx: Tx, reading_id: Str) {
  tx.must_change("delete from {access.confirmations_for(senior)} where reading_id = {reading_id}")
}

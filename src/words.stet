// The route that takes a word apart.
import error
import json { Json }
import server/db
import server/http { SignedIn }
import server/verbs { Verbs }
import ./grammar { Grammar }
import ./letters
import ./readings { Reading }
import ./rules

pub fn add_routes(edit router: http.Router<Text>) { router.read("GET /readings", read_word) }

data Asked is http.Query { word: Text }

type Status = known | unknown
data Answer is Json { word: Text, status: Status, readings: List<Reading> }

fn read_word(_: SignedIn<Text>, request: http.Request, asked: Asked) -> Answer {
  word = letters.read_field("word", asked.word)

  // One snapshot, so that a senior's edit is seen whole or not at all.
  grammars = db.snapshot(tx => rules.grammars_for(edit tx, word))
  request.compute(() => {
    found = all_readings(grammars, word)
    Answer { word, status: if found.is_empty() { :unknown } else { :known }, readings: found }
  })
}

fn all_readings(grammars: [Grammar], word: Str) -> List<Reading> {
  readings.find(grammars, word) catch _ {
    fail error.new(
      422,
      "the word has too many readings to show together",
      code: "too_many_readings",
    )
  }
}

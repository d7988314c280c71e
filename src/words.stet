// The route that takes a word apart.
import server/db
import server/http { SignedIn }
import server/verbs { Verbs }
import ./answers { Answer, Rules }
import ./chains { TooManyReadings }
import ./errors
import ./folding
import ./letters
import ./rules

pub fn add_routes(edit router: http.Router<Text>) { router.read("GET /readings", read_word) }

// A Bool in a query would also take spellings such as "yes".
type Flag = Text where it == "true" or it == "false", "must be true or false"

data Asked is http.Query { word: Text, fold: Flag = "false" }

fn read_word(_: SignedIn<Text>, request: http.Request, asked: Asked) -> http.Response {
  word = letters.read_field("word", asked.word)

  // One snapshot, so that a senior's edit is seen whole or not at all.
  fetched = db.snapshot(tx => rules.for_words(edit tx, [word]))

  // The JSON is written there too, since a large answer could pass the limit on CPU time.
  http.json(200, request.compute(() => answer_as_asked(word, fetched, asked.fold).to_json()))
}

fn answer_as_asked(word: Str, fetched: Rules, fold: Flag) -> Answer {
  long = answers.for_word(word, fetched) catch TooManyReadings(_) {
    fail errors.too_many_readings(:word)
  }

  if fold == "true" { folding.fold(long, fetched.distinctions) } else { long }
}

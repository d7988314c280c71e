// The route that takes each word of a passage apart.
import error
import json { Json }
import server/db
import server/http { SignedIn }
import server/verbs { Verbs }
import ./chains { TooManyReadings }
import ./errors
import ./letters
import ./rules
import ./segments
import ./testimony

// It's a POST only because a passage doesn't fit in a URL. As a `read`, it can't save anything.
pub fn add_routes(edit router: http.Router<Text>) {
  // The longest text and names take about 150 KB, if JSON escapes every character. The largest
  // answer is three times a word's, which is too much for the usual limit on memory.
  options = http.Options { max_body: 256 << 10, cpu: 2s, memory: 768 << 20 }
  router.with(options, group => group.read("POST /passages", read_passage))
}

type PassageText = Text where 1 <= it.char_count() <= 5000, "must have 1 to 5,000 characters"
type GivenNames = List<Text> where it.size <= 50, "must have at most 50 items"

data Asked is Json { text: PassageText, names: GivenNames = [], fold: Bool = false }

fn read_passage(_: SignedIn<Text>, request: http.Request, asked: Asked) -> http.Response {
  typed = segments.split(asked.text).filter(segment => not segment.is_gap)
  if typed.size > 200 {
    fail error.with_field(error.bad_request("must have at most 200 words"), "text")
  }

  var names = Set<Text>()
  for i, name in asked.names { names.add(letters.read_field("names[{i}]", name)) }

  // One snapshot, so that every word is read by the same rules.
  words = Set.of(typed.filter_map(word => letters.standardize(word.text))).keys()
  fetched = db.snapshot(tx => rules.for_words(edit tx, words, has_names: not names.is_empty()))

  // The JSON is written there too, since a large answer would hold up other requests.
  http.json(200, request.compute(() => {
    long = testimony.for_passage(asked.text, names, fetched) catch TooManyReadings(_) {
      fail errors.too_many_readings(:passage)
    }

    json.encode(if asked.fold { testimony.fold(long, fetched.distinctions) } else { long })
  }))
}

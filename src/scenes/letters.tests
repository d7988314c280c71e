// Which characters are letters, wherever a request gives some.
import server/scenarios
import /src/grammar { SpellingChange }
import /src/main { with_server }
import ./helpers/replies { of_parts, refusal, splits }
import ./helpers/requests {
  Entry, add_piece, admin, ask, confirm, enter, replace_piece, root, send_passage, suffix,
}
import ./helpers/samples { add_nouns, add_sample_rules, cusco_wasi }

with scenarios

// With one in it, "wasi" would look the same on the screen, and match nothing.
test "a character that can't be seen is refused in a word, a form and a spelling change" {
  with_server(() => {
    add_nouns("cusco")
    change = SpellingChange { written: "p", explanation: "Shortened" }
    for unseen in ["\u{34f}", "\u{3164}"] {
      letters = "wasi{unseen}"
      expect ask(letters).status() == 400
      expect enter("cusco", root(letters, "noun")).text_at("field") == "form"
      for (wrong, field) in [
        (SpellingChange { ..change, written: letters }, "written"),
        (SpellingChange { ..change, after: [letters] }, "after"),
      ] {
        entry = Entry { ..suffix("pi", "noun"), spelling_changes: [wrong] }
        expect enter("cusco", entry).text_at("field") == "spelling_changes[0].{field}"
      }
    }
  })
}

test "a letter that only looks like one of ours is refused by its code, wherever letters are given" {
  with_server(() => {
    add_sample_rules()
    before = admin().get("/varieties/cusco/pieces").body
    change = SpellingChange { written: "p", explanation: "Shortened" }
    for (letters, code) in [
      ("tʻanta", "U+02BB"),
      ("tꞌanta", "U+A78C"),
      ("kaː", "U+02D0"),
      ("w\u{430}si", "U+0430"),
      ("ŋa", "U+014B"),
    ] {
      expect refusal(enter("cusco", root(letters, "noun"))) == "form {code}"
      expect refusal(replace_piece("cusco", cusco_wasi, root(letters, "noun"))) == "form {code}"
      expect refusal(admin().get("/varieties/cusco/pieces?form={letters.percent_encode()}"))
        == "form {code}"
      expect refusal(ask(letters)) == "word {code}"
      expect refusal(confirm(admin(), letters, "any")) == "word {code}"
      for (wrong, field) in [
        (SpellingChange { ..change, written: letters }, "written"),
        (SpellingChange { ..change, after: ["a", letters] }, "after"),
      ] {
        for piece in [suffix("ta", "case"), root("qucha", "noun")] {
          entry = Entry { ..piece, spelling_changes: [wrong] }
          expect refusal(enter("cusco", entry)) == "spelling_changes[0].{field} {code}"
        }
      }
    }

    expect admin().get("/varieties/cusco/pieces").body == before
  })
}

test "accents, the apostrophe and the colon are letters, however they're typed" {
  with_server(() => {
    add_sample_rules()
    for form in ["t'anta", "ka:", "ĉhaki", "wañu", "q\u{308}a"] {
      _ = add_piece("cusco", root(form, "noun"))
    }

    for (word, split) in [
      ("T’ANTAPI", "t'anta-pi"),
      ("tʼantapi", "t'anta-pi"),
      ("ka:pi", "ka:-pi"),
      ("Ĉhakipi", "ĉhaki-pi"),
      ("wan\u{303}upi", "wañu-pi"),
      ("q\u{308}api", "q\u{308}a-pi"),
    ] {
      expect splits(ask(word)) == ["cusco {split}"]
    }
  })
}

test "an accent counts toward a word's 100 letters only if it can't be composed" {
  with_server(() => {
    add_sample_rules()
    longest = "q\u{308}".repeat(50)
    expect ask(longest).text_at("status") == "unknown" and refusal(ask(longest + "a")) == "word"
    expect ask("n\u{303}".repeat(100)).text_at("status") == "unknown"
    expect refusal(ask("n\u{303}".repeat(101))) == "word"
    expect of_parts(send_passage("{longest} {longest}a"), "status")
      == ["unknown", "gap", "unreadable"]
  })
}

import ./grammar { Kind, Piece, SpellingChange }

fn piece(kind: Kind, form: Str, class: Str, changes: List<SpellingChange> = []) -> Piece {
  Piece { id: 0, kind, form, class, explanation: "", spelling_changes: changes }
}

fn nouns() -> Grammar {
  Grammar {
    variety: "cusco",
    pieces: [
      piece(:root, "wasi", "noun"),
      piece(:root, "riku", "verb"),
      piece(:suffix, "n", "owner"),
      piece(:suffix, "nku", "owner"),
      piece(:suffix, "kuna", "plural"),
      piece(:suffix, "na", "mood"),
      piece(:suffix, "pi", "case"),
    ],
    links: Set.of([
      ("noun", "owner"),
      ("owner", "plural"),
      ("owner", "mood"),
      ("noun", "case"),
      ("plural", "case"),
    ]),
    endings: Set.of(["noun", "owner", "plural", "mood", "case"]),
  }
}

fn splits(grammar: Grammar, word: Str) -> List<Text> {
  find(grammar, word, 1000)
    .map(chain => chain.map(span => word[span.start..span.end]).join("-"))
    .sorted()
}

test "a word is split in every way that the links allow" {
  expect splits(nouns(), "wasi") == ["wasi"]
  expect splits(nouns(), "wasinkunapi") == ["wasi-n-kuna-pi"]
  expect splits(nouns(), "wasinkuna") == ["wasi-n-kuna", "wasi-nku-na"]
}

test "a word that can't be completed has no chain" {
  // Letters left over, a suffix cut short, no link, no root, two roots, no ending and no letters.
  expect splits(nouns(), each("wasipix", "wasip", "wasipin", "pi", "wasiwasi", "riku", ""))
    .is_empty()
}

test "a spelling change applies only after its letters, and replaces the form unless it's optional" {
  is_optional = each(false, true)
  grammar = Grammar {
    variety: "cusco",
    pieces: [
      piece(:root, "wasi", "noun"),
      piece(:root, "atuq", "noun"),
      piece(:suffix, "mi", "evidence", [
        SpellingChange { written: "n", after: ["a", "i", "u"], is_optional },
      ]),
    ],
    links: Set.of([("noun", "evidence")]),
    endings: Set.of(["evidence"]),
  }

  expect splits(grammar, "wasin") == ["wasi-n"] and splits(grammar, "atuqmi") == ["atuq-mi"]
  expect splits(grammar, "atuqn").is_empty()
  expect splits(grammar, "wasimi").size == if is_optional { 1 } else { 0 }
}

test "a spelling change applies only before its class" {
  grammar = Grammar {
    variety: "cusco",
    pieces: [
      piece(:root, "apa", "verb"),
      piece(:suffix, "yku", "inward", [SpellingChange { written: "yka", before_class: "hither" }]),
      piece(:suffix, "mu", "hither"),
      piece(:suffix, "n", "person"),
    ],
    links: Set.of([
      ("verb", "inward"),
      ("inward", "hither"),
      ("inward", "person"),
      ("hither", "person"),
    ]),
    endings: Set.of(["inward", "person"]),
  }

  expect splits(grammar, "apaykamun") == ["apa-yka-mu-n"]
  expect splits(grammar, "apaykun") == ["apa-yku-n"] and splits(grammar, "apayku") == ["apa-yku"]
  expect splits(grammar, each("apaykumun", "apaykan", "apayka")).is_empty()
}

fn looping() -> Grammar {
  Grammar {
    variety: "looping",
    pieces: [piece(:root, "k", "any"), piece(:suffix, "a", "any"), piece(:suffix, "aa", "any")],
    links: Set.of([("any", "any")]),
    endings: Set.of(["any"]),
  }
}

test "countless dead ends don't make a word slow, or too ambiguous" {
  expect find(looping(), "k" + "a".repeat(98) + "x", 10).is_empty()
  expect find(looping(), "x" + "a".repeat(99), 10).is_empty()
}

test "countless readings are refused, and not cut short" {
  expect find(looping(), "k" + "a".repeat(99), 20_000) fails TooManyReadings {}
}

// ## A plain model
// It tries every spelling at every place, and only judges a chain once the word is used up.

table Sound | text: Str {
  a         | "a"
  n         | "ñ"
  aa        | "aa"
  an        | "añ"
}

type Class = x | y
data MadeChange { written: Sound, after: (Sound, Sound)?, before: Class?, is_optional: Bool }
type MadeChanges = List<MadeChange> where it.size <= 3
data MadePiece { kind: Kind, form: Sound, class: Class, changes: MadeChanges }
type MadePieces = List<MadePiece> where it.size <= 6

// It lists what's forbidden, so that a small input allows a lot.
data MadeGrammar { pieces: MadePieces, unlinked: (Class, Class)?, unending: Class? }

fn MadeChange.build(self) -> SpellingChange {
  SpellingChange {
    written: @written.text,
    after: if @after is some((one, other)) { [one.text, other.text] } else { [] },
    before_class: @before.map(class => "{class.name}"),
    is_optional: @is_optional,
  }
}

fn MadeGrammar.build(self) -> Grammar {
  var links = Set<(Text, Text)>()
  for first in Class.all {
    for next in Class.all {
      if @unlinked != (first, next) { links.add((first.name, next.name)) }
    }
  }

  Grammar {
    variety: "made",
    pieces: [piece(:root, "a", "x")] + @pieces.map(
      made => piece(
        made.kind,
        made.form.text,
        made.class.name,
        made.changes.map(change => change.build()),
      )
    ),
    links,
    endings: Set.of(Class.all.filter(class => class != @unending).map(class => "{class.name}")),
  }
}

fn model_chains(grammar: Grammar, word: Str, so_far: Chain) -> List<Chain> {
  start = so_far.last()?.end else 0
  if start == word.size {
    return if model_allows(grammar, word, so_far) { [so_far] } else { [] }
  }

  var chains = List<Chain>()
  for index, piece in grammar.pieces {
    for spelling in Set.of([piece.form] + piece.spelling_changes.map(change => change.written)) {
      if word[start..].starts_with(spelling) {
        span = Span { piece: index, start, end: start + spelling.size }
        chains.append(model_chains(grammar, word, so_far + [span]))
      }
    }
  }

  chains
}

fn model_allows(grammar: Grammar, word: Str, chain: Chain) -> Bool {
  pieces = chain.map(span => grammar.pieces[span.piece])
  for i in 1..pieces.size {
    if pieces[i].kind != :suffix { return false }
    if not grammar.links.has((pieces[i - 1].class, pieces[i].class)) { return false }
  }

  for i, span in chain {
    spellings = model_spellings(pieces[i], word[..span.start], pieces.get(i + 1)?.class else "")
    if not spellings.has(word[span.start..span.end]) { return false }
  }

  pieces[0].kind is :root | :name and grammar.endings.has(pieces[pieces.size - 1].class)
}

fn model_spellings(piece: Piece, before: Str, next_class: Str) -> List<Text> {
  var spellings = List<Text>(), keeps_form = true
  for change in piece.spelling_changes {
    if change.before_class is some(class) and class != next_class { continue }
    if change.after.size > 0 and change.after.all(end => not before.ends_with(end)) { continue }
    spellings.push(change.written)
    keeps_form = keeps_form and change.is_optional
  }

  if keeps_form { spellings.push(piece.form) }
  spellings
}

test "the search agrees with a plain model, and refuses only past its limit" (made: MadeGrammar) {
  grammar = made.build()
  for word in ["a", "ñ", "aa", "añ", "ñaa", "aaa", "aña", "aañ", "aaaa", "añañ"] {
    expected = model_chains(grammar, word, [])
    size = expected.sum(chain => chain.size)
    found = find(grammar, word, size)
    expect found.size == expected.size and Set.of(found) == Set.of(expected)
    if size > 0 {
      expect find(grammar, word, size - 1) fails TooManyReadings {}
    }
  }
}

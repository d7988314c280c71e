import ./grammar { Kind, Piece }

fn piece(kind: Kind, form: Str, class: Str) -> Piece {
  Piece { id: 0, kind, form, class, explanation: "" }
}

fn nouns() -> Grammar {
  Grammar {
    variety: "cusco",
    pieces: [
      piece(:root, "wasi", "noun"),
      piece(:root, "riku", "verb"),
      piece(:suffix, "n", "owner"),
      piece(:suffix, "nku", "owner"),
      piece(:suffix, "kuna", "plural"),
      piece(:suffix, "na", "mood"),
      piece(:suffix, "pi", "case"),
    ],
    links: Set.of([
      ("noun", "owner"),
      ("owner", "plural"),
      ("owner", "mood"),
      ("noun", "case"),
      ("plural", "case"),
    ]),
    endings: Set.of(["noun", "owner", "plural", "mood", "case"]),
  }
}

fn splits(grammar: Grammar, word: Str) -> List<Text> {
  find(grammar, word, 1000)
    .map(chain => chain.map(span => word[span.start..span.end]).join("-"))
    .sorted()
}

test "a word is split in every way that the links allow" {
  expect splits(nouns(), "wasi") == ["wasi"]
  expect splits(nouns(), "wasinkunapi") == ["wasi-n-kuna-pi"]
  expect splits(nouns(), "wasinkuna") == ["wasi-n-kuna", "wasi-nku-na"]
}

test "a word that can't be completed has no chain" {
  // Letters left over, a suffix cut short, no link, no root, two roots, no ending and no letters.
  expect splits(nouns(), each("wasipix", "wasip", "wasipin", "pi", "wasiwasi", "riku", ""))
    .is_empty()
}

fn looping() -> Grammar {
  Grammar {
    variety: "looping",
    pieces: [piece(:root, "k", "any"), piece(:suffix, "a", "any"), piece(:suffix, "aa", "any")],
    links: Set.of([("any", "any")]),
    endings: Set.of(["any"]),
  }
}

test "countless dead ends don't make a word slow, or too ambiguous" {
  expect find(looping(), "k" + "a".repeat(98) + "x", 10).is_empty()
  expect find(looping(), "x" + "a".repeat(99), 10).is_empty()
}

test "countless readings are refused, and not cut short" {
  expect find(looping(), "k" + "a".repeat(99), 20_000) fails TooManyReadings {}
}

// ## A plain model
// It tries every piece at every place, and only judges a chain once the word is used up.

table Sound | text: Str {
  a         | "a"
  n         | "ñ"
  aa        | "aa"
  an        | "añ"
}

type Class = x | y
data MadePiece { kind: Kind, form: Sound, class: Class }
type MadePieces = List<MadePiece> where it.size <= 6

// It lists what's forbidden, so that a small input allows a lot.
data MadeGrammar { pieces: MadePieces, unlinked: (Class, Class)?, unending: Class? }

fn MadeGrammar.build(self) -> Grammar {
  var links = Set<(Text, Text)>()
  for first in Class.all {
    for next in Class.all {
      if @unlinked != (first, next) { links.add((first.name, next.name)) }
    }
  }

  Grammar {
    variety: "made",
    pieces: [piece(:root, "a", "x")]
      + @pieces.map(made => piece(made.kind, made.form.text, made.class.name)),
    links,
    endings: Set.of(Class.all.filter(class => class != @unending).map(class => "{class.name}")),
  }
}

fn model_chains(grammar: Grammar, word: Str, so_far: Chain) -> List<Chain> {
  start = so_far.last()?.end else 0
  if start == word.size {
    return if model_allows(grammar, so_far) { [so_far] } else { [] }
  }

  var chains = List<Chain>()
  for index, piece in grammar.pieces {
    if word[start..].starts_with(piece.form) {
      span = Span { piece: index, start, end: start + piece.form.size }
      chains.append(model_chains(grammar, word, so_far + [span]))
    }
  }

  chains
}

fn model_allows(grammar: Grammar, chain: Chain) -> Bool {
  pieces = chain.map(span => grammar.pieces[span.piece])
  for i in 1..pieces.size {
    if pieces[i].kind != :suffix { return false }
    if not grammar.links.has((pieces[i - 1].class, pieces[i].class)) { return false }
  }

  pieces[0].kind == :root and grammar.endings.has(pieces[pieces.size - 1].class)
}

test "the search agrees with a plain model, and refuses only past its limit" (made: MadeGrammar) {
  grammar = made.build()
  for word in ["a", "ñ", "aa", "añ", "ñaa", "aaa", "aña", "aañ", "aaaa", "añañ"] {
    expected = model_chains(grammar, word, [])
    size = expected.sum(chain => chain.size)
    found = find(grammar, word, size)
    expect found.size == expected.size and Set.of(found) == Set.of(expected)
    if size > 0 {
      expect find(grammar, word, size - 1) fails TooManyReadings {}
    }
  }
}

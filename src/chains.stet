// Finds every way to take a word apart by one variety's rules.
//
// Links may loop and pieces may sound alike, so there can be astronomically many ways to begin a
// word that can't be completed. The search therefore first works back from the end of the word, to
// find the spans that can lead there. It then follows only those, and never meets a dead end.
import ./grammar { Grammar, Place }

// Says that the word's bytes from `start` to `end` are the grammar's piece at the index `piece`.
pub data Span { piece: Size, start: Size, end: Size }

// A root and its suffixes, in order.
pub type Chain = List<Span>

pub data TooManyReadings {}

// Returns all of the word's chains, or fails if they have more than `max_spans` between them.
pub fn find(grammar: Grammar, word: Str, max_spans: Int) -> List<Chain> {
  live = live_spans(grammar, word)
  var done = List<Chain>(), growing: List<Chain> = live[0].map(span => [span])
  var span_count = growing.size

  while growing.pop() is some(chain) {
    // Every chain that's growing will be completed, so the count can only rise.
    if span_count > max_spans { fail TooManyReadings {} }

    last = chain[chain.size - 1]
    if last.end == word.size {
      done.push(chain)
      continue
    }

    span_count -= chain.size
    for next in live[last.end] {
      if fits(grammar, word, last, next) {
        growing.push(chain + [next])
        span_count += chain.size + 1
      }
    }
  }

  done
}

// Returns, for each position in the word, the spans that start there and can lead to its end.
fn live_spans(grammar: Grammar, word: Str) -> List<List<Span>> {
  var live = List.filled(word.size + 1, List<Span>())
  for start in reverse 0..word.size {
    live[start] = spans_at(grammar, word, start).filter(span => {
      if span.end == word.size { return fits(grammar, word, span, none) }
      live[span.end].any(next => fits(grammar, word, span, next))
    })
  }

  live
}

// Returns the roots that the word begins with, or the suffixes that it has at a later position.
fn spans_at(grammar: Grammar, word: Str, start: Size) -> List<Span> {
  var spans = List<Span>()
  for index, piece in grammar.pieces {
    if (piece.kind is :root) != (start == 0) { continue }
    for spelling in piece.spellings() {
      if not spelling.is_empty() and word.bytes[start..].starts_with(spelling) {
        spans.push(Span { piece: index, start, end: start + spelling.size })
      }
    }
  }

  spans
}

// Says whether a span may come before `next`, which is none at the end of the word.
fn fits(grammar: Grammar, word: Str, span: Span, next: Span?) -> Bool {
  piece = grammar.pieces[span.piece]
  place = place_of(grammar, word, span, next)
  grammar.allows(piece.class, place.next_class)
    and piece.is_written(word.bytes[span.start..span.end], place)
}

pub fn place_of(grammar: Grammar, word: Str, span: Span, next: Span?) -> Place {
  Place {
    preceding: word.bytes[..span.start],
    next_class: next.map(follower => grammar.pieces[follower.piece].class),
  }
}

// Cuts a passage into its words and the gaps between them.

// A word or a gap, exactly as it was typed.
pub data Segment { text: Text, is_gap: Bool }

// The colon and the apostrophe aren't here, since they're letters. Nor is the hyphen, so a word
// that has one is refused, and its halves aren't read as if they were words.
fn is_separator(char: Char) -> Bool {
  char.is_space()
    or char is '.' | ',' | ';' | '!' | '?' | '¿' | '¡' | '…' | '–' | '—'
    or char is '"' | '“' | '”' | '«' | '»' | '(' | ')' | '[' | ']'
}

// Returns each longest run of separators, and each longest run of anything else, in order.
pub fn split(text: Str) -> List<Segment> {
  claim result.flat_map(segment => segment.text.bytes) == text.bytes
  claim every segment in result { not segment.text.is_empty() }
  claim every i in 1..result.size { result[i - 1].is_gap != result[i].is_gap }

  var segments = List<Segment>()
  for char in text.chars {
    invariant segments.flat_map(segment => segment.text.bytes) + _rest.bytes == text.bytes

    is_gap = is_separator(char)
    if segments.last()?.is_gap != is_gap { segments.push(Segment { text: "", is_gap }) }
    segments[segments.size - 1].text.push_char(char)
  }

  segments
}

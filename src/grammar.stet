// One variety's rules, and the questions that the search asks of them.
import json { Json }
import sql { Row }

// A name is a root that a colleague gave for one passage. Seniors enter the others.
pub type Kind = root | suffix | name
pub Kind is Json
pub Kind is Row

pub data Piece is Json {
  id: Int?,  // A name has none.
  kind: Kind,
  form: Text,
  class: Text,  // Links are between classes, so a new root needs none of its own.
  explanation: Text,
  meanings: List<Meaning> = [],
  spelling_changes: List<SpellingChange> = [],
}

// What a piece says on one point, such as that the "evidence" is "firsthand".
pub data Meaning is Json, Row { distinction: Text, value: Text }

// Another way to write a piece, as -mi is written -n after a vowel.
pub data SpellingChange is Json, Row {
  written: Text,
  after: List<Text> = [],  // The word so far has to end with one of these, if there are any.
  before_class: Text? = none,
  is_optional: Bool = false,  // If it is, the piece's own form is right there too.
  explanation: Text = "",
}

// What's around a piece: the letters before it, and the next piece's class, if there is one.
pub data Place { preceding: [u8], next_class: Text? }

pub fn SpellingChange.applies(self, place: Place) -> Bool {
  (@after.is_empty() or @after.any(letters => place.preceding.ends_with(letters)))
    and (@before_class is none or @before_class == place.next_class)
}

// Says whether a piece may be written with these letters at a place.
pub fn Piece.is_written(self, written: [u8], place: Place) -> Bool {
  claim result == is_spelled(self, written, place.preceding, place.next_class)

  if @spelling_changes.any(change => change.written.bytes == written and change.applies(place)) {
    return true
  }

  @form.bytes == written
    and not @spelling_changes.any(change => not change.is_optional and change.applies(place))
}

// Returns each way that a piece is ever written, once.
pub fn Piece.spellings(self) -> List<Text> {
  claim result.has(@form), every change in @spelling_changes { result.has(change.written) }
  claim result.all_distinct(spelling => spelling)

  var spellings: List<Text> = [@form]
  for change in @spelling_changes { spellings.push_unique(change.written) }
  spellings
}

pub data Grammar {
  variety: Text,
  pieces: List<Piece>,
  links: Set<(Text, Text)>,         // Each has a class, and then a class that may follow it.
  endings: Set<Text>,               // The classes that may end a word.
  name_classes: Set<Text> = Set(),  // The classes that take names.
}

// `next` is the class of the following piece, or none at the end of the word.
pub fn Grammar.allows(self, class: Text, next: Text?) -> Bool {
  if next is some(follower) { @links.has((class, follower)) } else { @endings.has(class) }
}

// ## What right spelling is
// For claims. The code above doesn't use these, so a slip there can't change them too.

pub spec fn is_spelled(piece: Piece, written: [u8], preceding: [u8], next_class: Text?) -> Bool {
  by_change = any change in piece.spelling_changes {
    is_called_for(change, preceding, next_class) and written == change.written.bytes
  }

  keeps_form = every change in piece.spelling_changes {
    if is_called_for(change, preceding, next_class) { change.is_optional }
  }

  by_change or (keeps_form and written == piece.form.bytes)
}

// A piece that's written as its form has no note. Any other has the explanation of one of its own
// changes, which gives those letters and is called for at that place.
pub spec fn is_right_note(
  note: Text?,
  piece: Piece,
  written: [u8],
  preceding: [u8],
  next_class: Text?,
) -> Bool {
  if written == piece.form.bytes { return note is none }
  any change in piece.spelling_changes {
    is_called_for(change, preceding, next_class)
      and written == change.written.bytes
      and note == change.explanation
  }
}

spec fn is_called_for(change: SpellingChange, preceding: [u8], next_class: Text?) -> Bool {
  if change.before_class is some(class) and next_class != class { return false }
  change.after.size == 0 or any letters in change.after {
    letters.size <= preceding.size and preceding[preceding.size - letters.size..] == letters.bytes
  }
}

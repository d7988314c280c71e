// One variety's rules, and the questions that the search asks of them.
import json { Json }
import sql { Row }

pub type Kind = root | suffix
pub Kind is Json
pub Kind is Row

pub data Piece is Json {
  id: Int,
  kind: Kind,
  form: Text,
  class: Text,  // Links are between classes, so a new root needs none of its own.
  explanation: Text,
}

pub data Grammar {
  variety: Text,
  pieces: List<Piece>,
  links: Set<(Text, Text)>,  // Each has a class, and then a class that may follow it.
  endings: Set<Text>,        // The classes that may end a word.
}

// `next` is the class of the following piece, or none at the end of the word.
pub fn Grammar.allows(self, class: Text, next: Text?) -> Bool {
  if next is some(follower) { @links.has((class, follower)) } else { @endings.has(class) }
}

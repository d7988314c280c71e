// The labels and descriptions that seniors give to things.

// What a variety, a class, a distinction or a meaning's value is called. It may go in a path, and
// has only one spelling, so that "Cusco" and "cusco" can't both exist.
pub type Label = Text where is_label(it), "must be 1 to 60 of a-z, 0-9 and -"

fn is_label(text: Str) -> Bool {
  1 <= text.size <= 60 and text.bytes.all(byte => byte is 'a'..='z' | '0'..='9' | '-')
}

pub type Description = Text
  where not it.is_blank() and it.char_count() <= 300, "must have 1 to 300 characters"

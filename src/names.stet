// The names and descriptions that seniors give to things.

// A name goes in paths, and has only one spelling, so that "Cusco" and "cusco" can't both exist.
pub type Name = Text where is_name(it), "must be 1 to 60 of a-z, 0-9 and -"

fn is_name(text: Str) -> Bool {
  1 <= text.size <= 60 and text.bytes.all(byte => byte is 'a'..='z' | '0'..='9' | '-')
}

pub type Description = Text
  where not it.is_blank() and it.char_count() <= 300, "must have 1 to 300 characters"

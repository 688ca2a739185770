// Inputs that several routes share.
import unicode

// A name, a title or an address.
pub type Name = Text
  where it.char_count() <= 200 and not unicode.trim(it).is_empty(), "must be 1 to 200 characters"

// What a letter or a draft may hold. The page and the server both go by this.
import calls
import unicode

pub const max_letter = 10_000

// The space at each end has been trimmed.
pub type Words = Text where it.char_count() <= max_letter

pub fn length_of(typed: Str) -> Int { unicode.trim(typed).char_count() }

pub fn draft_from(typed: Str) -> Words {
  Words.of(unicode.trim(typed)) else fail calls.invalid("Keep your letter to 10,000 characters.")
}

pub fn letter_from(typed: Str) -> Words {
  words = draft_from(typed)
  if words.is_empty() { fail calls.invalid("Write something before you send it.") }
  words
}

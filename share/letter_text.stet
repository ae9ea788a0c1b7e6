// What a letter or a draft may hold, and the refusals that both the page and the server give.
import calls
import unicode

pub const max_letter = 10_000

// The space at each end has been trimmed.
pub type Words = Text where it.char_count() <= max_letter

pub fn length_of(typed: Str) -> Int { unicode.trim(typed).char_count() }

pub fn draft_from(typed: Str) -> Words {
  Words.of(unicode.trim(typed)) else fail calls.invalid("Keep your letter to 10,000 characters.")
}

pub fn letter_from(typed: Str) -> Words {
  words = draft_from(typed)
  if words.is_empty() { fail calls.invalid("Write something before you send it.") }
  words
}

pub fn too_soon(them: Str, until: Str) -> Text {
  "This hasn't been sent. {wait_notice(them, until)}"
}

pub fn wait_notice(them: Str, until: Str) -> Text {
  "You can send another letter on {until}, or sooner if {them} writes."
}

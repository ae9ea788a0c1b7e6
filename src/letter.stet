// Letters and drafts, as they're saved.
import ../share/letter_text { Words }

// Someone who has no draft has a blank one. Each change adds one to the revision, by which a screen
// that's out of date is known, even if the draft has gone back to what that screen shows.
pub data SavedDraft { words: Words = "", revision: u64 = 0 }

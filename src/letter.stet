// Letters and drafts, as they're saved.
import server/private_rows { Private }
import ../share/letter_text { Words }

// One person's copy of a letter, who is the owner of its words. The writer's is never sealed.
pub data Letter { writer_id: Text, sent_at: Moment, is_sealed: Bool, words: Private<Words> }

// The latest letter in a connection. It's kept apart from the copies, since those can be removed.
// Each connection numbers its own letters from 1, so a number tells nobody of any others.
pub data LastLetter { number: Int, writer_id: Text, sent_at: Moment }

// Someone who has no draft has a blank one. Each change adds one to the revision, by which a screen
// that's out of date is known, even if the draft has gone back to what that screen shows.
pub data SavedDraft { words: Words = "", revision: u64 = 0 }

// Returns when this person may send another, or none if they needn't wait.
pub fn wait_after(last: LastLetter?, person_id: Str, now: Moment) -> Moment? {
  sent = try last
  until = sent.sent_at + 24h * 7
  if sent.writer_id == person_id and now < until { until } else { none }
}

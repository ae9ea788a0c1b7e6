// Writing, sending and reading letters.
import calls
import server/backend { User }
import ../share/letter_text { Words }
import ./letter { SavedDraft }
import ./state { Seat, State }

// ## Drafts

// The page is sent the draft as it's saved. It sends back what's in the box, with the revision of
// the draft that this began from.
pub data Writing { words: Text, revision: u64 }

export query draft(user: User, db: State, id: Text) -> Writing {
  saved = db.own_draft(db.seat(user, id))
  Writing { words: saved.words, revision: saved.revision }
}

// A blank one discards the draft, which is all that can be done after a leaving or a closing.
export mutation save_draft(user: User, edit db: State, id: Text, writing: Writing) {
  seat = db.seat(user, id)
  if seat.stage() is :invited { fail calls.forbidden("Agree to take part before you write.") }
  words = letter_text.draft_from(writing.words)
  if not words.is_empty() { seat.check_open() }
  replace_draft(edit db, seat, writing.revision, words)
}

fn replace_draft(edit db: State, seat: Seat, began_from: u64, words: Words) {
  revision = db.own_draft(seat).revision
  if began_from != revision {
    message = "Your draft has changed on another screen since, so please look at that first."
    fail calls.invalid(message).with_code("newer_draft")
  }

  db.put_own_draft(seat, SavedDraft { words, revision: revision +% 1 })
}

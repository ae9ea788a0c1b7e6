// Writing, sending and reading letters.
import calls
import time
import server/backend { Tx, User }
import ../share/letter_text { Words }
import ./letter { SavedDraft }
import ./nudges
import ./state { Seat, State }

// ## Drafts

// Some words, and the revision of the draft that they began from.
pub data Writing { words: Text, revision: u64 }

export query draft(user: User, db: State, id: Text) -> Writing {
  saved = db.own_draft(db.seat(user, id))
  Writing { words: saved.words, revision: saved.revision }
}

// A blank one discards the draft, which is all that can be done after a leaving or a closing.
export mutation save_draft(user: User, edit db: State, edit tx: Tx, id: Text, writing: Writing) {
  seat = db.seat(user, id)
  if seat.stage() is :invited { fail calls.forbidden("Agree to take part before you write.") }
  words = letter_text.draft_from(writing.words)
  if words.is_empty() { tx.allow_when_full() } else { seat.check_open() }
  replace_draft(edit db, seat, writing.revision, words)
  if not words.is_empty() and not db.has_room() {
    fail no_room("There's no room for drafts just now, so this hasn't been saved.")
  }
}

fn no_room(message: Str) -> calls.CallError { calls.forbidden(message).with_code("no_room") }

fn replace_draft(edit db: State, seat: Seat, began_from: u64, words: Words) {
  revision = db.own_draft(seat).revision
  if began_from != revision {
    message = "Your draft has changed on another screen since, so please look at that first."
    fail calls.invalid(message).with_code("newer_draft")
  }

  db.put_own_draft(seat, SavedDraft { words, revision: revision +% 1 })
}

// ## Sending

// Quiet has one refusal, so that it can't show what made it so. Clearing the draft changes its
// revision, so the same send is never accepted twice.
export mutation send(user: User, edit db: State, edit tx: Tx, id: Text, writing: Writing) {
  seat = db.seat(user, id)
  if db.together(seat, tx.now).level is :quiet {
    fail calls.forbidden("It's quiet for now, so this hasn't been sent.")
  }

  if db.waits_until(seat, tx.now) is some(until) {
    message = letter_text.too_soon(seat.their_name(), in_utc(until))
    fail calls.forbidden(message).with_code("too_soon")
  }

  replace_draft(edit db, seat, writing.revision, "")
  words = letter_text.letter_from(writing.words)
  if not db.has_room() {
    fail no_room("There's no room for more letters just now, so this hasn't been sent.")
  }

  db.deliver(seat, words, tx.now)
  nudges.queue(db, edit tx, seat.their_id())
}

// The server doesn't know anyone's time zone, so the page puts this in theirs.
fn in_utc(at: Moment) -> Text {
  (day, clock) = (time.date(at), time.time_of_day(at))
  month = time.month_names[day.month - 1]
  "{month} {day.day}, {day.year} at {clock.hour.zero_pad(2)}:{clock.minute.zero_pad(2)} UTC"
}

// ## Reading

pub type Envelope = state.Envelope

// `total` also counts those that are too old to be listed.
pub data Letters { envelopes: List<Envelope>, total: Int }

const listed_at_first = 10

// The newest comes first. No words are in it, so that it stays small.
export query list(user: User, db: State, id: Text, wants_all: Bool) -> Letters {
  seat = db.seat(user, id)
  numbers = db.own_letter_numbers(seat)
  count = if wants_all { numbers.size } else { min(numbers.size, listed_at_first) }
  Letters {
    envelopes: numbers[..count].filter_map(number => db.own_envelope(seat, number)),
    total: numbers.size,
  }
}

export query read(user: User, db: State, id: Text, number: Int) -> Text {
  db.own_words(db.seat(user, id), number)
}

export mutation open(user: User, edit db: State, edit tx: Tx, id: Text, number: Int) {
  tx.allow_when_full()
  db.open_own_letter(db.seat(user, id), number)
}

// A letter never changes and its number is never used again, so no screen is too old for this.
export mutation remove(user: User, edit db: State, edit tx: Tx, id: Text, number: Int) {
  tx.allow_when_full()
  db.remove_own_letter(db.seat(user, id), number)
}

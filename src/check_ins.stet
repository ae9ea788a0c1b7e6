// Saying what you'd welcome. The other person's answer decides only whether they're emailed, so no
// reply or refusal can give it away.
import calls { Edit }
import unicode
import server/backend { Tx, User }
import server/store
import ./answer { Reassurance }
import ./pace
import ./state { State }

pub type Choice = answer.Choice

// What the form starts from.
export query latest(user: User, db: State, id: Text) -> Choice {
  seat = db.seat(user, id)
  seat.check_open()
  db.own_form(seat)
}

// This takes an Edit, so that a form that's out of date is refused (see forms.stet).
// Sending the same choice again renews it.
export mutation check_in(
  user: User,
  edit db: State,
  edit tx: Tx,
  id: Text,
  change: Edit<Choice>,
) -> Choice {
  // These are the store's checks on itself, which queuing an email goes through.
  claim never panics except [
    bytes.slipped,
    snap.check_all_applied,
    snap.Leaf.check_counts,
    store.panic_key_has_wrong_type,
    store.panic_missing_row,
    store.panic_no_open_store,
    store.panic_too_many_rows,
    store.stop_on_bad_row,
  ]

  tx.allow_when_full()
  seat = db.seat(user, id)
  seat.check_open()
  var choice = change.over(db.own_form(seat))
  choice.reassurance = Reassurance.of(unicode.trim(choice.reassurance)) else panic("it's no longer")
  lapses_at = tx.now + choice.ask_again.length()
  saved = db.put_own_answer(edit tx, seat, choice, lapses_at)
  db.remind_at(seat, lapses_at - pace.notice)
  saved
}

// However out of date the screen is, this is never refused for it.
export mutation step_back(user: User, edit db: State, edit tx: Tx, id: Text) {
  // These are the store's checks on itself, which queuing an email goes through.
  claim never panics except [
    bytes.slipped,
    snap.check_all_applied,
    snap.Leaf.check_counts,
    store.panic_key_has_wrong_type,
    store.panic_missing_row,
    store.panic_no_open_store,
    store.panic_too_many_rows,
    store.stop_on_bad_row,
  ]

  claim Tx.allow_when_full called

  tx.allow_when_full()
  db.step_back(edit tx, db.seat(user, id))
}

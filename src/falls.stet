// Emailing someone when the level that they share falls with the other person's answer. Every such
// fall sends the same email. If a lapse or a leaving sent none, quiet with no email would give it
// away.
part of state

// Saves this person's answer, or erases it. Only forms.stet calls this.
fn State.set_answer(edit self, edit tx: Tx, seat: Seat, given: Answer?) {
  claim identical(self, State { ..old self, answers: @answers, lapses: @lapses })

  claim every key: (Text, Text) {
    is_theirs = key.0 == seat.id and key.1 == seat.own_id()
    identical(@answers.row(key), if is_theirs { given } else { (old @answers).row(key) })
  }

  key: (Text, Text) = (seat.id, seat.own_id())

  // The job can run late, and a lapse has to be judged by the answers that stood at the time.
  @notice_lapse(edit tx, key)
  @notice_lapse(edit tx, (seat.id, seat.their_id()))

  was = @together(seat, tx.now).level
  if given is some(it) {
    @answers.put(key, it)
    @lapses.put(key, it.lapses_at)
  } else {
    @answers.remove(key)
  }

  @email_if_below(edit tx, seat, was, tx.now)
}

// This goes by the shared level alone. An email for any gentler answer would show that the old one
// had been higher than its reader's.
fn State.email_if_below(self, edit tx: Tx, seat: Seat, was: Level, at: Moment) {
  if not was.is_at_most(@together(seat, at).level) { nudges.queue(self, edit tx, seat.their_id()) }
}

// ## Lapses

pub fn State.lapse_times(self) -> store.Times<(Text, Text)> { @lapses.times(it => it.due) }

// `key` is a connection's id and a person's. This acts once, and not until their answer has
// lapsed.
pub fn State.notice_lapse(edit self, edit tx: Tx, key: (Text, Text)) {
  at = @lapses.get(key) else return
  if not pace.has_lapsed(at, tx.now) { return }
  @lapses.remove(key)
  seat = @find_seat(key.1, key.0) else return
  @email_if_below(edit tx, seat, @together(seat, at - 1ms).level, at)
}

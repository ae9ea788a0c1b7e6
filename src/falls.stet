// Emailing someone when the level that they share falls with the other person's answer.
part of state

// This goes by the shared level alone. An email for any gentler choice would show that the old one
// had been higher than its reader's.
fn State.set_answer(edit self, edit tx: Tx, seat: Seat, given: Answer) {
  was = @together(seat, tx.now).level
  @answers.put((seat.id, seat.own_id()), given)
  has_fallen = not was.is_at_most(@together(seat, tx.now).level)
  if has_fallen { nudges.queue(self, edit tx, seat.their_id()) }
}

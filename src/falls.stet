// Emailing someone when the level that they share falls with the other person's answer. Every
// such fall sends the same email. If a leaving sent none, quiet with no email would give it away.
part of state

// Saves this person's answer, or erases it. The email goes by the shared level alone, since one for
// any gentler choice would show that the old one had been higher than its reader's.
fn State.set_answer(edit self, edit tx: Tx, seat: Seat, given: Answer?) {
  was = @together(seat, tx.now).level
  key: (Text, Text) = (seat.id, seat.own_id())
  if given is some(it) { @answers.put(key, it) } else { @answers.remove(key) }
  has_fallen = not was.is_at_most(@together(seat, tx.now).level)
  if has_fallen { nudges.queue(self, edit tx, seat.their_id()) }
}

// The proof that a full store can still take the writes that matter most, from its reserve.
part of state

// Each write that asks for less or makes room.
pub type ReserveWrite =
  | check_in(change: Edit<Choice>)
  | step_back
  | ask_to_talk
  | leave
  | turn_emails_off
  | open(number: Int)
  | remove(number: Int)
  | discard(revision: u64)

pub fn uses_the_reserve(edit db: State, user: User, edit tx: Tx, id: Text, write: ReserveWrite) {
  claim if succeeds { Tx.allow_when_full called }

  match write {
    :check_in(change) => _ = check_ins.check_in(user, edit db, edit tx, id, change)
    :step_back => check_ins.step_back(user, edit db, edit tx, id)
    :ask_to_talk => connections.ask_to_talk(user, edit db, edit tx, id)
    :leave => connections.leave(user, edit db, edit tx, id)
    :turn_emails_off => nudges.set_wanted(user, edit db, edit tx, false)
    :open(number) => make_letter_write(user, edit db, edit tx, id, :open(number))
    :remove(number) => make_letter_write(user, edit db, edit tx, id, :remove(number))
    :discard(revision) =>
      make_letter_write(user, edit db, edit tx, id, :save_draft(Writing { words: "", revision }))
  }
}

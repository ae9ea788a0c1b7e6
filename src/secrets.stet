// Proofs about what an adoptee or a relative can't find out. Each makes two versions of any saved
// data, which differ in a secret, and shows that any `Call` gets the same reply in both.
part of state

// Two answers that the other person might have given, with the same reassurance in each.
pub data Either { one: OpenedAnswer?, other: OpenedAnswer? }
  where reassurance_in(one) == reassurance_in(other)

// I can't tell one answer that's at least as high as mine from another.
pub fn hides_a_higher_choice(
  edit db: State,
  user: User,
  tx: Tx,
  call: Call,
  id: Text,
  mine: OpenedAnswer?,
  theirs: Either,
) -> ProofOnly<Bool> fails nothing {
  claim result

  my_level = level_at(mine, tx.now)
  if not my_level.is_at_most(level_at(theirs.one, tx.now)) { return proof_only(true) }
  if not my_level.is_at_most(level_at(theirs.other, tx.now)) { return proof_only(true) }
  their_id = other_than(user, db.connections.get(id) else return proof_only(true))
  db.suppose(id, user.id, mine)
  one = db.with_answer(id, their_id, theirs.one)
  other = db.with_answer(id, their_id, theirs.other)
  looks_the_same(one, other, user, tx, call)
}

// I can't tell whether the other person chose quiet, let their answer lapse or hasn't answered.
pub fn hides_a_lapse(
  db: State,
  user: User,
  tx: Tx,
  call: Call,
  id: Text,
  theirs: Either,
) -> ProofOnly<Bool> fails nothing {
  claim result

  if level_at(theirs.one, tx.now) != :quiet or level_at(theirs.other, tx.now) != :quiet {
    return proof_only(true)
  }

  their_id = other_than(user, db.connections.get(id) else return proof_only(true))
  one = db.with_answer(id, their_id, theirs.one)
  other = db.with_answer(id, their_id, theirs.other)
  looks_the_same(one, other, user, tx, call)
}

// I can't tell that someone else has stepped back while they had no answer.
pub fn hides_a_step_back_from_nothing(
  edit db: State,
  user: User,
  tx: Tx,
  call: Call,
  id: Text,
  stepper: User,
  edit steppers_tx: Tx,
) -> ProofOnly<Bool> fails nothing {
  claim result

  if stepper.id == user.id or db.answers.has((id, stepper.id)) { return proof_only(true) }
  was = copy db
  check_ins.step_back(stepper, edit db, edit steppers_tx, id) catch _ { return proof_only(true) }
  looks_the_same(was, db, user, tx, call)
}

// A connection that I'm not in, and the answers in it, make no difference to me.
pub fn hides_other_connections(
  db: State,
  user: User,
  tx: Tx,
  call: Call,
  id: Text,
  added: Connection,
  adoptees: OpenedAnswer?,
  relatives: OpenedAnswer?,
) -> ProofOnly<Bool> fails nothing {
  claim result

  if db.connections.has(id) or added.adoptee.id == user.id or added.relative.id == user.id {
    return proof_only(true)
  }

  other = db.with_connection(id, added)
    .with_answer(id, added.adoptee.id, adoptees)
    .with_answer(id, added.relative.id, relatives)
  looks_the_same(db, other, user, tx, call)
}

// An adoptee can't tell that a relative has been invited, or has said no.
pub fn hides_an_invitation(
  db: State,
  user: User,
  tx: Tx,
  call: Call,
  id: Text,
  added: Connection,
) -> ProofOnly<Bool> fails nothing {
  claim result

  if db.connections.has(id) or added.adoptee.id != user.id or added.agreed_at is not none {
    return proof_only(true)
  }

  looks_the_same(db, db.with_connection(id, added), user, tx, call)
}

// I can't tell the other person's email address, or whether they've asked to talk or been talked
// to.
pub fn hides_their_details(
  db: State,
  user: User,
  tx: Tx,
  call: Call,
  id: Text,
  email: Text,
  asked_to_talk_at: Moment?,
  talked_at: Moment?,
) -> ProofOnly<Bool> fails nothing {
  claim result

  var saved = db.connections.get(id) else return proof_only(true)
  side: Side = if saved.adoptee.id == user.id { :relative } else { :adoptee }
  saved.party(side) = Party { ..saved.party(side), email, asked_to_talk_at, talked_at }
  looks_the_same(db, db.with_connection(id, saved), user, tx, call)
}

// I can't tell whether anyone else has turned their emails off, even by a write that emails them.
pub fn hides_email_preferences(
  db: State,
  user: User,
  tx: Tx,
  call: Call,
  person_id: Text,
) -> ProofOnly<Bool> fails nothing {
  claim result

  if person_id == user.id { return proof_only(true) }
  looks_the_same(db, db.with_emails_off(person_id), user, tx, call)
}

// A relative can't tell what the intermediary wrote as their relationship to the adoptee.
pub fn hides_the_relationship(
  db: State,
  user: User,
  tx: Tx,
  call: Call,
  id: Text,
  relationship: Relationship,
) -> ProofOnly<Bool> fails nothing {
  claim result

  saved = db.connections.get(id) else return proof_only(true)
  if saved.relative.id != user.id { return proof_only(true) }
  looks_the_same(db, db.with_connection(id, Connection { ..saved, relationship }), user, tx, call)
}

// I can't tell that the other person has left, and not just gone quiet without a reassurance.
pub fn hides_a_leaving(
  edit db: State,
  user: User,
  tx: Tx,
  call: Call,
  id: Text,
  leaver: User,
  edit leavers_tx: Tx,
  quiet: OpenedAnswer?,
) -> ProofOnly<Bool> fails nothing {
  claim result

  if leaver.id == user.id or level_at(quiet, tx.now) != :quiet or reassurance_in(quiet) != "" {
    return proof_only(true)
  }

  saved = db.connections.get(id) else return proof_only(true)
  if not saved.is_open_to(leaver.id) { return proof_only(true) }

  stayed = db.with_answer(id, leaver.id, quiet)
  connections.leave(leaver, edit db, edit leavers_tx, id) catch _ { return proof_only(true) }
  looks_the_same(stayed, db, user, tx, call)
}

// Nor can I tell that their account has been disabled, or enabled again. Disabling also erases
// their answer, which `hides_a_lapse` covers.
pub fn hides_a_disabled_account(
  db: State,
  user: User,
  tx: Tx,
  call: Call,
  person_id: Text,
  change: AccountChange,
) -> ProofOnly<Bool> fails nothing {
  claim result

  looks_the_same(db, db.with_account_change(person_id, change), user, tx, call)
}

// I can't tell that anyone else has saved a draft, or opened or removed a letter. Nor can I tell
// that they've sent one, unless it's in a connection of mine. The room that it takes is counted
// after the export returns, so this leaves out whether there's any left.
pub fn hides_what_others_do_with_letters(
  edit db: State,
  user: User,
  tx: Tx,
  call: Call,
  id: Text,
  writer: User,
  edit writers_tx: Tx,
  write: LetterWrite,
) -> ProofOnly<Bool> fails nothing {
  claim result

  saved = db.connections.get(id) else return proof_only(true)
  is_mine = saved.adoptee.id == user.id or saved.relative.id == user.id
  if writer.id == user.id or (is_mine and write is :send(_)) { return proof_only(true) }

  was = copy db
  make_letter_write(writer, edit db, edit writers_tx, id, write) catch _ { return proof_only(true) }
  looks_the_same(was, db, user, tx, call)
}

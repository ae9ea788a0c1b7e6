// Proofs about what an intermediary is sent. They work as those in promises.stet do.
part of state

// This is none if it's refused.
fn case_for(db: State, staff: Staff, now: Now, id: Text) -> Case? {
  claim (result is not none) == (db.connections.row(id)?.intermediary_id == staff.id)
  claim if result is some(shown) { shown.id == id }

  caseload.one(staff, db, now, id) catch _ { return none }
}

// An intermediary's list has, once each, just what they'd be sent if they asked for every
// connection.
spec fn is_caseload_for(listed: [Case], db: State, staff: Staff, now: Now) -> Bool {
  has_no_more = every it in listed { identical(case_for(db, staff, now, it.id), some(it)) }
  has_each = every id: Text {
    if case_for(db, staff, now, id) is some(shown) {
      any it in listed { identical(it, shown) }
    }
  }

  has_no_more
    and has_each
    and listed.strictly_sorted((one, other) => db.comes_before(one.id, other.id))
}

fn caseload_for(db: State, staff: Staff, now: Now) -> List<Case>? {
  claim result is some(listed) and is_caseload_for(listed, db, staff, now)

  caseload.list(staff, db, now) catch _ { return none }
}

// My list has each connection that I look after once, and nobody else's.
pub fn lists_my_cases(db: State, staff: Staff, now: Now, id: Text) -> ProofOnly<Bool>
    fails nothing {
  claim result

  is_mine = db.connections.get(id)?.intermediary_id == staff.id
  listed = caseload_for(db, staff, now) else return proof_only(false)
  proof_only(listed.all_distinct(it => it.id) and is_mine == any it in listed { it.id == id })
}

// How this person appears on the intermediary's list.
fn listed_person(db: State, staff: Staff, now: Now, id: Text, side: Side) -> CasePerson? {
  claim identical(result, case_for(db, staff, now, id)
    .map(it => if side is :adoptee { it.adoptee } else { it.relative }))

  listed = try caseload_for(db, staff, now)
  found = try listed.first_where(it => it.id == id)
  if side is :adoptee { found.adoptee } else { found.relative }
}

fn is_raised(person: CasePerson, reason: concerns.Reason) -> Bool {
  person.concerns.any(it => it.reason == reason)
}

// Unless they're disabled, my list shows someone as lapsed just when their answer has, and raises
// that until there's been a conversation since, whatever else is raised.
pub fn raises_a_lapse(db: State, staff: Staff, now: Now, id: Text, side: Side) -> ProofOnly<Bool>
    fails nothing {
  claim result

  saved = db.connections.get(id) else return proof_only(true)
  person = if side is :adoptee { saved.adoptee } else { saved.relative }
  if saved.intermediary_id != staff.id or not saved.is_open_to(person.id) {
    return proof_only(true)
  }

  shown = listed_person(db, staff, now, id, side) else return proof_only(false)
  until = db.answers.get((id, person.id))?.lapses_at
  is_disabled = db.account_changes.get(person.id) is some(:disabled(_))
  if not is_disabled and until is some(at) and at <= now {
    is_settled = person.talked_at is some(talked_at) and talked_at >= at
    return proof_only(
      shown.name == person.name
        and shown.standing == :lapsed(at)
        and is_raised(shown, :lapsed) != is_settled
    )
  }

  proof_only(shown.standing is not :lapsed(_) and not is_raised(shown, :lapsed))
}

// The other person isn't told of these, so they rely on the intermediary's list.
pub fn raises_a_request_or_a_leaving(
  db: State,
  staff: Staff,
  now: Now,
  id: Text,
  side: Side,
) -> ProofOnly<Bool> fails nothing {
  claim result

  saved = db.connections.get(id) else return proof_only(true)
  if saved.intermediary_id != staff.id { return proof_only(true) }
  person = if side is :adoptee { saved.adoptee } else { saved.relative }
  shown = listed_person(db, staff, now, id, side) else return proof_only(false)
  has_asked = person.asked_to_talk_at is not none
  has_left = person.left_at is not none and saved.closed_at is none
  proof_only(is_raised(shown, :asked_to_talk) == has_asked and is_raised(shown, :left) == has_left)
}

// Someone who is disabled is shown and raised as that until the connection is closed, whatever has
// been noted. If they'd left, they're raised as that instead. Nobody else is said to be disabled.
pub fn raises_a_disabled_account(
  db: State,
  staff: Staff,
  now: Now,
  id: Text,
  side: Side,
) -> ProofOnly<Bool> fails nothing {
  claim result

  saved = db.connections.get(id) else return proof_only(true)
  if saved.intermediary_id != staff.id { return proof_only(true) }
  person = if side is :adoptee { saved.adoptee } else { saved.relative }
  shown = listed_person(db, staff, now, id, side) else return proof_only(false)
  is_disabled = db.account_changes.get(person.id) is some(:disabled(_))
  if is_disabled and saved.closed_at is none and person.left_at is none {
    return proof_only(
      shown.standing is :disabled(_)
        and is_raised(shown, :disabled)
        and shown.concerns.all(it => it.reason is :disabled | :asked_to_talk)
    )
  }

  proof_only(shown.standing is not :disabled(_) and not is_raised(shown, :disabled))
}

// The harm: an admin never takes someone out of a connection without its intermediary being
// prompted about them.
pub fn prompts_after_a_disabling(
  edit db: State,
  admin: Staff,
  edit tx: Tx,
  person_id: Text,
  staff: Staff,
  later: Now,
  id: Text,
  side: Side,
) -> ProofOnly<Bool> fails nothing {
  claim result

  people.set_disabled(admin, edit db, edit tx, person_id, true) catch _ { return proof_only(true) }
  prove db.account_changes.row(person_id) is some(:disabled(_))
  saved = db.connections.get(id) else return proof_only(true)
  person = if side is :adoptee { saved.adoptee } else { saved.relative }
  if person.id != person_id or saved.intermediary_id != staff.id or saved.closed_at is not none {
    return proof_only(true)
  }

  shown = listed_person(db, staff, later, id, side) else return proof_only(false)
  proof_only(is_raised(shown, :disabled) or is_raised(shown, :left))
}

// Someone who has been enabled has two weeks to reply or answer. Their silence is then raised
// until there's been a conversation since, so none from before can settle it.
pub fn waits_afresh_after_enabling(
  db: State,
  staff: Staff,
  now: Now,
  id: Text,
  side: Side,
) -> ProofOnly<Bool> fails nothing {
  claim result

  saved = db.connections.get(id) else return proof_only(true)
  person = if side is :adoptee { saved.adoptee } else { saved.relative }
  some(:enabled(enabled_at)) = db.account_changes.get(person.id) else return proof_only(true)
  is_awaited = saved.closed_at is none
    and person.left_at is none
    and not db.answers.has((id, person.id))
    and (side is :relative or saved.agreed_at is not none)
  if saved.intermediary_id != staff.id or not is_awaited { return proof_only(true) }

  shown = listed_person(db, staff, now, id, side) else return proof_only(false)
  due_at = max(enabled_at, saved.agreed_at else saved.set_up_at) + 24h * 14
  is_settled = person.talked_at is some(talked_at) and talked_at >= due_at
  reason: concerns.Reason = if saved.agreed_at is none {
    :invitation_unanswered
  } else {
    :no_first_answer
  }

  proof_only(is_raised(shown, reason) == (now >= due_at and not is_settled))
}

// A colleague's connection, and the answers in it, make no difference to what I'm sent.
pub fn hides_colleagues_cases(
  db: State,
  staff: Staff,
  now: Now,
  asked_id: Text,
  id: Text,
  added: Connection,
  adoptees: OpenedAnswer?,
  relatives: OpenedAnswer?,
) -> ProofOnly<Bool> fails nothing {
  claim result

  if db.connections.has(id) or added.intermediary_id == staff.id { return proof_only(true) }
  other = db.with_connection(id, added)
    .with_answer(id, added.adoptee.id, adoptees)
    .with_answer(id, added.relative.id, relatives)
  prove every any_id: Text {
    identical(case_for(db, staff, now, any_id), case_for(other, staff, now, any_id))
  }

  before = caseload_for(db, staff, now) else return proof_only(false)
  after = caseload_for(other, staff, now) else return proof_only(false)
  proof same_members_sorted(before, after, (a, b) => db.comes_before(a.id, b.id))
  is_one_the_same = reads_agree(db, other, it => caseload.one(staff, it, now, asked_id))
  proof_only(identical(before, after) and is_one_the_same)
}

// What someone chose and wrote makes no difference to what an intermediary is sent.
pub fn hides_choices_from_staff(
  edit db: State,
  staff: Staff,
  now: Now,
  asked_id: Text,
  id: Text,
  person_id: Text,
  given: OpenedAnswer,
  other_choice: Choice,
) -> ProofOnly<Bool> fails nothing {
  claim result

  db.suppose(id, person_id, given)
  before = (
    reply(() => caseload.one(staff, db, now, asked_id)),
    reply(() => caseload.list(staff, db, now)),
  )
  db.suppose(id, person_id, OpenedAnswer { ..given, choice: other_choice })
  after = (
    reply(() => caseload.one(staff, db, now, asked_id)),
    reply(() => caseload.list(staff, db, now)),
  )
  proof_only(identical(before, after))
}

// Nor does it make a difference to whether a closing or a conversation is accepted, though each is
// checked against what was on the screen.
pub fn hides_choices_from_decisions(
  db: State,
  staff: Staff,
  tx: Tx,
  decision: Decision,
  id: Text,
  person_id: Text,
  given: OpenedAnswer,
  other_choice: Choice,
) -> ProofOnly<Bool> fails nothing {
  claim result

  one = db.with_answer(id, person_id, given)
  other = db.with_answer(id, person_id, OpenedAnswer { ..given, choice: other_choice })
  (ones, _) =
    tried_on(one, tx, (own_db, own_tx) => decide(staff, edit own_db, edit own_tx, decision))
  (others, _) =
    tried_on(other, tx, (own_db, own_tx) => decide(staff, edit own_db, edit own_tx, decision))
  proof_only(identical(ones, others))
}

// Letters, drafts, waits and steps back with no answer make no difference to an intermediary's
// list, to a connection that they open, or to whether a closing or a conversation is accepted.
pub fn hides_letters_and_steps_back_from_staff(
  db: State,
  supposed: State,
  staff: Staff,
  tx: Tx,
  asked_id: Text,
  decision: Decision,
) -> ProofOnly<Bool> fails nothing {
  claim result

  var other = copy db
  other.blank_revisions = copy supposed.blank_revisions
  other.drafts = copy supposed.drafts
  other.letters = copy supposed.letters
  other.last_letters = copy supposed.last_letters
  other.room = supposed.room
  (ones, _) =
    tried_on(db, tx, (own_db, own_tx) => decide(staff, edit own_db, edit own_tx, decision))
  (others, _) =
    tried_on(other, tx, (own_db, own_tx) => decide(staff, edit own_db, edit own_tx, decision))
  is_list_the_same = reads_agree(db, other, it => caseload.list(staff, it, tx.now))
  is_one_the_same = reads_agree(db, other, it => caseload.one(staff, it, tx.now, asked_id))
  proof_only(identical(ones, others) and is_list_the_same and is_one_the_same)
}

pub type Decision = close(Seen<Case>) | note(Text, Side, Seen<List<concerns.Concern>>)

fn decide(staff: Staff, edit db: State, edit tx: Tx, decision: Decision) {
  match decision {
    :close(seen) => caseload.close(staff, edit db, edit tx, seen)
    :note(id, side, seen) => caseload.note_conversation(staff, edit db, edit tx, id, side, seen)
  }
}

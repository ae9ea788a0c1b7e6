// Proofs about what the queries send. Nothing calls these functions. Each starts from any saved
// data at all, sets some answers, and asks a query. `stet prove` shows that it always returns true.
part of state

// Gives this person an answer in connection `id`, or takes theirs away.
fn State.suppose(edit self, id: Str, person_id: Str, given: OpenedAnswer?) {
  if given is some(it) {
    supposed = Answer { choice: Private(person_id, it.choice), lapses_at: it.lapses_at }
    @answers.put((id, person_id), supposed)
  } else {
    @answers.remove((id, person_id))
  }
}

fn other_than(user: User, saved: Connection) -> Text {
  if saved.adoptee.id == user.id { saved.relative.id } else { saved.adoptee.id }
}

fn level_at(given: OpenedAnswer?, now: Moment) -> Level {
  if given is some(it) and now < it.lapses_at { it.choice.level } else { :quiet }
}

fn reassurance_in(given: OpenedAnswer?) -> Text { given?.choice.reassurance else "" }

// Someone who is taking part is sent the gentler of the two choices, and the other's reassurance.
pub fn shows_the_gentler(
  edit db: State,
  user: User,
  now: Now,
  id: Text,
  mine: OpenedAnswer?,
  theirs: OpenedAnswer?,
) -> ProofOnly<Bool> fails nothing {
  claim result

  saved = db.connections.get(id) else return proof_only(true)
  if not saved.is_open_to(user.id) { return proof_only(true) }
  db.suppose(id, user.id, mine)
  db.suppose(id, other_than(user, saved), theirs)
  shown = connections.one(user, db, now, id) catch _ { return proof_only(false) }
  proof_only(
    shown.shared_level == pace.gentler(level_at(mine, now), level_at(theirs, now))
      and shown.their_reassurance == reassurance_in(theirs)
  )
}

// Two answers that the other person might have given, with the same reassurance in each.
pub data Either { one: OpenedAnswer?, other: OpenedAnswer? }
  where reassurance_in(one) == reassurance_in(other)

// I can't tell one answer that's at least as high as mine from another.
pub fn hides_a_higher_choice(
  edit db: State,
  user: User,
  now: Now,
  id: Text,
  mine: OpenedAnswer?,
  theirs: Either,
) -> ProofOnly<Bool> fails nothing {
  claim result

  my_level = level_at(mine, now)
  if not my_level.is_at_most(level_at(theirs.one, now)) { return proof_only(true) }
  if not my_level.is_at_most(level_at(theirs.other, now)) { return proof_only(true) }
  db.suppose(id, user.id, mine)
  looks_the_same(edit db, user, now, id, theirs)
}

// I can't tell whether the other person chose quiet, let their answer lapse or hasn't answered.
pub fn hides_a_lapse(
  edit db: State,
  user: User,
  now: Now,
  id: Text,
  theirs: Either,
) -> ProofOnly<Bool> fails nothing {
  claim result

  if level_at(theirs.one, now) != :quiet or level_at(theirs.other, now) != :quiet {
    return proof_only(true)
  }

  looks_the_same(edit db, user, now, id, theirs)
}

fn looks_the_same(
  edit db: State,
  user: User,
  now: Now,
  id: Text,
  theirs: Either,
) -> ProofOnly<Bool> {
  saved = db.connections.get(id) else return proof_only(true)
  their_id = other_than(user, saved)
  db.suppose(id, their_id, theirs.one)
  before = reply(() => connections.one(user, db, now, id))
  db.suppose(id, their_id, theirs.other)
  after = reply(() => connections.one(user, db, now, id))
  proof_only(identical(before, after))
}

// A connection that I'm not in, and the answers in it, make no difference to any that I ask for.
pub fn hides_other_connections(
  edit db: State,
  user: User,
  now: Now,
  asked_id: Text,
  id: Text,
  added: Connection,
  person_id: Text,
  given: OpenedAnswer?,
) -> ProofOnly<Bool> fails nothing {
  claim result

  if db.connections.has(id) or added.adoptee.id == user.id or added.relative.id == user.id {
    return proof_only(true)
  }

  before = reply(() => connections.one(user, db, now, asked_id))
  db.connections.put(id, added)
  db.suppose(id, person_id, given)
  after = reply(() => connections.one(user, db, now, asked_id))
  proof_only(identical(before, after))
}

// What someone chose and wrote makes no difference to what an intermediary is sent.
pub fn hides_choices_from_staff(
  edit db: State,
  staff: Staff,
  now: Now,
  asked_id: Text,
  id: Text,
  person_id: Text,
  given: OpenedAnswer,
  other_choice: Choice,
) -> ProofOnly<Bool> fails nothing {
  claim result

  db.suppose(id, person_id, given)
  before = (
    reply(() => caseload.one(staff, db, now, asked_id)),
    reply(() => caseload.list(staff, db, now)),
  )
  db.suppose(id, person_id, OpenedAnswer { ..given, choice: other_choice })
  after = (
    reply(() => caseload.one(staff, db, now, asked_id)),
    reply(() => caseload.list(staff, db, now)),
  )
  proof_only(identical(before, after))
}

// A refusal can give a secret away too, so it's compared like any other reply.
type Reply<T, E> = sent(T) | refused(E)

fn reply<T, E>(ask: fn() -> T fails E) -> Reply<T, E> {
  :sent(ask() catch refusal { return :refused(refusal) })
}

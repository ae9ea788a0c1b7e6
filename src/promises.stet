// Proofs about what the queries send. Nothing calls these functions. Each starts from any saved
// data at all, sets some answers, and asks a query. `stet prove` shows that it always returns true.
part of state

// Gives this person an answer in connection `id`, or takes theirs away.
fn State.suppose(edit self, id: Str, person_id: Str, given: OpenedAnswer?) {
  if given is some(it) {
    supposed = Answer { choice: Private(person_id, it.choice), lapses_at: it.lapses_at }
    @answers.put((id, person_id), supposed)
  } else {
    @answers.remove((id, person_id))
  }
}

fn level_at(given: OpenedAnswer?, now: Moment) -> Level {
  if given is some(it) and now < it.lapses_at { it.choice.level } else { :quiet }
}

fn reassurance_in(given: OpenedAnswer?) -> Text { given?.choice.reassurance else "" }

// Someone who is taking part is sent the gentler of the two choices, and the other's reassurance.
pub fn shows_the_gentler(
  edit db: State,
  user: User,
  now: Now,
  id: Text,
  mine: OpenedAnswer?,
  theirs: OpenedAnswer?,
) -> ProofOnly<Bool> fails nothing {
  claim result

  saved = db.connections.get(id) else return proof_only(true)
  if not saved.is_open_to(user.id) { return proof_only(true) }
  their_id = if saved.adoptee.id == user.id { saved.relative.id } else { saved.adoptee.id }
  db.suppose(id, user.id, mine)
  db.suppose(id, their_id, theirs)
  shown = connections.one(user, db, now, id) catch _ { return proof_only(false) }
  proof_only(
    shown.shared_level == pace.gentler(level_at(mine, now), level_at(theirs, now))
      and shown.their_reassurance == reassurance_in(theirs)
  )
}

// If two answers of the other person's have the same reassurance, I can't tell them apart when
// both are at least as high as mine, or when both come to quiet. The second covers choosing quiet,
// lapsing and not answering.
pub fn hides_their_answer(
  edit db: State,
  user: User,
  now: Now,
  id: Text,
  their_id: Text,
  mine: OpenedAnswer?,
  one: OpenedAnswer?,
  other: OpenedAnswer?,
) -> ProofOnly<Bool> fails nothing {
  claim result

  (my_level, first, second) = (level_at(mine, now), level_at(one, now), level_at(other, now))
  are_higher = my_level.is_at_most(first) and my_level.is_at_most(second)
  are_quiet = first == :quiet and second == :quiet
  if their_id == user.id or reassurance_in(one) != reassurance_in(other) { return proof_only(true) }
  if not (are_higher or are_quiet) { return proof_only(true) }

  db.suppose(id, user.id, mine)
  db.suppose(id, their_id, one)
  before = reply(() => connections.one(user, db, now, id))
  db.suppose(id, their_id, other)
  after = reply(() => connections.one(user, db, now, id))
  proof_only(identical(before, after))
}

// A connection that I'm not in, and the answers in it, make no difference to any that I ask for.
pub fn hides_other_connections(
  edit db: State,
  user: User,
  now: Now,
  asked_id: Text,
  id: Text,
  added: Connection,
  person_id: Text,
  given: OpenedAnswer?,
) -> ProofOnly<Bool> fails nothing {
  claim result

  if db.connections.has(id) or added.adoptee.id == user.id or added.relative.id == user.id {
    return proof_only(true)
  }

  before = reply(() => connections.one(user, db, now, asked_id))
  db.connections.put(id, added)
  db.suppose(id, person_id, given)
  after = reply(() => connections.one(user, db, now, asked_id))
  proof_only(identical(before, after))
}

// What someone chose and wrote makes no difference to what an intermediary is sent.
pub fn hides_choices_from_staff(
  edit db: State,
  staff: Staff,
  now: Now,
  asked_id: Text,
  id: Text,
  person_id: Text,
  given: OpenedAnswer,
  other_choice: Choice,
) -> ProofOnly<Bool> fails nothing {
  claim result

  db.suppose(id, person_id, given)
  before = (
    reply(() => caseload.one(staff, db, now, asked_id)),
    reply(() => caseload.list(staff, db, now)),
  )
  db.suppose(id, person_id, OpenedAnswer { ..given, choice: other_choice })
  after = (
    reply(() => caseload.one(staff, db, now, asked_id)),
    reply(() => caseload.list(staff, db, now)),
  )
  proof_only(identical(before, after))
}

// A refusal can give a secret away too, so it's compared like any other reply.
type Reply<T, E> = sent(T) | refused(E)

fn reply<T, E>(ask: fn() -> T fails E) -> Reply<T, E> {
  :sent(ask() catch refusal { return :refused(refusal) })
}

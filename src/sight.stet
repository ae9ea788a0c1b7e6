// All that an adoptee or a relative may learn of a connection, and the proof that nothing else
// makes a difference to any reply. So a field that's added later stays hidden until it's put here.
part of state

spec data Sight {
  side: Side,
  me: Party,
  my_answer: OpenedAnswer?,
  their_id: Text,
  their_name: Text,
  relationship: Text?,  // Only the adoptee may know it, since it can name another relative.
  intermediary_id: Text,
  intermediary_name: Text?,
  set_up_at: Moment,
  is_agreed: Bool,
  is_closed: Bool,
  shared_level: Level,
  their_reassurance: Text,
}

// This is none if they mustn't know that the connection exists.
spec fn State.sight(self, user: User, now: Moment, id: Str) -> Sight? {
  saved = @connections.row(id) else return none
  if not may_know_of(user, saved) { return none }
  side: Side = if saved.adoptee.id == user.id { :adoptee } else { :relative }
  (me, them) = if side is :adoptee {
    (saved.adoptee, saved.relative)
  } else {
    (saved.relative, saved.adoptee)
  }

  (mine, theirs) = (@answer_of(id, me.id), @answer_of(id, them.id))
  Sight {
    side,
    me,
    my_answer: mine,
    their_id: them.id,
    their_name: them.name,
    relationship: if side is :adoptee { saved.relationship } else { none },
    intermediary_id: saved.intermediary_id,
    intermediary_name: @names.row(saved.intermediary_id),
    set_up_at: saved.set_up_at,
    is_agreed: saved.agreed_at is not none,
    is_closed: saved.closed_at is not none,
    shared_level: pace.gentler(level_at(mine, now), level_at(theirs, now)),
    their_reassurance: reassurance_in(theirs),
  }
}

fn may_know_of(user: User, saved: Connection) -> Bool {
  saved.relative.id == user.id or (saved.adoptee.id == user.id and saved.agreed_at is not none)
}

// Of who has turned their emails off, they may only know whether they have.
spec fn gives_same_sight(one: State, other: State, user: User, now: Moment) -> Bool {
  one.wants_no_mail.row(user.id) == other.wants_no_mail.row(user.id) and every id: Text {
    identical(one.sight(user, now, id), other.sight(user, now, id))
  }
}

// Every export in connections.stet and check_ins.stet. Add a case for each new one.
pub type Call = mine | one(id: Text) | latest(id: Text) | write(id: Text, write: Write)
pub type Write = agree | ask_to_talk | leave | check_in(change: Edit<Choice>) | step_back

// Makes the same call on two versions of the saved data, and says whether they can't be told apart.
fn looks_the_same(one: State, other: State, user: User, tx: Tx, call: Call) -> ProofOnly<Bool> {
  proved require gives_same_sight(one, other, user, tx.now)
  claim result

  match call {
    :mine => lists_the_same(one, other, user, tx.now)
    :one(id) => reads_agree(one, other, db => connections.one(user, db, tx.now, id))
    :latest(id) => reads_agree(one, other, db => check_ins.latest(user, db, id))
    :write(id, write) => writes_the_same(one, other, user, tx, id, write)
  }
}

fn lists_the_same(one: State, other: State, user: User, now: Now) -> ProofOnly<Bool> {
  proved require gives_same_sight(one, other, user, now)
  claim result

  prove every id: Text {
    identical(shown_to(one, user, now, id), shown_to(other, user, now, id))
  }

  ones = listed_for(one, user, now) else return proof_only(false)
  others = listed_for(other, user, now) else return proof_only(false)
  proof same_members_sorted(ones, others, (a, b) => one.comes_before(a.id, b.id))
  proof_only(identical(ones, others))
}

// Nor does a write copy a secret to where its writer can see it. The shared level is left out of
// that, since choosing higher is meant to raise it as far as the other person welcomes.
fn writes_the_same(
  one: State,
  other: State,
  user: User,
  tx: Tx,
  id: Text,
  write: Write,
) -> ProofOnly<Bool> {
  proved require gives_same_sight(one, other, user, tx.now)
  claim result

  (ones, one_after) = tried_on(one, tx, (db, own_tx) => send(user, edit db, edit own_tx, id, write))
  (others, other_after) =
    tried_on(other, tx, (db, own_tx) => send(user, edit db, edit own_tx, id, write))
  prove identical(ones, others)
  prove differ_only_in_level(one_after, other_after, user, tx.now)
  proof_only(identical(ones, others) and differ_only_in_level(one_after, other_after, user, tx.now))
}

fn send(user: User, edit db: State, edit tx: Tx, id: Text, write: Write) -> Choice? {
  match write {
    :agree => connections.agree(user, edit db, edit tx, id)
    :ask_to_talk => connections.ask_to_talk(user, edit db, edit tx, id)
    :leave => connections.leave(user, edit db, edit tx, id)
    :check_in(change) => return check_ins.check_in(user, edit db, edit tx, id, change)
    :step_back => check_ins.step_back(user, edit db, id)
  }

  none
}

spec fn differ_only_in_level(one: State, other: State, user: User, now: Moment) -> Bool {
  every id: Text {
    identical(without_level(one.sight(user, now, id)), without_level(other.sight(user, now, id)))
  }
}

spec fn without_level(sight: Sight?) -> Sight? {
  seen = sight else return none
  Sight { ..seen, shared_level: :quiet }
}

// ## Comparing replies

fn reads_agree<T, E>(one: State, other: State, ask: fn(State) -> T fails E) -> ProofOnly<Bool> {
  (ones, others) = (reply(() => ask(one)), reply(() => ask(other)))
  proof_only(identical(ones, others))
}

// Returns the reply to a write, and the data as it would be afterward.
fn tried_on<T, E>(
  db: State,
  tx: Tx,
  write: fn(edit State, edit Tx) -> T fails E,
) -> (Reply<T, E>, State) {
  var own_db = copy db, own_tx = copy tx

  // allow(lost-edit): nothing here is meant to be saved.
  sent = reply(() => write(edit own_db, edit own_tx))
  (sent, own_db)
}

// A refusal can give a secret away too, so it's compared like any other reply.
type Reply<T, E> = sent(T) | refused(E)

fn reply<T, E>(ask: fn() -> T fails E) -> Reply<T, E> {
  :sent(ask() catch refusal { return :refused(refusal) })
}

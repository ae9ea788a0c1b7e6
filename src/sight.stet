// All that an adoptee or a relative may learn of a connection, and the proof that nothing else
// makes a difference to any reply. So a field that's added later stays hidden until it's put here.
part of state

spec data Sight {
  side: Side,
  me: Party,
  my_answer: OpenedAnswer?,
  my_revision: u64,
  their_id: Text,
  their_name: Text,
  relationship: Text?,  // Only the adoptee may know it, since it can name another relative.
  intermediary_id: Text,
  intermediary_name: Text?,
  set_up_at: Moment,
  is_agreed: Bool,
  is_closed: Bool,
  shared_level: Level,
  their_reassurance: Text,
}

// This is none if they mustn't know that the connection exists.
spec fn State.sight(self, user: User, now: Moment, id: Str) -> Sight? {
  saved = @connections.row(id) else return none
  if not may_know_of(user, saved) { return none }
  side: Side = if saved.adoptee.id == user.id { :adoptee } else { :relative }
  (me, them) = if side is :adoptee {
    (saved.adoptee, saved.relative)
  } else {
    (saved.relative, saved.adoptee)
  }

  (mine, theirs) = (@answer_of(id, me.id), @answer_of(id, them.id))
  Sight {
    side,
    me,
    my_answer: mine,
    my_revision: @revision_of(id, me.id),
    their_id: them.id,
    their_name: them.name,
    relationship: if side is :adoptee { saved.relationship } else { none },
    intermediary_id: saved.intermediary_id,
    intermediary_name: @names.row(saved.intermediary_id),
    set_up_at: saved.set_up_at,
    is_agreed: saved.agreed_at is not none,
    is_closed: saved.closed_at is not none,
    shared_level: pace.gentler(level_at(mine, now), level_at(theirs, now)),
    their_reassurance: reassurance_in(theirs),
  }
}

// Of who has turned their emails off, they may only know whether they have. They may know whether
// the server has room for letters.
spec fn gives_same_sight(one: State, other: State, user: User, now: Moment) -> Bool {
  one.wants_no_mail.row(user.id) == other.wants_no_mail.row(user.id)
    and one.has_room() == other.has_room()
    and has_same_letters(one, other, user)
    and every id: Text {
      identical(one.sight(user, now, id), other.sight(user, now, id))
    }
}

// They may know their own copies and drafts, and who last wrote in a connection of theirs, and
// when.
spec fn has_same_letters(one: State, other: State, user: User) -> Bool {
  has_same_copies = every key: LetterKey {
    key.1 != user.id or identical(one.letters.row(key), other.letters.row(key))
  }

  has_same_drafts = every id: Text {
    identical(one.drafts.row((id, user.id)), other.drafts.row((id, user.id)))
  }

  has_same_copies and has_same_drafts and every id: Text {
    if one.connections.row(id) is some(saved) and may_know_of(user, saved) {
      identical(one.last_letters.row(id), other.last_letters.row(id))
    }
  }
}

// Every export in connections.stet, check_ins.stet and letters.stet. Add a case for each new one,
// here or in proof_writes.stet.
pub type Call =
  | mine
  | one(id: Text)
  | latest(id: Text)
  | connection_write(id: Text, write: ConnectionWrite)
  | draft(id: Text)
  | list(id: Text, wants_all: Bool)
  | read(id: Text, number: Int)
  | letter_write(id: Text, write: LetterWrite)

// Makes the same call on two versions of the saved data, and says whether they can't be told apart.
fn looks_the_same(one: State, other: State, user: User, tx: Tx, call: Call) -> ProofOnly<Bool> {
  proved require gives_same_sight(one, other, user, tx.now)
  claim result

  match call {
    :mine => lists_the_same(one, other, user, tx.now)
    :one(id) => reads_agree(one, other, db => connections.one(user, db, tx.now, id))
    :latest(id) => reads_agree(one, other, db => check_ins.latest(user, db, id))
    :connection_write(id, write) => connection_write_looks_the_same(one, other, user, tx, id, write)
    :draft(id) => reads_agree(one, other, db => letters.draft(user, db, id))
    :list(id, wants_all) => lists_the_same_letters(one, other, user, tx.now, id, wants_all)
    :read(id, number) => reads_agree(one, other, db => letters.read(user, db, id, number))
    :letter_write(id, write) => letter_write_looks_the_same(one, other, user, tx, id, write)
  }
}

fn lists_the_same(one: State, other: State, user: User, now: Now) -> ProofOnly<Bool> {
  proved require gives_same_sight(one, other, user, now)
  claim result

  prove every id: Text {
    if shown_to(one, user, now, id) returns shown {
      if shown_to(other, user, now, id) returns other_shown { identical(shown, other_shown) }
    }
  }

  ones = listed_for(one, user, now) else return proof_only(false)
  others = listed_for(other, user, now) else return proof_only(false)
  proof same_members_sorted(ones, others, (a, b) => one.comes_before(a.id, b.id))
  proof_only(identical(ones, others))
}

// Nor does a write copy a secret to where its writer can see it. The shared level is left out of
// that, since choosing higher is meant to raise it as far as the other person welcomes.
fn connection_write_looks_the_same(
  one: State,
  other: State,
  user: User,
  tx: Tx,
  id: Text,
  write: ConnectionWrite,
) -> ProofOnly<Bool> {
  proved require gives_same_sight(one, other, user, tx.now)
  claim result

  (ones, one_after) =
    tried_on(one, tx, (db, own_tx) => make_connection_write(user, edit db, edit own_tx, id, write))
  (others, other_after) = tried_on(
    other,
    tx,
    (db, own_tx) => make_connection_write(user, edit db, edit own_tx, id, write),
  )
  prove identical(ones, others)
  prove differ_only_in_level(one_after, other_after, user, tx.now)
  prove has_same_letters(one_after, other_after, user)
  proof_only(
    identical(ones, others)
      and differ_only_in_level(one_after, other_after, user, tx.now)
      and has_same_letters(one_after, other_after, user)
  )
}

// Apart from the level, what a writer sees next follows from what they saw and the reply.
// `make_connection_write` claims that.
spec fn sight_after(seen: Sight, now: Moment, write: ConnectionWrite, saved: Choice?) -> Sight {
  match write {
    :agree => Sight { ..seen, is_agreed: true }
    :ask_to_talk => {
      asked_to_talk_at = seen.me.asked_to_talk_at else now
      Sight { ..seen, me: Party { ..seen.me, asked_to_talk_at } }
    }
    :leave => {
      if seen.is_closed or seen.me.left_at is not none { return seen }
      my_revision = if seen.my_answer is none { seen.my_revision } else { seen.my_revision +% 1 }
      Sight { ..seen, me: Party { ..seen.me, left_at: now }, my_answer: none, my_revision }
    }
    :check_in(_) => {
      choice = saved else return seen
      Sight {
        ..seen,
        my_answer: OpenedAnswer { choice, lapses_at: now + choice.ask_again.length() },
        my_revision: choice.revision,
      }
    }
    :step_back => {
      my_revision = seen.my_revision +% 1
      own = seen.my_answer else return Sight { ..seen, my_revision }
      choice = Choice { ..own.choice, level: :quiet, revision: my_revision }
      Sight { ..seen, my_answer: OpenedAnswer { ..own, choice }, my_revision }
    }
  }
}

spec fn differ_only_in_level(one: State, other: State, user: User, now: Moment) -> Bool {
  every id: Text {
    identical(without_level(one.sight(user, now, id)), without_level(other.sight(user, now, id)))
  }
}

spec fn without_level(sight: Sight?) -> Sight? {
  seen = sight else return none
  Sight { ..seen, shared_level: :quiet }
}

// ## Letters

fn lists_the_same_letters(
  one: State,
  other: State,
  user: User,
  now: Now,
  id: Text,
  wants_all: Bool,
) -> ProofOnly<Bool> {
  proved require gives_same_sight(one, other, user, now)
  claim result

  prove (one.find_seat(user.id, id) is none) == (other.find_seat(user.id, id) is none)
  if one.find_seat(user.id, id) is some(ones) and other.find_seat(user.id, id) is some(others) {
    prove every number: Int {
      identical(one.own_envelope(ones, number), other.own_envelope(others, number))
    }

    (numbers, other_numbers) = (one.own_letter_numbers(ones), other.own_letter_numbers(others))
    proof same_members_sorted(numbers, other_numbers, (a, b) => a > b)
  }

  reads_agree(one, other, db => letters.list(user, db, id, wants_all))
}

// Nothing that I do with letters gets a different reply, or copies a secret to where I can see it.
fn letter_write_looks_the_same(
  one: State,
  other: State,
  user: User,
  tx: Tx,
  id: Text,
  write: LetterWrite,
) -> ProofOnly<Bool> {
  proved require gives_same_sight(one, other, user, tx.now)
  claim result

  (ones, one_after) =
    tried_on(one, tx, (db, own_tx) => make_letter_write(user, edit db, edit own_tx, id, write))
  (others, other_after) =
    tried_on(other, tx, (db, own_tx) => make_letter_write(user, edit db, edit own_tx, id, write))
  prove identical(ones, others)
  prove has_same_letters(one_after, other_after, user)
  proof_only(identical(ones, others) and gives_same_sight(one_after, other_after, user, tx.now))
}

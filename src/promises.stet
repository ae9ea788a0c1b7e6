// Proofs about what the queries send. Each `pub fn` starts from any saved data at all, may set some
// answers, and asks a query. It never runs, and `stet prove` shows that it always returns true.
// Proofs in other files build on what `shown_to` and `listed_for` claim.
part of state

// This is none if it's refused.
fn shown_to(db: State, user: User, now: Now, id: Text) -> MyConnection? {
  claim if result is some(shown) { shown.id == id }
  claim if db.connections.row(id) is some(saved) and saved.is_open_to(user.id) {
    (mine, theirs) = (db.answer_of(id, user.id), db.answer_of(id, other_than(user, saved)))
    result is some(shown)
      and shown.shared_level == pace.gentler(level_at(mine, now), level_at(theirs, now))
      and shown.their_reassurance == reassurance_in(theirs)
  }

  connections.one(user, db, now, id) catch _ { return none }
}

// A person's list has, once each, just what they'd be sent if they asked for every connection.
spec fn is_list_for(listed: [MyConnection], db: State, user: User, now: Now) -> Bool {
  has_no_more = every it in listed { identical(shown_to(db, user, now, it.id), some(it)) }
  has_each = every id: Text {
    if shown_to(db, user, now, id) is some(shown) {
      any it in listed { identical(it, shown) }
    }
  }

  has_no_more
    and has_each
    and listed.strictly_sorted((one, other) => db.comes_before(one.id, other.id))
}

fn listed_for(db: State, user: User, now: Now) -> List<MyConnection>? {
  claim result is some(listed) and is_list_for(listed, db, user, now)

  connections.mine(user, db, now) catch _ { return none }
}

// My list has a connection once if I'm in it, and otherwise not at all. Until the relative agrees
// it's only on theirs, and it goes if it's closed first.
pub fn lists_my_connections(db: State, user: User, now: Now, id: Text) -> ProofOnly<Bool>
    fails nothing {
  claim result

  is_mine = db.connections.get(id) is some(saved)
    and if saved.agreed_at is none {
      saved.relative.id == user.id and saved.closed_at is none
    } else {
      saved.relative.id == user.id or saved.adoptee.id == user.id
    }

  listed = listed_for(db, user, now) else return proof_only(false)
  proof_only(listed.all_distinct(it => it.id) and is_mine == any it in listed { it.id == id })
}

// Someone who is taking part is sent the gentler of the two choices, and the other's reassurance,
// both on their list and when they open the connection.
pub fn shows_the_gentler(
  edit db: State,
  user: User,
  now: Now,
  id: Text,
  mine: OpenedAnswer?,
  theirs: OpenedAnswer?,
) -> ProofOnly<Bool> fails nothing {
  claim result

  saved = db.connections.get(id) else return proof_only(true)
  if not saved.is_open_to(user.id) { return proof_only(true) }
  db.suppose(id, user.id, mine)
  db.suppose(id, other_than(user, saved), theirs)
  shown = shown_to(db, user, now, id) else return proof_only(false)
  listed = listed_for(db, user, now) else return proof_only(false)
  proof_only(
    (any it in listed { identical(it, shown) })
      and listed.all_distinct(it => it.id)
      and shown.shared_level == pace.gentler(level_at(mine, now), level_at(theirs, now))
      and shown.their_reassurance == reassurance_in(theirs)
  )
}

// The answer that I'm sent as mine is mine, and my form starts from it, or else from quiet.
pub fn shows_my_own_answer(
  edit db: State,
  user: User,
  now: Now,
  id: Text,
  mine: OpenedAnswer?,
) -> ProofOnly<Bool> fails nothing {
  claim result

  saved = db.connections.get(id) else return proof_only(true)
  if not saved.is_open_to(user.id) { return proof_only(true) }
  db.suppose(id, user.id, mine)
  shown = shown_to(db, user, now, id) else return proof_only(false)
  form = check_ins.latest(user, db, id) catch _ { return proof_only(false) }
  given = mine else return proof_only(
    shown.my_answer is none and form.level == :quiet and form.reassurance == ""
  )
  proof_only(
    form == given.choice
      and shown.my_answer is some(own)
      and own.choice == given.choice
      and own.lapses_at == given.lapses_at
      and (own.freshness == :lapsed) == (now >= given.lapses_at)
  )
}

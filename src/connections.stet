// The connections that an adoptee or a relative is in.
import server/backend { Now, Tx, User }
import ../share/levels { Level }
import ./answer
import ./connection
import ./nudges
import ./pace
import ./state { Seat, State }

pub type Side = connection.Side
pub type Stage = state.Stage

pub type Choice = answer.Choice

// An answer is `due` shortly before it lapses, so that there's time to give another.
pub type Freshness = current | due | lapsed
pub data MyAnswer { choice: Choice, lapses_at: Moment, freshness: Freshness }

// All that one person is sent about a connection.
pub data MyConnection {
  key id: Text,
  side: Side,
  stage: Stage,
  my_name: Text,
  their_name: Text,
  relationship: Text?,  // Only the adoptee is sent this.
  intermediary: Text,
  has_asked_to_talk: Bool,
  my_answer: MyAnswer?,
  shared_level: Level,
  their_reassurance: Text,
  has_sealed_letter: Bool,
  waits_until: Moment?,  // When they may send another letter, if they may not yet.
}

fn describe(db: State, seat: Seat, now: Moment) -> MyConnection {
  together = db.together(seat, now)
  MyConnection {
    id: seat.id,
    side: seat.side,
    stage: seat.stage(),
    my_name: seat.own_name(),
    their_name: seat.their_name(),
    relationship: seat.relationship(),
    intermediary: db.intermediary_name(seat),
    has_asked_to_talk: seat.has_asked_to_talk(),
    my_answer: db.own_answer(seat).map(own => MyAnswer {
      choice: own.choice,
      lapses_at: own.lapses_at,
      freshness: freshness(own.lapses_at, now),
    }),
    shared_level: together.level,
    their_reassurance: together.their_reassurance,
    has_sealed_letter: db.has_sealed_letter(seat),
    waits_until: db.waits_until(seat, now),
  }
}

fn freshness(lapses_at: Moment, now: Moment) -> Freshness {
  if pace.has_lapsed(lapses_at, now) { return :lapsed }
  if now >= lapses_at - pace.notice { :due } else { :current }
}

export query mine(user: User, db: State, now: Now) -> List<MyConnection> {
  db.seats(user).map(seat => describe(db, seat, now))
}

export query one(user: User, db: State, now: Now, id: Text) -> MyConnection {
  describe(db, db.seat(user, id), now)
}

// Agreeing twice changes nothing.
export mutation agree(user: User, edit db: State, edit tx: Tx, id: Text) {
  seat = db.seat(user, id)
  if seat.stage() is not :invited { return seat.check_open() }
  db.agree(seat, tx.now)
  nudges.queue(db, edit tx, seat.adoptee_id())
}

// Only the intermediary is told. Asking again keeps their place in the list.
export mutation ask_to_talk(user: User, edit db: State, edit tx: Tx, id: Text) {
  tx.allow_when_full()
  seat = db.seat(user, id)
  if seat.has_asked_to_talk() { return }
  db.ask_to_talk(seat, tx.now)
  nudges.queue(db, edit tx, seat.intermediary_id())
}

// This is also how a relative says no to an invitation.
export mutation leave(user: User, edit db: State, edit tx: Tx, id: Text) {
  tx.allow_when_full()
  seat = db.seat(user, id)
  if seat.stage() is :left | :closed { return }
  db.leave(edit tx, seat)
  nudges.queue(db, edit tx, seat.intermediary_id())
}

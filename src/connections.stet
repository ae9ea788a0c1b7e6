// The connections that an adoptee or a relative is in.
import server/backend { Tx, User }
import ./connection
import ./state { Seat, State }

pub type Side = connection.Side
pub type Stage = state.Stage

// All that one person is sent about a connection.
pub data MyConnection {
  key id: Text,
  side: Side,
  stage: Stage,
  my_name: Text,
  their_name: Text,
  relationship: Text,
  intermediary: Text,
}

fn describe(db: State, seat: Seat) -> MyConnection {
  MyConnection {
    id: seat.id,
    side: seat.side,
    stage: seat.stage(),
    my_name: seat.own_name(),
    their_name: seat.their_name(),
    relationship: seat.relationship(),
    intermediary: db.intermediary_name(seat),
  }
}

export query mine(user: User, db: State) -> List<MyConnection> {
  db.seats(user).map(seat => describe(db, seat))
}

export query one(user: User, db: State, id: Text) -> MyConnection {
  describe(db, db.seat(user, id))
}

export mutation agree(user: User, edit db: State, edit tx: Tx, id: Text) {
  db.agree(db.seat(user, id), tx.now)
}

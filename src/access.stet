// Who may see and do what. State's tables are private, so queries and mutations get their rows from
// these functions, and don't test the caller themselves.
part of state

// ## Intermediaries

pub fn State.takes_part(self, person_id: Str) -> Bool {
  @connections.count_by(it => it.person, person_id) > 0
}

pub fn State.looks_after_any(self, person_id: Str) -> Bool {
  @connections.count_by(it => it.intermediary, person_id) > 0
}

pub fn State.add_connection(edit self, tx: Tx, id: Str, take added: Connection) {
  if not is_staff(tx) {
    fail calls.forbidden("Only an intermediary can set up a connection.")
  }

  pair = connection.pair(added.adoptee.id, added.relative.id)
  if @connections.find(it => it.pair, pair) is not none {
    fail calls.invalid("These two people already have a connection.")
  }

  @connections.insert(id, added)
}

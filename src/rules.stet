// The tests behind `State.rules`. Each looks only at the rows that a change has touched. In
// `all_changes`, a row is none before it's added, and after it's removed.
part of state

fn is_staff(tx: Tx) -> Bool { tx.role >= Role.intermediary.rank() }

fn is_set_up_by_staff(before: State, after: State, tx: Tx) -> Bool {
  after.connections.all_changes(before.connections, (_, was, now) => {
    was is not none or (is_staff(tx) and now?.intermediary_id == tx.user_id)
  })
}

fn keeps_its_people(before: State, after: State) -> Bool {
  after.connections.all_changes(before.connections, (_, was, now) => {
    was is none or (was?.adoptee.id == now?.adoptee.id and was?.relative.id == now?.relative.id)
  })
}

fn is_agreed_by_relative(before: State, after: State, tx: Tx) -> Bool {
  after.connections.all_changes(before.connections, (_, was, now) => {
    was?.agreed_at == now?.agreed_at or (was?.agreed_at is none and now?.relative.id == tx.user_id)
  })
}

// A relative who was also an intermediary could be handed the adoptee's other connections.
fn keeps_roles_apart(before: State, after: State) -> Bool {
  after.connections.all_changes(before.connections, (_, _, now) => {
    saved = now else return true
    not (after.takes_part(saved.intermediary_id)
      or after.looks_after_any(saved.adoptee.id)
      or after.looks_after_any(saved.relative.id))
  })
}

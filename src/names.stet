// The name on an account. Someone whom a connection invited has none saved until they join, so that
// nothing is left of a mistake that's put right before then.
part of state

pub fn State.account_name(self, person_id: Str) -> UserName? {
  claim if @names.row(person_id) is some(saved) { result == saved }

  if @is_name_settled(person_id) { @names.get(person_id) } else { @connection_name(person_id) }
}

fn State.is_name_settled(self, person_id: Str) -> Bool {
  @names.has(person_id) or @joined_unnamed.has(person_id)
}

// Call this when someone uses their invitation. A second call changes nothing.
pub fn State.settle_name(edit self, person_id: Str) {
  claim @is_name_settled(person_id)

  if @is_name_settled(person_id) { return }
  if @connection_name(person_id) is some(name) {
    @names.put(person_id, name)
  } else {
    @joined_unnamed.put(person_id, true)
  }
}

// What their oldest connection calls them, leaving out any that was withdrawn.
fn State.connection_name(self, person_id: Str) -> UserName? {
  // The harm: it's never someone else's name, or one from a mistake that was put right.
  claim if result is some(name) {
    any id: Text {
      @connections.row(id) is some(saved)
        and (saved.closed_at is none or saved.agreed_at is not none)
        and ((saved.adoptee.id == person_id and saved.adoptee.name == name)
          or (saved.relative.id == person_id and saved.relative.name == name))
    }
  }

  rows = @connections.all_with_key(it => it.person, person_id).to_list()
  standing = rows.filter(((_, saved)) => not saved.is_withdrawn())
  (_, oldest) = try standing.min_by(((_, saved)) => saved.set_up_at)
  UserName(if oldest.adoptee.id == person_id { oldest.adoptee.name } else { oldest.relative.name })
}

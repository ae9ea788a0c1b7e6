// What intermediaries and admins may see and do. Nothing here gives out a choice or a level.
part of state

// ## Intermediaries

// A connection that the caller looks after. Being an admin doesn't open anyone else's.
pub check CaseFile { pub readonly id: Text, pub readonly saved: Connection }

pub fn State.case_file(self, staff: Staff, id: Str) -> CaseFile { @case_file_of(staff.id, id) }

// This goes by the transaction's user, since that's who the rules and their proofs are about.
pub fn State.case_file_to_change(self, _: Staff, tx: Tx, id: Str) -> CaseFile {
  @case_file_of(tx.user_id, id)
}

fn State.case_file_of(self, intermediary_id: Str, id: Str) -> CaseFile {
  claim if succeeds { result.saved.intermediary_id == intermediary_id }

  if @connections.get(id) is some(saved) and saved.intermediary_id == intermediary_id {
    return CaseFile { id, saved }
  }

  fail calls.not_found("You don't look after that connection.")
}

pub fn State.case_files(self, staff: Staff) -> List<CaseFile> {
  claim every file in result {
    identical(@connections.row(file.id), some(file.saved))
      and file.saved.intermediary_id == staff.id
  }

  claim every id: Text {
    if @connections.row(id)?.intermediary_id == staff.id {
      any file in result { file.id == id }
    }
  }

  claim result.strictly_sorted((one, other) => one.id < other.id)

  rows = @connections.all_with_key(it => it.intermediary, staff.id).to_list()
  rows.map(((id, saved)) => CaseFile { id, saved })
}

// This is all that an intermediary may know of an answer.
pub fn State.lapses_at(self, file: CaseFile, side: Side) -> Moment? {
  @answers.get((file.id, file.saved.party(side).id))?.lapses_at
}

pub fn State.account_change(self, file: CaseFile, side: Side) -> AccountChange? {
  @account_changes.get(file.saved.party(side).id)
}

pub fn State.note_conversation(edit self, file: CaseFile, side: Side, now: Moment) {
  var saved = copy file.saved
  saved.party(side).talked_at = now
  saved.party(side).asked_to_talk_at = none
  @connections.put(file.id, saved)
}

pub fn State.rename(
  edit self,
  file: CaseFile,
  adoptee: KnownAs,
  relative: KnownAs,
  relationship: Relationship,
) {
  var saved = copy file.saved
  (saved.adoptee.name, saved.relative.name, saved.relationship) = (adoptee, relative, relationship)
  @connections.put(file.id, saved)
}

pub fn State.close(edit self, file: CaseFile, now: Moment) {
  if file.saved.closed_at is not none { return }
  @answers.remove((file.id, file.saved.adoptee.id))
  @answers.remove((file.id, file.saved.relative.id))
  @connections.put(file.id, Connection { ..file.saved, closed_at: now })
}

pub fn State.takes_part(self, person_id: Str) -> Bool {
  @connections.count_by(it => it.person, person_id) > 0
}

pub fn State.count_looked_after(self, person_id: Str) -> Int {
  @connections.count_by(it => it.intermediary, person_id)
}

pub fn State.looks_after_any(self, person_id: Str) -> Bool { @count_looked_after(person_id) > 0 }

pub fn State.add_connection(edit self, tx: Tx, id: Str, take added: Connection) {
  if not is_staff(tx) {
    fail calls.forbidden("Only an intermediary can set up a connection.")
  }

  pair = connection.pair(added.adoptee.id, added.relative.id)
  if @connections.find(it => it.pair, pair) is not none {
    fail calls.invalid("These two people already have a connection.")
  }

  @connections.insert(id, added)
}

// ## Admins
// These change connections without showing the admin any.

fn check_admin(tx: Tx) {
  if not is_admin(tx) { fail calls.forbidden("Only an admin can do that.") }
}

pub fn State.hand_over(edit self, tx: Tx, from_id: Str, to_id: Str) {
  check_admin(tx)
  for id in @connections.all_with_key(it => it.intermediary, from_id).keys() {
    // Nothing but a connection's intermediary has changed so far.
    invariant every key: Text {
      if (old @connections).row(key) is some(was) {
        @connections.row(key) is some(now)
          and identical(now, Connection { ..was, intermediary_id: now.intermediary_id })
      } else {
        @connections.row(key) is none
      }
    }

    saved = @connections.get(id) else panic("the index has just listed it")
    @connections.put(id, Connection { ..saved, intermediary_id: to_id })
  }
}

pub fn State.erase_answers_of(edit self, edit tx: Tx, person_id: Str) {
  require tx.members.get(person_id)?.disabled == true

  check_admin(tx)
  for id in @connections.all_with_key(it => it.person, person_id).keys() {
    // Nothing has happened so far but that answers of theirs were removed.
    invariant every key: (Text, Text) {
      (key.1 == person_id and @answers.row(key) is none)
        or identical(@answers.row(key), (old @answers).row(key))
    }

    // Which put their forms out of date.
    invariant every key: (Text, Text) {
      if @answers.row(key) is none and (old self).answer_of(key.0, key.1) is some(erased) {
        @blank_revisions.row(key) == erased.choice.revision +% 1
      } else {
        @blank_revisions.row(key) == (old @blank_revisions).row(key)
      }
    }

    // And that lapses which were due were noticed.
    invariant every key: (Text, Text) {
      (@lapses.row(key) is none and (old @lapses).row(key) is some(at) and at <= tx.now)
        or identical(@lapses.row(key), (old @lapses).row(key))
    }

    if @find_seat(person_id, id) is some(seat) { @erase_answer(edit tx, seat) }
  }
}

// ## Accounts

fn State.is_recorded_as_disabled(self, person_id: Str) -> Bool {
  @account_changes.get(person_id) is some(:disabled(_))
}

// Call this after disabling, enabling or removing an account. If that changed nothing, nor does
// this.
pub fn State.record_account_change(edit self, tx: Tx, person_id: Str) {
  member = tx.members.get(person_id) else {
    @account_changes.remove(person_id)
    return
  }

  if member.disabled == @is_recorded_as_disabled(person_id) { return }
  @account_changes.put(
    person_id,
    if member.disabled { :disabled(tx.now) } else { :enabled(tx.now) },
  )
}

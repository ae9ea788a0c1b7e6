// All the mending of data that an earlier release saved.
part of state

// Main calls this at every start, before it serves anyone.
pub fn upgrade_saved_data() {
  // Version 0's forms are found by who is recorded as disabled, so that has to be complete first.
  claim before upgrade_from_version_0() { record_disabled_accounts() returned _ }

  record_disabled_accounts()
  watch_earlier_answers()
  if database.state().version <= 0 { upgrade_from_version_0() }
}

// ## At every start
// These look for rows that are missing, and save nothing if none is.

// An earlier release disabled accounts without recording it, so those are dated from this start.
fn record_disabled_accounts() {
  for member in database.members().list().items {
    if member.disabled and not database.state().is_recorded_as_disabled(member.id) {
      database.change(rules.no_caller(), (db, tx) => db.record_account_change(tx, member.id))
    }
  }
}

// An earlier release saved answers with no row in `lapses`. One that has lapsed already needs none.
fn watch_earlier_answers() {
  if database.state().unwatched_answers(Clock.now()).is_empty() { return }
  database.change(rules.no_caller(), (db, tx) => {
    for key in db.unwatched_answers(tx.now) {
      given = db.answers.get(key) else panic("it has just been listed")
      db.lapses.put(key, given.lapses_at)
    }
  })
}

fn State.unwatched_answers(self, now: Moment) -> List<(Text, Text)> {
  @answers.all().keys().filter(key => {
    not @lapses.has(key) and @answers.get(key) is some(given) and now < given.lapses_at
  })
}

// ## Once
// A second run would undo what has happened since, so `State.version` records that there was one.

fn upgrade_from_version_0() {
  database.change(rules.no_caller(), (db, tx) => {
    db.drop_names_from_connections(tx)
    db.outdate_forms_from_before_a_disabling()
    db.version += 1
  })
}

// Version 0 copied a name to an account as its first connection was set up.
fn State.drop_names_from_connections(edit self, tx: Tx) {
  for member in tx.members.list().items {
    if member.invited and @was_invited_by_a_connection(member.id) { @names.remove(member.id) }
  }
}

// Otherwise an admin invited them earlier, and gave their name. Only the account's id shows which.
fn State.was_invited_by_a_connection(self, person_id: Str) -> Bool {
  theirs = @connections.all_with_key(it => it.person, person_id).values()
  first_set_up_at = theirs.map(it => it.set_up_at).min() else return false
  created_at = creation_time(person_id) else return true
  created_at.ms() >= first_set_up_at.ms()
}

// An account's id starts with "m", and then the microseconds at which it was made in 14 hex digits.
fn creation_time(person_id: Str) -> Moment? {
  digits = try person_id.strip_prefix("m")
  Moment.checked_from_ms(try digits.first_bytes(14).parse_digits(16) / 1_000)
}

// Version 0 lost a form's revision with the answer that a disabling erased. So this starts again
// above any that it can have reached.
fn State.outdate_forms_from_before_a_disabling(edit self) {
  for person_id in @account_changes.all().keys() {
    for id in @connections.all_with_key(it => it.person, person_id).keys() {
      if not @answers.has((id, person_id)) { @blank_revisions.put((id, person_id), 1 << 32) }
    }
  }
}

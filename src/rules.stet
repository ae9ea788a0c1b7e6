// The tests behind `State.rules`. Each looks only at the rows that a change has touched. In
// `all_changes`, a row is none before it's added, and after it's removed.
part of state

fn is_staff(tx: Tx) -> Bool { tx.role >= Role.intermediary.rank() }
fn is_admin(tx: Tx) -> Bool { tx.role >= Role.admin.rank() }

fn is_upgrade(before: State, after: State, tx: Tx) -> Bool {
  tx.user_id == "" and after.version != before.version
}

// ## Accounts

fn is_own_name(before: State, after: State, tx: Tx) -> Bool {
  after.joined_unnamed.all_changes(before.joined_unnamed, (id, _, _) => id == tx.user_id)
    and after.names.all_changes(before.names, (id, _, _) => {
      has_joined = tx.members.get(id)?.invited == false
      id == tx.user_id or ((is_staff(tx) or is_upgrade(before, after, tx)) and not has_joined)
    })
}

fn is_own_mail_setting(before: State, after: State, tx: Tx) -> Bool {
  after.wants_no_mail.all_changes(before.wants_no_mail, (id, _, _) => id == tx.user_id)
}

// Enabling an account puts off its prompts, so that's only recorded of one that was disabled.
fn is_true_of_account(before: State, after: State, tx: Tx) -> Bool {
  after.account_changes.all_changes(before.account_changes, (id, was, now) => {
    is_disabled = tx.members.get(id)?.disabled
    match now {
      some(:disabled(at)) => is_disabled == true and at == tx.now
      some(:enabled(at)) => is_disabled == false and at == tx.now and was is some(:disabled(_))
      none => is_disabled is none
    }
  })
}

// ## Connections

fn is_set_up_by_staff(before: State, after: State, tx: Tx) -> Bool {
  after.connections.all_changes(before.connections, (_, was, now) => {
    was is not none or (is_staff(tx) and now?.intermediary_id == tx.user_id)
  })
}

fn keeps_its_people(before: State, after: State) -> Bool {
  after.connections.all_changes(before.connections, (_, was, now) => {
    was is none or (was?.adoptee.id == now?.adoptee.id and was?.relative.id == now?.relative.id)
  })
}

// Only an admin gives a connection to another intermediary, and that's all that they can do to one
// that isn't theirs.
fn is_changed_from_within(before: State, after: State, tx: Tx) -> Bool {
  after.connections.all_changes(before.connections, (_, was, now) => {
    (previous, saved) = (was else return true, now else return true)
    is_within = previous.adoptee.id == tx.user_id
      or previous.relative.id == tx.user_id
      or previous.intermediary_id == tx.user_id
    is_handed_over = is_admin(tx)
      and saved == Connection { ..previous, intermediary_id: saved.intermediary_id }
    is_handed_over or (is_within and saved.intermediary_id == previous.intermediary_id)
  })
}

fn is_agreed_by_relative(before: State, after: State, tx: Tx) -> Bool {
  after.connections.all_changes(before.connections, (_, was, now) => {
    was?.agreed_at == now?.agreed_at or (was?.agreed_at is none and now?.relative.id == tx.user_id)
  })
}

// A no is as final as a yes, and an invitation that has been closed is over.
fn is_agreed_while_invited(before: State, after: State) -> Bool {
  after.connections.all_changes(before.connections, (_, was, now) => {
    was?.agreed_at == now?.agreed_at or (was?.relative.left_at is none and was?.closed_at is none)
  })
}

fn keeps_endings(before: State, after: State) -> Bool {
  after.connections.all_changes(before.connections, (_, was, now) => {
    stays(was?.closed_at, now?.closed_at)
      and stays(was?.adoptee.left_at, now?.adoptee.left_at)
      and stays(was?.relative.left_at, now?.relative.left_at)
  })
}

fn stays(was: Moment?, now: Moment?) -> Bool { was is none or now == was }

fn speaks_for_themselves(before: State, after: State, tx: Tx) -> Bool {
  after.connections.all_changes(before.connections, (_, was, now) => {
    saved = now else return true
    is_own_leaving_or_request(was?.adoptee, saved.adoptee, tx)
      and is_own_leaving_or_request(was?.relative, saved.relative, tx)
  })
}

fn is_own_leaving_or_request(was: Party?, now: Party, tx: Tx) -> Bool {
  has_asked = now.asked_to_talk_at is not none and now.asked_to_talk_at != was?.asked_to_talk_at
  now.id == tx.user_id or (now.left_at == was?.left_at and not has_asked)
}

fn is_looked_after_by_caller(saved: Connection, tx: Tx) -> Bool {
  is_staff(tx) and saved.intermediary_id == tx.user_id
}

fn is_talk_noted_by_intermediary(before: State, after: State, tx: Tx) -> Bool {
  after.connections.all_changes(before.connections, (_, was, now) => {
    saved = now else return true
    is_theirs = is_looked_after_by_caller(saved, tx)
    is_talk_as_noted(was?.adoptee, saved.adoptee, is_theirs, tx.now)
      and is_talk_as_noted(was?.relative, saved.relative, is_theirs, tx.now)
  })
}

// A conversation settles every lapse up to its date, so one that was dated ahead would hide lapses
// to come. Nothing else takes a request to talk off the intermediary's list.
fn is_talk_as_noted(was: Party?, now: Party, may_note: Bool, at: Moment) -> Bool {
  is_request_cleared = was?.asked_to_talk_at is not none and now.asked_to_talk_at is none
  is_noted = is_request_cleared or now.talked_at != was?.talked_at
  not is_noted or (may_note and now.talked_at == at)
}

fn is_closed_by_intermediary(before: State, after: State, tx: Tx) -> Bool {
  after.connections.all_changes(before.connections, (_, was, now) => {
    saved = now else return true
    saved.closed_at == was?.closed_at or is_looked_after_by_caller(saved, tx)
  })
}

fn is_described_by_intermediary(before: State, after: State, tx: Tx) -> Bool {
  after.connections.all_changes(before.connections, (_, was, now) => {
    (previous, saved) = (was else return true, now else return true)
    is_unchanged = has_same_details(previous.adoptee, saved.adoptee)
      and has_same_details(previous.relative, saved.relative)
      and previous.relationship == saved.relationship
      and previous.set_up_at == saved.set_up_at
    is_unchanged or is_looked_after_by_caller(saved, tx)
  })
}

fn has_same_details(was: Party, now: Party) -> Bool {
  was.name == now.name and was.email == now.email
}

// A relative who was also an intermediary could be handed the adoptee's other connections.
fn keeps_roles_apart(before: State, after: State) -> Bool {
  after.connections.all_changes(before.connections, (_, _, now) => {
    saved = now else return true
    not (after.takes_part(saved.intermediary_id)
      or after.looks_after_any(saved.adoptee.id)
      or after.looks_after_any(saved.relative.id))
  })
}

// ## Answers and forms

fn erases_answers(before: State, after: State) -> Bool {
  after.connections.all_changes(before.connections, (id, was, now) => {
    (previous, saved) = (was else return true, now else return true)
    [saved.adoptee.id, saved.relative.id].all(person_id => {
      has_ended = previous.is_open_to(person_id) and not saved.is_open_to(person_id)
      not (has_ended and after.answers.has((id, person_id)))
    })
  })
}

fn is_own_answer(before: State, after: State, tx: Tx) -> Bool {
  after.answers.all_changes(before.answers, ((_, person_id), _, now) => {
    given = now else return true
    person_id == tx.user_id and given.choice.owner == person_id
  })
}

fn is_erased_with_cause(before: State, after: State, tx: Tx) -> Bool {
  after.answers.all_changes(before.answers, ((id, person_id), _, now) => {
    if now is not none or person_id == tx.user_id { return true }
    is_closing = after.connections.get(id) is some(saved)
      and saved.closed_at is not none
      and is_looked_after_by_caller(saved, tx)
    is_closing or (is_admin(tx) and tx.members.get(person_id)?.disabled == true)
  })
}

fn is_own_blank_form(before: State, after: State, tx: Tx) -> Bool {
  if is_upgrade(before, after, tx) { return true }
  after.blank_revisions.all_changes(before.blank_revisions, (key, _, now) => {
    is_erased = before.answers.has(key) and not after.answers.has(key)
    now is not none and (key.1 == tx.user_id or is_erased)
  })
}

fn is_answer_invited(before: State, after: State) -> Bool {
  after.answers.all_changes(before.answers, ((id, person_id), _, now) => {
    now is none or (after.connections.get(id) is some(saved) and saved.is_open_to(person_id))
  })
}

fn lapses_within_a_year(before: State, after: State, tx: Tx) -> Bool {
  after.answers.all_new_values(before.answers, it => it.lapses_at, at => at <= tx.now + 24h * 366)
}

// ## Reminders and lapses

fn is_own_reminder(before: State, after: State, tx: Tx) -> Bool {
  after.reminders.all_changes(before.reminders, ((_, person_id), _, now) => {
    now is none or person_id == tx.user_id
  })
}

// The job that sends a reminder has no user. Once an answer is erased, there's nothing to ask
// about.
fn is_reminder_removed_with_cause(before: State, after: State, tx: Tx) -> Bool {
  after.reminders.all_changes(before.reminders, (key, was, now) => {
    if now is not none or key.1 == tx.user_id { return true }
    is_used_up = tx.user_id == "" and was is some(due_at) and due_at <= tx.now
    is_used_up or not after.answers.has(key)
  })
}

// Otherwise the level could fall with no email, or one could be sent early.
fn is_lapse_kept_to_time(before: State, after: State, tx: Tx) -> Bool {
  after.lapses.all_changes(before.lapses, (key, was, now) => {
    if now is none { return was is some(at) and at <= tx.now }
    now == after.answers.get(key)?.lapses_at
  })
}

// ## Letters and drafts

fn is_own_draft(before: State, after: State, tx: Tx) -> Bool {
  after.drafts.all_changes(before.drafts, ((_, person_id), _, now) => {
    person_id == tx.user_id and (now is none or now?.owner == person_id)
  })
}

// This doesn't use `together`, so that a slip there can't change the rule too.
fn is_letter_welcome(before: State, after: State, tx: Tx) -> Bool {
  after.letters.all_changes(before.letters, ((id, holder_id, _), was, _) => {
    if was is not none { return true }
    saved = before.connections.get(id) else return false
    is_between_them = (holder_id == saved.adoptee.id or holder_id == saved.relative.id)
      and saved.is_open_to(tx.user_id)
    is_between_them
      and before.welcomes_letters(id, saved.adoptee.id, tx.now)
      and before.welcomes_letters(id, saved.relative.id, tx.now)
  })
}

fn State.welcomes_letters(self, id: Str, person_id: Str, now: Moment) -> Bool {
  given = @answers.get((id, person_id)) else return false
  now < given.lapses_at
    and given.choice.read(private_rows.read_as(person_id))?.level
      is some(:letters | :calls | :meeting)
}

fn is_saved_with_room(before: State, after: State) -> Bool {
  if before.has_room() { return true }
  after.letters.all_changes(before.letters, (_, was, _) => was is not none)
    and after.drafts.all_changes(before.drafts, (_, _, now) => {
      saved = now else return true
      size_of_draft(saved) == 0
    })
}

fn is_in_own_name(before: State, after: State, tx: Tx) -> Bool {
  after.letters.all_changes(before.letters, ((_, holder_id, _), was, now) => {
    if was is not none { return true }
    sent = now else return true
    sent.writer_id == tx.user_id and sent.sent_at == tx.now and sent.words.owner == holder_id
  })
}

fn is_own_copy(before: State, after: State, tx: Tx) -> Bool {
  after.letters.all_changes(before.letters, ((_, holder_id, _), was, now) => {
    held = was else return true
    holder_id == tx.user_id and (now is none or now == Letter { ..held, is_sealed: false })
  })
}

// A new copy is of the connection's next letter, whose writer didn't send the last within a week.
fn is_sent_in_turn(before: State, after: State, tx: Tx) -> Bool {
  after.letters.all_changes(before.letters, ((id, _, number), was, _) => {
    if was is not none { return true }
    last = before.last_letters.get(id)
    is_too_soon = last is some(it) and it.writer_id == tx.user_id and tx.now < it.sent_at + 168h
    not is_too_soon
      and number > (last?.number else 0)
      and after.last_letters.get(id)
        == LastLetter { number, writer_id: tx.user_id, sent_at: tx.now }
  })
}

fn is_turn_taken_by_letter(before: State, after: State, tx: Tx) -> Bool {
  after.last_letters.all_changes(before.last_letters, (id, _, now) => {
    (last, saved) = (now else return false, after.connections.get(id) else return false)
    reader_id = if saved.adoptee.id == tx.user_id { saved.relative.id } else { saved.adoptee.id }
    key: LetterKey = (id, reader_id, last.number)
    after.letters.has(key) and not before.letters.has(key)
  })
}

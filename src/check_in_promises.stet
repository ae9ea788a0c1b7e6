// Proofs about checking in and stepping back. They work as those in promises.stet do.
part of state

// This doesn't use `Interval.length`, so that a slip there can't change the promise too.
table days_in(interval: Interval) -> Int {
  :week         => 7
  :two_weeks    => 14
  :month        => 30
  :three_months => 91
  :six_months   => 182
  :year         => 365
}

// The rules in state.stet say how `lapses` may change.
spec fn differs_only_in_answer(db: State, was: State, id: Str, person_id: Str) -> Bool {
  identical(db, State {
    ..was,
    answers: db.answers,
    blank_revisions: db.blank_revisions,
    reminders: db.reminders,
    lapses: db.lapses,
  })
    and every key: (Text, Text) {
      (key.0 == id and key.1 == person_id)
        or (identical(db.answers.row(key), was.answers.row(key))
          and identical(db.blank_revisions.row(key), was.blank_revisions.row(key))
          and identical(db.reminders.row(key), was.reminders.row(key)))
    }
}

// Someone who is taking part can check in from an up-to-date form. That saves what they asked for,
// for as long as they asked, to be asked again two days before, and changes nothing else.
pub fn saves_what_was_asked(
  edit db: State,
  user: User,
  edit tx: Tx,
  id: Text,
  asked: Choice,
) -> ProofOnly<Bool> fails nothing {
  claim result

  saved = db.connections.get(id) else return proof_only(true)
  if not saved.is_open_to(user.id) { return proof_only(true) }
  (was, lapses_at) = (copy db, tx.now + 24h * days_in(asked.ask_again))
  form = check_ins.latest(user, db, id) catch _ { return proof_only(false) }
  returned = check_ins.check_in(user, edit db, edit tx, id, Edit.of(form, asked)) catch _ {
    return proof_only(false)
  }

  proof_only(
    db.answer_of(id, user.id) is some(given)
      and given.choice == returned
      and given.choice.level == asked.level
      and given.choice.ask_again == asked.ask_again
      and given.choice.reassurance == unicode.trim(asked.reassurance)
      and given.lapses_at == lapses_at
      and db.reminders.row((id, user.id)) == lapses_at - 48h
      and db.lapses.row((id, user.id)) == lapses_at
      and differs_only_in_answer(db, was, id, user.id)
  )
}

// Someone who is taking part is never refused a step back. From then on both people are sent
// quiet, whatever either had chosen.
pub fn steps_back_to_quiet(
  edit db: State,
  user: User,
  edit tx: Tx,
  id: Text,
  viewer: User,
  later: Now,
) -> ProofOnly<Bool> fails nothing {
  claim result

  saved = db.connections.get(id) else return proof_only(true)
  if not saved.is_open_to(user.id) { return proof_only(true) }
  check_ins.step_back(user, edit db, edit tx, id) catch _ { return proof_only(false) }
  shown = shown_to(db, viewer, later, id) else return proof_only(true)
  proof_only(shown.shared_level == :quiet)
}

// A step back changes only the level of my answer and its revision, so it doesn't move the day that
// the intermediary sees.
pub fn steps_back_and_no_more(edit db: State, user: User, edit tx: Tx, id: Text) -> ProofOnly<Bool>
    fails nothing {
  claim result

  was = copy db
  check_ins.step_back(user, edit db, edit tx, id) catch _ { return proof_only(true) }
  proof_only(
    differs_only_in_answer(db, was, id, user.id)
      and identical(db.reminders, was.reminders)
      and identical(
        db.answer_of(id, user.id),
        was.answer_of(id, user.id).map(it => OpenedAnswer {
          ..it,
          choice: Choice { ..it.choice, level: :quiet, revision: db.revision_of(id, user.id) },
        }),
      )
  )
}

// What can happen while a form of mine is open, or on its way.
pub type FormEvent = own_write(AnswerWrite) | set_disabled(person_id: Text, is_disabled: Bool)

// Returns true if it's a write of mine that's accepted.
fn try_form_event(
  edit db: State,
  user: User,
  edit tx: Tx,
  id: Text,
  admin: Staff,
  edit admins_tx: Tx,
  event: FormEvent,
) -> Bool {
  spec was = (old db).revision_of(id, user.id)
  claim db.revision_of(id, user.id) == was +% 1
    or (db.revision_of(id, user.id) == was and not result)

  match event {
    :own_write(write) => try_answer_write(edit db, user, edit tx, id, write)
    :set_disabled(person_id, is_disabled) => {
      var changed = copy db  // A change that fails isn't saved.
      people.set_disabled(admin, edit changed, edit admins_tx, person_id, is_disabled) catch _ {
        return false
      }

      db = changed
      false
    }
  }
}

// Once I've checked in or stepped back, a form that I opened earlier can't
// change my level, whether or not I have an answer, however many times I've changed my mind, and
// whoever has been disabled or enabled before or since.
pub fn overrules_an_older_form(
  edit db: State,
  user: User,
  edit tx: Tx,
  id: Text,
  admin: Staff,
  edit admins_tx: Tx,
  events: [FormEvent],
  asked: Choice,
) -> ProofOnly<Bool> fails nothing {
  claim result

  form = check_ins.latest(user, db, id) catch _ { return proof_only(true) }
  var has_written = false
  for i, event in events {
    // No list is long enough to bring the revision back round to the form's.
    invariant Int(db.revision_of(id, user.id) -% form.revision) <= i
    invariant not has_written or db.revision_of(id, user.id) != form.revision

    if try_form_event(edit db, user, edit tx, id, admin, edit admins_tx, event) {
      has_written = true
    }
  }

  if not has_written { return proof_only(true) }
  was = copy db
  _ = check_ins.check_in(user, edit db, edit tx, id, Edit.of(form, asked)) catch _ {
    return proof_only(true)
  }

  proof_only(
    db.answer_of(id, user.id)?.choice.level
      == (was.answer_of(id, user.id)?.choice.level else :quiet)
  )
}

// Only a check-in says that I'd welcome more, or for longer. So nothing else that I do raises my
// answer in any connection, or brings back one that has lapsed.
pub fn raises_only_by_checking_in(
  edit db: State,
  user: User,
  edit tx: Tx,
  id: Text,
  write: ConnectionWrite,
  any_id: Text,
  later: Moment,
) -> ProofOnly<Bool> fails nothing {
  claim result

  if write is :check_in(_) { return proof_only(true) }
  was = copy db
  _ = make_connection_write(user, edit db, edit tx, id, write) catch _ { return proof_only(true) }
  proof_only(
    level_at(db.answer_of(any_id, user.id), later) == :quiet
      or identical(db.answer_of(any_id, user.id), was.answer_of(any_id, user.id))
  )
}

// Nothing that I do changes when anyone else is asked again, or drops an email that's waiting.
pub fn leaves_others_to_be_asked(
  edit db: State,
  user: User,
  edit tx: Tx,
  id: Text,
  write: ConnectionWrite,
  key: (Text, Text),
) -> ProofOnly<Bool> fails nothing {
  claim result
  claim never uses jobs.Queue.remove_for

  if key.1 == user.id { return proof_only(true) }
  was = copy db
  _ = make_connection_write(user, edit db, edit tx, id, write) catch _ { return proof_only(true) }
  proof_only(
    identical(db.reminders.row(key), was.reminders.row(key))
      and identical(db.answers.row(key), was.answers.row(key))
      and identical(db.wants_no_mail, was.wants_no_mail)
  )
}

// The writes that an adoptee or a relative can make, as values, so that one proof can cover every
// write of a kind. Each `make_` function calls the export itself, and fails if that's refused. Each
// `try_` function returns false instead. Their claims say what that kind of write may change.
part of state

// ## The writes in connections.stet and check_ins.stet

pub type ConnectionWrite = agree | ask_to_talk | leave | check_in(change: Edit<Choice>) | step_back

// Returns the choice that a check-in saved.
fn make_connection_write(
  user: User,
  edit db: State,
  edit tx: Tx,
  id: Text,
  write: ConnectionWrite,
) -> Choice? {
  spec now = (old tx).now
  claim if fails { identical(db, old db) }
  claim identical(db, State {
    ..old db,
    connections: db.connections,
    answers: db.answers,
    blank_revisions: db.blank_revisions,
    reminders: db.reminders,
    lapses: db.lapses,
  })

  claim every other_id: Text {
    other_id == id or identical(db.sight(user, now, other_id), (old db).sight(user, now, other_id))
  }

  claim if succeeds {
    (old db).sight(user, now, id) is some(seen)
      and identical(
        without_level(db.sight(user, now, id)),
        without_level(sight_after(seen, now, write, result)),
      )
  }

  match write {
    :agree => connections.agree(user, edit db, edit tx, id)
    :ask_to_talk => connections.ask_to_talk(user, edit db, edit tx, id)
    :leave => connections.leave(user, edit db, edit tx, id)
    :check_in(change) => return check_ins.check_in(user, edit db, edit tx, id, change)
    :step_back => check_ins.step_back(user, edit db, edit tx, id)
  }

  none
}

// ## Just those in check_ins.stet

pub type AnswerWrite = step_back | check_in(change: Edit<Choice>)

fn try_answer_write(edit db: State, user: User, edit tx: Tx, id: Text, write: AnswerWrite) -> Bool {
  claim if result {
    db.revision_of(id, user.id) == (old db).revision_of(id, user.id) +% 1
  } else {
    db.revision_of(id, user.id) == (old db).revision_of(id, user.id)
  }

  match write {
    :step_back => check_ins.step_back(user, edit db, edit tx, id) catch _ { return false }
    :check_in(change) => _ = check_ins.check_in(user, edit db, edit tx, id, change) catch _ {
      return false
    }
  }

  true
}

// ## The writes in letters.stet

pub type LetterWrite = save_draft(Writing) | send(Writing) | open(number: Int) | remove(number: Int)

fn make_letter_write(user: User, edit db: State, edit tx: Tx, id: Text, write: LetterWrite) {
  // Nothing done with letters changes an answer or a reminder, or drops an email that's waiting.
  claim identical(db, State {
    ..old db,
    drafts: db.drafts,
    letters: db.letters,
    last_letters: db.last_letters,
  })

  claim never uses jobs.Queue.remove_for

  // Only a send makes a letter.
  claim if write is not :send(_) {
    every key: LetterKey {
      db.letters.row(key) is none or (old db).letters.row(key) is not none
    }
  }

  match write {
    :save_draft(writing) => letters.save_draft(user, edit db, edit tx, id, writing)
    :send(writing) => letters.send(user, edit db, edit tx, id, writing)
    :open(number) => letters.open(user, edit db, edit tx, id, number)
    :remove(number) => letters.remove(user, edit db, edit tx, id, number)
  }
}

fn try_letter_write(user: User, edit db: State, edit tx: Tx, id: Text, write: LetterWrite) -> Bool {
  claim if result {
    step: u64 = if write is :open(_) | :remove(_) { 0 } else { 1 }
    db.draft_revision(id, user.id) == (old db).draft_revision(id, user.id) +% step
  }

  spec was = db.draft_revision(id, user.id)
  make_letter_write(user, edit db, edit tx, id, write) catch _ { return false }
  prove if write is :save_draft(_) | :send(_) {
    db.drafts.row((id, user.id)) is some(saved) and saved.owner == user.id
  }

  prove if write is :save_draft(_) { db.draft_revision(id, user.id) == was +% 1 }
  prove if write is :send(_) { db.draft_revision(id, user.id) == was +% 1 }
  true
}

// Returns the refusal, if there is one.
fn refusal_of_letter_write(
  user: User,
  edit db: State,
  edit tx: Tx,
  id: Text,
  write: LetterWrite,
) -> calls.CallError? {
  make_letter_write(user, edit db, edit tx, id, write) catch failure {
    return match failure {
      calls.CallError(refusal) => refusal
      else => calls.refusal(:failed)
    }
  }

  none
}

// Proofs about the email that goes when the shared level falls. They work as those in promises.stet
// do. An email is owed once `nudges.queue` is called, and that has claims of its own.
part of state

// This is quiet once the connection isn't open to them. It doesn't use `together`, so that a slip
// there can't change the promise too.
spec fn State.level_for(self, user: User, id: Str, at: Moment) -> Level {
  saved = @connections.row(id) else return :quiet
  if not saved.is_open_to(user.id) { return :quiet }
  (mine, theirs) = (@answer_of(id, user.id), @answer_of(id, other_than(user, saved)))
  pace.gentler(level_at(mine, at), level_at(theirs, at))
}

spec fn is_lower(level: Level, was: Level) -> Bool {
  level != was and pace.gentler(level, was) == level
}

spec fn State.other_in(self, user: User, id: Str) -> Text? {
  @connections.row(id).map(saved => other_than(user, saved))
}

// A write first sends the email for a lapse that the job hasn't reached.
spec fn State.has_unnoticed_lapse(self, id: Str, now: Moment) -> Bool {
  any person_id: Text { @lapses.row((id, person_id)) is some(at) and at <= now }
}

// A step back or a check-in that lowers the level emails the other person once, and nobody else.
// One that doesn't, as when it's repeated or refused, emails nobody.
pub fn emails_just_a_fall(edit db: State, user: User, edit tx: Tx, id: Text, write: AnswerWrite)
    fails nothing {
  spec was = (old db).level_for(user, id, (old tx).now)
  claim if is_lower(db.level_for(user, id, tx.now), was) {
    nudges.queue.calls.size == 1
      and every nudges.queue(_, _, reader_id) returned _ { db.other_in(user, id) == reader_id }
  } else if not (old db).has_unnoticed_lapse(id, tx.now) {
    nudges.queue never called
  }

  _ = try_answer_write(edit db, user, edit tx, id, write)
}

// A leaving emails the other person just when a step back would have, and the intermediary too.
pub fn emails_a_leaving_alike(edit db: State, user: User, edit tx: Tx, id: Text) fails nothing {
  spec was_quiet = (old db).level_for(user, id, (old tx).now) == :quiet
  claim if not was_quiet { nudges.queue.calls.size == 2 }
  claim if not was_quiet and (old db).other_in(user, id) is some(their_id) {
    nudges.queue(person_id: their_id) called
  }

  claim if not was_quiet and (old db).connections.row(id) is some(saved) {
    nudges.queue(person_id: saved.intermediary_id) called
  }

  claim if was_quiet and not (old db).has_unnoticed_lapse(id, (old tx).now) {
    every nudges.queue(_, _, reader_id) returned _ {
      (old db).connections.row(id)?.intermediary_id == reader_id
    }
  }

  connections.leave(user, edit db, edit tx, id) catch _ { return }
}

// So does a lapse, going by the level just before it. It isn't emailed early, or a second time.
pub fn emails_a_lapse_alike(edit db: State, user: User, edit tx: Tx, id: Text) fails nothing {
  claim if (old db).answer_of(id, user.id)?.lapses_at is some(at)
      and (old db).lapses.row((id, user.id)) == at {
    if at <= tx.now and db.level_for(user, id, at - 1ms) != :quiet {
      nudges.queue.calls.size == 1
        and every nudges.queue(_, _, reader_id) returned _ { db.other_in(user, id) == reader_id }
    } else {
      nudges.queue never called
    }
  }

  db.notice_lapse(edit tx, (id, user.id))
  db.notice_lapse(edit tx, (id, user.id))
}

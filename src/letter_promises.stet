// Proofs about sending and reading letters. They work as those in promises.stet do.
part of state

// Someone who is taking part is refused at quiet, always in the same words, and then for seven days
// after a letter of their own that's the latest. Otherwise their letter goes, so long as their
// screen is up to date and it has 1 to 10,000 characters, unless there's no room.
pub fn sends_just_when_allowed(
  edit db: State,
  user: User,
  edit tx: Tx,
  id: Text,
  writing: Writing,
) -> ProofOnly<Bool> fails nothing {
  claim result

  saved = db.connections.get(id) else return proof_only(true)
  if not saved.is_open_to(user.id) { return proof_only(true) }
  draft = letters.draft(user, db, id) catch _ { return proof_only(false) }
  spec is_quiet = level_at(db.answer_of(id, user.id), tx.now) == :quiet
    or level_at(db.answer_of(id, other_than(user, saved)), tx.now) == :quiet
  is_too_soon = db.last_letters.get(id) is some(last)
    and last.writer_id == user.id
    and tx.now < last.sent_at + 168h
  is_fit =
    writing.revision == draft.revision and 1 <= unicode.trim(writing.words).char_count() <= 10_000

  had_room = db.has_room()
  refusal = refusal_of_letter_write(user, edit db, edit tx, id, :send(writing))
  proof_only(
    if is_quiet {
      refusal?.message == "It's quiet for now, so this hasn't been sent."
    } else if is_too_soon {
      refusal?.code == "too_soon"
    } else if is_fit and not had_room {
      refusal?.code == "no_room"
    } else {
      (refusal is none) == is_fit
    }
  )
}

// A letter that goes clears its writer's draft, and gives both people all of its trimmed words. The
// reader can't have them until they open it.
pub fn delivers_what_was_written(
  edit db: State,
  writer: User,
  edit tx: Tx,
  id: Text,
  writing: Writing,
  reader: User,
) -> ProofOnly<Bool> fails nothing {
  claim result

  saved = db.connections.get(id) else return proof_only(true)
  if reader.id != other_than(writer, saved) { return proof_only(true) }
  letters.send(writer, edit db, edit tx, id, writing) catch _ { return proof_only(true) }
  number = db.last_letters.get(id)?.number else return proof_only(false)
  draft = letters.draft(writer, db, id) catch _ { return proof_only(false) }
  kept = letters.read(writer, db, id, number) catch _ { return proof_only(false) }
  is_sealed = reply(() => letters.read(reader, db, id, number)) is :refused(_)

  letters.open(reader, edit db, edit tx, id, number) catch _ { return proof_only(false) }
  received = letters.read(reader, db, id, number) catch _ { return proof_only(false) }
  words = unicode.trim(writing.words)
  proof_only(draft.words == "" and kept == words and is_sealed and received == words)
}

// The harm: at any level and stage, nothing stands between me and a letter that I hold.
pub fn keeps_letters_readable(
  edit db: State,
  user: User,
  edit tx: Tx,
  id: Text,
  number: Int,
) -> ProofOnly<Bool> fails nothing {
  claim result

  saved = db.connections.get(id) else return proof_only(true)
  if saved.agreed_at is none or not may_know_of(user, saved) { return proof_only(true) }
  held = db.letters.get((id, user.id, number)) else return proof_only(true)
  if held.words.owner != user.id { return proof_only(true) }

  listed = letters.list(user, db, id, true) catch _ { return proof_only(false) }
  letters.open(user, edit db, edit tx, id, number) catch _ { return proof_only(false) }
  _ = letters.read(user, db, id, number) catch _ { return proof_only(false) }
  proof_only(any it in listed.envelopes { it.number == number })
}

// Once I've saved, discarded or sent, a screen from before that can't save or send. So it can't
// replace or erase the newer draft, and a send that's repeated makes no second letter.
pub fn refuses_an_older_screen(
  edit db: State,
  user: User,
  edit tx: Tx,
  id: Text,
  in_between: [LetterWrite],
  last: LetterWrite,
  words: Text,
  is_sending: Bool,
) -> ProofOnly<Bool> fails nothing {
  claim result

  if last is :open(_) | :remove(_) { return proof_only(true) }
  shown = letters.draft(user, db, id) catch _ { return proof_only(true) }
  for i, write in in_between {
    // No list is long enough to bring the revision back round to the screen's.
    invariant Int(db.draft_revision(id, user.id) -% shown.revision) <= i

    if not try_letter_write(user, edit db, edit tx, id, write) { return proof_only(true) }
  }

  if not try_letter_write(user, edit db, edit tx, id, last) { return proof_only(true) }
  writing = Writing { words, revision: shown.revision }
  stale: LetterWrite = if is_sending { :send(writing) } else { :save_draft(writing) }
  refusal = refusal_of_letter_write(user, edit db, edit tx, id, stale)
  proof_only(refusal is not none)
}

// Someone who is taking part can save a draft at any level, from an up-to-date screen. After they
// leave, or it's closed, or while there's no room, only a blank one is accepted.
pub fn saves_a_draft(
  edit db: State,
  user: User,
  edit tx: Tx,
  id: Text,
  typed: Text,
) -> ProofOnly<Bool> fails nothing {
  claim result

  saved = db.connections.get(id) else return proof_only(true)
  if saved.agreed_at is none or not may_know_of(user, saved) { return proof_only(true) }
  shown = letters.draft(user, db, id) catch _ { return proof_only(false) }
  words = unicode.trim(typed)
  is_allowed = words.char_count() <= 10_000
    and ((saved.is_open_to(user.id) and db.has_room()) or words.is_empty())
  saving: LetterWrite = :save_draft(Writing { words: typed, revision: shown.revision })
  if refusal_of_letter_write(user, edit db, edit tx, id, saving) is not none {
    return proof_only(not is_allowed)
  }

  found = letters.draft(user, db, id) catch _ { return proof_only(false) }
  proof_only(is_allowed and found.words == words)
}

// Agreeing, checking in, stepping back, asking to talk and leaving touch no letter, draft or wait,
// not even my own.
pub fn leaves_letters_alone(
  edit db: State,
  user: User,
  edit tx: Tx,
  id: Text,
  write: ConnectionWrite,
) -> ProofOnly<Bool> fails nothing {
  claim result

  was = copy db
  _ = make_connection_write(user, edit db, edit tx, id, write) catch _ { return proof_only(true) }
  proof_only(
    identical(db.letters, was.letters)
      and identical(db.drafts, was.drafts)
      and identical(db.last_letters, was.last_letters)
  )
}

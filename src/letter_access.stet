// What someone may see and do of letters and drafts. Each of these goes by a Seat, so it only
// reaches the rows of the person who is asking.
part of state

// ## Drafts

pub fn State.own_draft(self, seat: Seat) -> SavedDraft {
  saved = @drafts.get((seat.id, seat.own_id())) else return SavedDraft {}
  saved.read(private_rows.read_as(seat.own_id())) else panic("a draft is saved under its owner")
}

pub fn State.put_own_draft(edit self, seat: Seat, draft: SavedDraft) {
  @drafts.put((seat.id, seat.own_id()), Private(seat.own_id(), draft))
}

// ## Sending

pub fn State.waits_until(self, seat: Seat, now: Moment) -> Moment? {
  letter.wait_after(@last_letters.get(seat.id), seat.own_id(), now)
}

// Gives each of the two a copy. `State.rules` says when that may be done.
pub fn State.deliver(edit self, seat: Seat, take words: Words, now: Moment) {
  (writer_id, reader_id) = (seat.own_id(), seat.their_id())
  number = (@last_letters.get(seat.id)?.number else 0) + 1
  kept = Letter { writer_id, sent_at: now, is_sealed: false, words: Private(writer_id, words) }
  sealed = Letter { ..kept, is_sealed: true, words: Private(reader_id, words) }
  @letters.insert((seat.id, writer_id, number), kept)
  @letters.insert((seat.id, reader_id, number), sealed)
  @last_letters.put(seat.id, LastLetter { number, writer_id, sent_at: now })
}

// ## Reading

// All that shows of a letter without its words.
pub data Envelope { key number: Int, is_mine: Bool, sent_at: Moment, is_sealed: Bool }

// The newest comes first.
pub fn State.own_letter_numbers(self, seat: Seat) -> List<Int> {
  claim every number: Int {
    result.has(number) == (@letters.row((seat.id, seat.own_id(), number)) is not none)
  }

  claim result.strictly_sorted((one, other) => one > other)

  keys = @letters.all().under((seat.id, seat.own_id())).keys()
  prove every key in keys { key.0 == seat.id and key.1 == seat.own_id() }
  prove every j in 0..keys.size {
    every i in 0..j { keys[i].2 < keys[j].2 }
  }

  keys.map(key => key.2).reversed()
}

pub fn State.own_envelope(self, seat: Seat, number: Int) -> Envelope? {
  @letters.read((seat.id, seat.own_id(), number), held => Envelope {
    number,
    is_mine: held.writer_id == seat.own_id(),
    sent_at: held.sent_at,
    is_sealed: held.is_sealed,
  })
}

pub fn State.has_sealed_letter(self, seat: Seat) -> Bool {
  claim result == any number: Int {
    @letters.row((seat.id, seat.own_id(), number))?.is_sealed == true
  }

  @letters.count_by(it => it.sealed, (seat.id, seat.own_id())) > 0
}

pub fn State.own_words(self, seat: Seat, number: Int) -> Words {
  held = @own_letter(seat, number)
  if held.is_sealed { fail calls.forbidden("Open this letter to read it.") }
  held.words.read(private_rows.read_as(seat.own_id())) else panic("a copy is saved under its owner")
}

pub fn State.open_own_letter(edit self, seat: Seat, number: Int) {
  held = @own_letter(seat, number)
  @letters.put((seat.id, seat.own_id(), number), Letter { ..held, is_sealed: false })
}

pub fn State.remove_own_letter(edit self, seat: Seat, number: Int) {
  @letters.remove((seat.id, seat.own_id(), number))
}

fn State.own_letter(self, seat: Seat, number: Int) -> Letter {
  @letters.get((seat.id, seat.own_id(), number))
    else fail calls.not_found("You have no such letter.")
}

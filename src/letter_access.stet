// What someone may see and do of letters and drafts. Each of these goes by a Seat, so it only
// reaches the rows of the person who is asking.
part of state

// ## Drafts

pub fn State.own_draft(self, seat: Seat) -> SavedDraft {
  saved = @drafts.get((seat.id, seat.own_id())) else return SavedDraft {}
  saved.read(private_rows.read_as(seat.own_id())) else panic("a draft is saved under its owner")
}

pub fn State.put_own_draft(edit self, seat: Seat, draft: SavedDraft) {
  @drafts.put((seat.id, seat.own_id()), Private(seat.own_id(), draft))
}

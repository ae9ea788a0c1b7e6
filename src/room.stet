// Letters and drafts may only take a third of the server's memory, so that the rest is always there
// for signing in and asking for less. They're counted, since a transaction can't measure memory.
part of state

// Both are in bytes. There's no limit if the server doesn't know how much memory it has.
pub data Room { taken: Int = 0, limit: Int? = none }

// Whether another letter or draft may be saved, of any length.
pub fn State.has_room(self) -> Bool { @room.taken < (@room.limit else return true) }

// The extra is for its row, and for what's kept of the calls that send and open it.
fn size_of_letter(held: Letter) -> Int {
  (held.words.read(private_rows.read_as(held.words.owner))?.size else panic("it's theirs")) + 1_000
}

fn size_of_draft(saved: Private<SavedDraft>) -> Int {
  saved.read(private_rows.read_as(saved.owner))?.words.size else panic("it's theirs")
}

fn State.count_room_taken_since(edit self, before: State) {
  growth = @letters.total_change(before.letters, size_of_letter)
    + @drafts.total_change(before.drafts, size_of_draft)
  @room.taken += Int(growth)
}

// Call this at each start, since the server may have been given more memory or less.
pub fn measure_room() {
  var room = Room { limit: runtime.read(:memory_limit).map(bytes => bytes / 3) }
  saved = database.state()
  for row in saved.letters.all() { room.taken += size_of_letter(row.value()) }
  for row in saved.drafts.all() { room.taken += size_of_draft(row.value()) }
  if room != saved.room {
    database.change(rules.no_caller(), (db, _) => { db.room = room })
  }
}

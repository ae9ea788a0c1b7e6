// What an adoptee or a relative may see and do. State's tables are private, so queries and
// mutations get their rows from here or from staff_access.stet, and don't test the caller
// themselves.
part of state

// Someone's place in a connection. Only this module can make one, so an export can't skip the
// check, or ask as the other person. It gives out only what they may see.
pub check Seat { pub readonly id: Text, pub readonly side: Side, saved: Connection }

// Where a connection stands, as one of its two people sees it. If the other has left it's still
// `open`, and quiet, until the intermediary has had the chance to break that news.
pub type Stage = invited | open | left | closed

// A stranger gets the same answer as for a connection that doesn't exist.
pub fn State.seat(self, user: User, id: Str) -> Seat {
  @find_seat(user.id, id) else fail calls.not_found("There's no such connection of yours.")
}

pub fn State.seats(self, user: User) -> List<Seat> {
  claim every seat in result { identical(@find_seat(user.id, seat.id), some(seat)) }
  claim every id: Text {
    if @find_seat(user.id, id) is some(seat) {
      any listed in result { identical(listed, seat) }
    }
  }

  claim result.strictly_sorted((one, other) => @comes_before(one.id, other.id))

  ids = @connections.all_with_key(it => it.person, user.id).keys()
  prove ids.all_distinct(id => id)
  prove every j in 0..ids.size {
    every i in 0..j { ids[i] < ids[j] }
  }

  prove every id: Text {
    if @find_seat(user.id, id) is not none { ids.has(id) }
  }

  found = ids.filter_map(id => @find_seat(user.id, id))
  prove every j in 0..found.size {
    every i in 0..j { found[i].id < found[j].id }
  }

  found.sorted_by(seat => seat.saved.set_up_at)
}

// The oldest comes first.
spec fn State.comes_before(self, id: Str, other_id: Str) -> Bool {
  @connections.row(id) is some(one)
    and @connections.row(other_id) is some(other)
    and (one.set_up_at < other.set_up_at or (one.set_up_at == other.set_up_at and id < other_id))
}

fn State.find_seat(self, person_id: Str, id: Str) -> Seat? {
  claim if result is some(seat) { seat.saved.party(seat.side).id == person_id }

  // If a relative says no, the adoptee should hear that from a person, and not from a screen.
  claim if result is some(seat) and seat.side is :adoptee { seat.saved.agreed_at is not none }

  saved = try @connections.get(id)
  if saved.is_withdrawn() { return none }
  if saved.relative.id == person_id { return Seat { id, side: :relative, saved } }
  if saved.adoptee.id == person_id and saved.agreed_at is not none {
    return Seat { id, side: :adoptee, saved }
  }

  none
}

pub fn Seat.stage(self) -> Stage {
  if @saved.closed_at is not none { return :closed }
  if @saved.party(@side).left_at is not none { return :left }
  if @saved.agreed_at is none { :invited } else { :open }
}

fn Seat.own_id(self) -> Str { @saved.party(@side).id }
pub fn Seat.their_id(self) -> Str { @saved.party(@side.other()).id }
pub fn Seat.own_name(self) -> Str { @saved.party(@side).name }
pub fn Seat.their_name(self) -> Str { @saved.party(@side.other()).name }
pub fn Seat.has_asked_to_talk(self) -> Bool { @saved.party(@side).asked_to_talk_at is not none }
pub fn Seat.intermediary_id(self) -> Str { @saved.intermediary_id }
pub fn Seat.adoptee_id(self) -> Str { @saved.adoptee.id }

// This is none for the relative, since it may name another, as "Half-brother (Ruth's son)" does.
pub fn Seat.relationship(self) -> Text? {
  if @side is :adoptee { @saved.relationship } else { none }
}

// This reads `names`, and not `account_name`, which can fall back on a connection that the caller
// mustn't know of. Staff always have a row, since an admin's invitation or the first start names
// them.
pub fn State.intermediary_name(self, seat: Seat) -> Text {
  @names.get(seat.saved.intermediary_id) else panic("an intermediary's name is never removed")
}

pub fn State.agree(edit self, seat: Seat, now: Moment) {
  require seat.stage() is :invited

  @connections.put(seat.id, Connection { ..seat.saved, agreed_at: now })
}

pub fn State.leave(edit self, edit tx: Tx, seat: Seat) {
  require seat.stage() is :invited | :open

  var saved = copy seat.saved
  saved.party(seat.side).left_at = tx.now
  @erase_answer(edit tx, seat)
  @connections.put(seat.id, saved)
}

pub fn State.ask_to_talk(edit self, seat: Seat, now: Moment) {
  var saved = copy seat.saved
  saved.party(seat.side).asked_to_talk_at = now
  @connections.put(seat.id, saved)
}

// ## Answers
// Only `own_answer` and `together` give out anything of a choice. `State.rules` looks inside one
// too. main.stet claims that nothing else can.

pub data OpenedAnswer { choice: Choice, lapses_at: Moment }

pub fn State.own_answer(self, seat: Seat) -> OpenedAnswer? { @opened_answer(seat, seat.side) }

// All that one person may learn from the other's answer.
pub data Together { level: Level, their_reassurance: Text }

// A reassurance stays when its answer lapses. If it went, that would show the lapse.
pub fn State.together(self, seat: Seat, now: Moment) -> Together {
  if seat.stage() is not :open { return Together { level: :quiet, their_reassurance: "" } }
  (mine, theirs) = (@opened_answer(seat, seat.side), @opened_answer(seat, seat.side.other()))
  Together {
    level: pace.shared_level(mine.map(welcome_of), theirs.map(welcome_of), now),
    their_reassurance: theirs?.choice.reassurance else "",
  }
}

fn welcome_of(opened: OpenedAnswer) -> Welcome {
  Welcome { level: opened.choice.level, lapses_at: opened.lapses_at }
}

fn State.opened_answer(self, seat: Seat, side: Side) -> OpenedAnswer? {
  person_id = seat.saved.party(side).id
  saved = try @answers.get((seat.id, person_id))
  choice = try saved.choice.read(private_rows.read_as(person_id))
  OpenedAnswer { choice, lapses_at: saved.lapses_at }
}

pub fn Seat.check_open(self) {
  match @stage() {
    :open => {}
    :invited => fail calls.forbidden("Agree to take part before you check in.")
    :left => fail calls.forbidden("You've left this connection.")
    :closed => fail calls.forbidden("This connection has been closed.")
  }
}

// ## Reminders

pub fn State.remind_at(edit self, seat: Seat, at: Moment) {
  @reminders.put((seat.id, seat.saved.party(seat.side).id), at)
}

pub fn State.reminder_times(self) -> store.Times<(Text, Text)> { @reminders.times(it => it.due) }

// Returns false if its answer has been erased since, so that there's nothing to ask about.
pub fn State.use_up_reminder(edit self, tx: Tx, key: (Text, Text)) -> Bool {
  require tx.user_id == "" and @reminders.get(key) is some(due_at) and due_at <= tx.now
  claim result == (old @answers).has(key)

  @reminders.remove(key)
  @answers.has(key)
}

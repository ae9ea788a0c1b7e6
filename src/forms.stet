// When a check-in form goes out of date.
//
// A form can be left open for days, or be held up on its way, and mustn't undo what its owner has
// said since. So a check-in is refused if the choice that its form began from has changed. That
// choice has a revision, or else it would look the same after they'd changed their mind and changed
// it back. The revision goes up by one when:
// - They check in.
// - They step back, even with no answer, since their first check-in may be on its way.
// - Their answer is erased, as they leave or are disabled, since they may be enabled again.
//
// A lapse leaves it alone. So does a closing, after which every check-in is refused anyway.
//
// The revision is kept in their answer's choice or, while they have no answer, in
// `blank_revisions`. Only this file moves it, apart from once in upgrade.stet.
part of state

// What their check-in form starts from.
pub fn State.own_form(self, seat: Seat) -> Choice {
  @own_answer(seat)?.choice else Choice {
    ..answer.first_choice(),
    revision: @blank_revisions.get((seat.id, seat.own_id())) else 0,
  }
}

// This comes from what's saved, and never from the browser.
fn State.next_revision(self, seat: Seat) -> u64 { @own_form(seat).revision +% 1 }

// Returns the choice as it's saved.
pub fn State.put_own_answer(
  edit self,
  edit tx: Tx,
  seat: Seat,
  choice: Choice,
  lapses_at: Moment,
) -> Choice {
  seat.check_open()
  revised = Choice { ..choice, revision: @next_revision(seat) }
  @set_answer(edit tx, seat, Answer { choice: Private(seat.own_id(), revised), lapses_at })
  revised
}

// This leaves the day that the answer lapses alone, and gives no answer to someone who has none, so
// the intermediary can't tell that it happened.
pub fn State.step_back(edit self, edit tx: Tx, seat: Seat) {
  own = @own_answer(seat) else return @put_blank_form(seat)
  _ = @put_own_answer(edit tx, seat, Choice { ..own.choice, level: :quiet }, own.lapses_at)
}

fn State.erase_answer(edit self, edit tx: Tx, seat: Seat) {
  claim every key: (Text, Text) {
    is_theirs = key.0 == seat.id and key.1 == seat.own_id()
    if is_theirs and (old self).answer_of(key.0, key.1) is some(erased) {
      @blank_revisions.row(key) == erased.choice.revision +% 1
    } else {
      @blank_revisions.row(key) == (old @blank_revisions).row(key)
    }
  }

  if @own_answer(seat) is not none { @put_blank_form(seat) }
  @set_answer(edit tx, seat, none)
}

// For someone who has no answer, or is about to lose it.
fn State.put_blank_form(edit self, seat: Seat) {
  @blank_revisions.put((seat.id, seat.own_id()), @next_revision(seat))
}

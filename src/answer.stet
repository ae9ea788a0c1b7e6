// What someone said at their latest check-in, as it's saved.
import server/private_rows { Private }
import ../share/levels { Interval, Level, max_reassurance }

pub type Reassurance = Text
  where it.char_count() <= max_reassurance, "Keep your reassurance to 160 characters."

pub data Choice {
  level: Level,
  ask_again: Interval,
  reassurance: Reassurance,
  revision: u64 = 0,  // See forms.stet.
}

// Where a form starts for someone who hasn't answered.
pub fn first_choice() -> Choice { Choice { level: :quiet, ask_again: :month, reassurance: "" } }

// The intermediary may know when an answer lapses, so only the choice is private. Its owner is the
// person who made it.
pub data Answer { choice: Private<Choice>, lapses_at: Moment }

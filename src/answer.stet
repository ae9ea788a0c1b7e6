// What someone said at their latest check-in, as it's saved.
import server/private_rows { Private }
import ../share/levels { Interval, Level, max_reassurance }

pub type Reassurance = Text
  where it.char_count() <= max_reassurance, "Keep your reassurance to 160 characters."

pub data Choice {
  level: Level,
  ask_again: Interval,
  reassurance: Reassurance,

  // Each check-in, step back and erasing adds one. Otherwise a form would still look up to date
  // after its owner had changed their mind and changed it back.
  revision: u64 = 0,
}

// The revision comes from what's saved, and never from the browser.
pub fn Choice.following(self, saved: Choice) -> Choice {
  Choice { ..self, revision: saved.revision +% 1 }
}

// Where a form starts for someone who hasn't answered.
pub fn first_choice() -> Choice { Choice { level: :quiet, ask_again: :month, reassurance: "" } }

// The intermediary may know when an answer lapses, so only the choice is private. Its owner is the
// person who made it.
pub data Answer { choice: Private<Choice>, lapses_at: Moment }

// How the page speaks of each level, interval and role.
import ../../share/levels { Interval, Level }
import ../../src/roles { Role }

pub table title(level: Level) -> Str {
  :quiet   => "Quiet"
  :letters => "Letters"
  :calls   => "Calls"
  :meeting => "Meeting"
}

// What someone is saying by choosing it.
pub table offer(level: Level) -> Str {
  :quiet   => "No contact for now. The connection stays."
  :letters => "Letters, sent here, to open in my own time."
  :calls   => "A phone or video call, as well as letters."
  :meeting => "Meeting in person, as well as calls and letters."
}

// What it means when it's shared. These are the same whatever either person chose.
pub table meaning(level: Level) -> Str {
  :quiet   => "No contact for the moment. Quiet is a place to rest, and it's where every connection begins."
  :letters => "You'd both welcome a letter, and can write one here. Take your time writing, and give each other time to reply."
  :calls   => "You'd both welcome a call, as well as letters. It helps to agree on a time first."
  :meeting => "You'd both welcome meeting in person. Your intermediary can help you plan where and when."
}

pub table interval_title(interval: Interval) -> Str {
  :week         => "A week"
  :two_weeks    => "Two weeks"
  :month        => "A month"
  :three_months => "Three months"
  :six_months   => "Six months"
  :year         => "A year"
}

// This is the same whatever the other person chose, and whether or not they have emails on.
pub fn email_notice(cause: Str, them: Str) -> Text {
  "If {cause} lowers the level that you share, we'll email {them} to come and look, though they may have emails off or not see it."
}

// None of these hints at a level.
pub const reassurances: [Str] = [
  "I'm thinking of you.",
  "There's no rush.",
  "It's nothing you did.",
  "I'm glad we found each other.",
  "Life is busy, and I'm still here.",
]

pub table role_title(role: Role) -> Str {
  :member       => "Member"
  :intermediary => "Intermediary"
  :admin        => "Admin"
}

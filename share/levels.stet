// What someone chooses between when they check in. The page and the server both use these.

// From the gentlest to the closest.
pub type Level = quiet | letters | calls | meeting

pub fn Level.is_at_most(self, other: Level) -> Bool { Int(self) <= Int(other) }

// How long until someone would like to be asked again.
pub type Interval = week | two_weeks | month | three_months | six_months | year

pub table Interval.length(self) -> Duration {
  :week         => 24h * 7
  :two_weeks    => 24h * 14
  :month        => 24h * 30
  :three_months => 24h * 91
  :six_months   => 24h * 182
  :year         => 24h * 365
}

pub const max_reassurance = 160

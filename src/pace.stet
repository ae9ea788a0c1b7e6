// The rule at the heart of the app: what two people's answers come to.
import ../share/levels { Level }

// How long before an answer lapses its giver is asked again.
pub const notice = 48h

// What someone said that they'd welcome, and when that stops being so.
pub data Welcome { level: Level, lapses_at: Moment }

pub fn has_lapsed(lapses_at: Moment, now: Moment) -> Bool {
  claim result == (now >= lapses_at)

  not (now < lapses_at)
}

// `welcome` is none for someone who hasn't answered.
pub fn counts_as(welcome: Welcome?, now: Moment) -> Level {
  claim if welcome is some(given) and now < given.lapses_at {
    result == given.level
  } else {
    result == :quiet
  }

  given = welcome else return :quiet
  if has_lapsed(given.lapses_at, now) { :quiet } else { given.level }
}

pub fn shared_level(mine: Welcome?, theirs: Welcome?, now: Moment) -> Level {
  claim result == gentler(counts_as(mine, now), counts_as(theirs, now))

  // The harm: nobody is ever offered contact that either of them hasn't said they'd welcome today.
  claim result == :quiet or (welcomes(mine, result, now) and welcomes(theirs, result, now))

  (my_level, their_level) = (counts_as(mine, now), counts_as(theirs, now))
  if my_level.is_at_most(their_level) { my_level } else { their_level }
}

// This spells out the order, so that it doesn't depend on how Level's cases are listed.
pub spec fn gentler(one: Level, other: Level) -> Level {
  if one == :quiet or other == :quiet { return :quiet }
  if one == :letters or other == :letters { return :letters }
  if one == :calls or other == :calls { return :calls }
  :meeting
}

spec fn welcomes(welcome: Welcome?, level: Level, now: Moment) -> Bool {
  welcome is some(given) and now < given.lapses_at and gentler(level, given.level) == level
}

// Both people see the same level, and time alone can only make it gentler.
pub proof fn is_even_handed(one: Welcome?, other: Welcome?, now: Moment, later: Moment) {
  claim shared_level(one, other, now) == shared_level(other, one, now)
  claim if now <= later {
    shared_level(one, other, later).is_at_most(shared_level(one, other, now))
  }
}

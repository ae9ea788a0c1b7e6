const noon = Moment.epoch() + 12h

fn until_noon(level: Level) -> Welcome? { Welcome { level, lapses_at: noon } }

test "every pair of choices comes to the gentler one" {
  rows = Level.all.map(mine => {
    Level.all
      .map(theirs => Text(shared_level(until_noon(mine), until_noon(theirs), noon - 1h).name))
      .join(" ")
  })

  expect rows == [
    "quiet quiet quiet quiet",
    "quiet letters letters letters",
    "quiet letters calls calls",
    "quiet letters calls meeting",
  ]
}

test "an answer holds until the moment that it lapses, and not at that moment" {
  lasting = Welcome { level: :meeting, lapses_at: noon + 24h * 36_500 }
  expect shared_level(until_noon(:calls), lasting, noon - 1ms) == :calls
  expect shared_level(until_noon(:calls), lasting, noon) == :quiet
  expect shared_level(lasting, until_noon(:calls), noon) == :quiet
}

test "someone who hasn't answered counts as quiet" {
  expect shared_level(until_noon(:meeting), none, noon - 1h) == :quiet
  expect shared_level(none, until_noon(:meeting), noon - 1h) == :quiet
}

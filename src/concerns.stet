// Who may need a conversation. This is worked out from dates alone, and never from a choice.
import ./account_change { AccountChange }
import ./connection { Connection, Side }
import ./pace

// How long someone may take over an invitation or a first answer before their intermediary is
// prompted to get in touch.
const patience = 24h * 14

// Where one person stands, as far as their intermediary may know.
pub type Standing =
  | not_yet_asked  // The adoptee, until the relative agrees.
  | invited(since: Moment)
  | no_answer(since: Moment)
  | answered(until: Moment)
  | lapsed(since: Moment)
  | disabled(since: Moment)
  | left(since: Moment)
  | closed

pub type Reason = asked_to_talk | left | disabled | lapsed | no_first_answer | invitation_unanswered
pub data Concern { reason: Reason, since: Moment }

// `lapses_at` is none if they haven't answered, and `account` if they've never been disabled.
pub fn standing(
  saved: Connection,
  side: Side,
  lapses_at: Moment?,
  account: AccountChange?,
  now: Moment,
) -> Standing {
  if saved.closed_at is not none { return :closed }
  if saved.party(side).left_at is some(since) { return :left(since) }
  if account is some(:disabled(since)) { return :disabled(since) }
  agreed_at = saved.agreed_at
    else return if side is :relative { :invited(saved.set_up_at) } else { :not_yet_asked }
  until = lapses_at else return :no_answer(agreed_at)
  if pace.has_lapsed(until, now) { :lapsed(until) } else { :answered(until) }
}

// A request to talk comes first. One conversation settles both, so neither may hide the other.
pub fn raised(
  saved: Connection,
  side: Side,
  lapses_at: Moment?,
  account: AccountChange?,
  now: Moment,
) -> List<Concern> {
  var found = List<Concern>()
  if saved.party(side).asked_to_talk_at is some(since) {
    found.push(Concern { reason: :asked_to_talk, since })
  }

  if unsettled(saved, side, lapses_at, account, now) is some(concern) { found.push(concern) }
  found
}

fn unsettled(
  saved: Connection,
  side: Side,
  lapses_at: Moment?,
  account: AccountChange?,
  now: Moment,
) -> Concern? {
  // Nobody's lapse goes unnoticed: it's raised until there has been a conversation since.
  claim if saved.is_open_to(saved.party(side).id) and lapses_at is some(at) and at <= now {
    result is not none or (saved.party(side).talked_at is some(talked) and talked >= at)
  }

  // Nobody is said to have lapsed while their answer holds.
  claim if result?.reason == :lapsed { lapses_at is some(at) and at <= now }

  concern = try from_standing(standing(saved, side, lapses_at, account, now), account)

  // The other person doesn't know yet, so no conversation settles these.
  if concern.reason is :left | :disabled { return concern }
  is_settled = saved.party(side).talked_at is some(talked_at) and talked_at >= concern.since
  if concern.since <= now and not is_settled { concern } else { none }
}

// The result's time may still be to come.
fn from_standing(current: Standing, account: AccountChange?) -> Concern? {
  match current {
    :not_yet_asked | :answered(_) | :closed => none
    :left(since) => Concern { reason: :left, since }
    :disabled(since) => Concern { reason: :disabled, since }
    :invited(since) => Concern { reason: :invitation_unanswered, since: overdue_at(since, account) }
    :no_answer(since) => Concern { reason: :no_first_answer, since: overdue_at(since, account) }
    :lapsed(since) => Concern { reason: :lapsed, since }
  }
}

// Nobody can reply while they're disabled, so being enabled starts the wait afresh.
fn overdue_at(asked_at: Moment, account: AccountChange?) -> Moment {
  from = if account is some(:enabled(at)) { max(asked_at, at) } else { asked_at }
  from + patience
}

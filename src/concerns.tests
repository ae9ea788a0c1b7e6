// What an intermediary is told as people fall silent, and as their accounts are disabled and
// enabled.
import calls { Seen }
import test_tabs { BrowserTab, css }
import server/scenarios { wait }
import ./caseload
import ./connections
import ./helpers {
  Family, choose, close_case, connected, intermediary, introduced, introducing, invited, reasons,
  set_account_disabled, signed_in, talk_to_ruth,
}
import ./main { play }

with scenarios

// Ines signs in each time, since these scenes outlast a session.
fn open_office(address: Str = "/") -> BrowserTab { signed_in("Ines").open_tab(address) }

fn prompts(office: BrowserTab) -> List<Text> {
  office.texts(css(".concerns li a, .concerns li small, .concerns li button"))
}

// It's day 23, and Ruth has lapsed twice. Ines talked to her after the first time.
fn lapsed_again() -> Family {
  family = connected()
  choose(family.ada, family.id, :calls, :year)
  choose(family.ruth, family.id, :calls, :week)
  wait(24h * 15)
  talk_to_ruth(family)
  choose(family.ruth, family.id, :calls, :week, "I'm here.")
  wait(24h * 8)
  family
}

test "a disabled account is raised in place of a lapse, and no conversation settles it"
    with test_tabs {
  play(() => {
    family = lapsed_again()
    set_account_disabled("Ruth", true)
    talk_to_ruth(family)
    for days in [0, 300] {
      wait(24h * days)
      office = open_office()
      expect office.texts(css("td .status")) == ["Answered until Feb 29, 2028", "Account disabled"]
      expect prompts(office) == [
        "Ruth, with Ada",
        "Their account is disabled. The other person hasn't been told.",
        "Review and close",
      ]
      office.close()
    }
  })
}

test "enabling an account starts its two weeks afresh, whatever was noted before" with test_tabs {
  play(() => {
    var family = lapsed_again()
    set_account_disabled("Ruth", true)
    wait(24h * 7)
    set_account_disabled("Ruth", false)
    family.ines = signed_in("Ines")
    office = open_office()
    expect office.texts(css("td .status")) == ["Answered until Feb 29, 2028", "No answer yet"]
    office.close()

    wait(24h * 13)
    expect reasons(family) == (none, none)
    set_account_disabled("Ruth", false)  // She already is enabled, so this puts nothing off.
    wait(24h * 2)
    expect reasons(family) == (none, some(:no_first_answer))
    talk_to_ruth(family)
    expect reasons(family) == (none, none)
  })
}

test "enabling a relative gives them two more weeks to reply to their invitation" {
  play(() => {
    family = introduced()
    wait(24h * 14)
    talk_to_ruth(family)
    invited_on = family.ines.send(Server.caseload.one(family.id)).relative.standing
    set_account_disabled("Ruth", true)
    expect reasons(family) == (none, some(:disabled))
    set_account_disabled("Ruth", false)
    wait(24h * 14 - 1m)
    expect reasons(family) == (none, none)
    wait(1m)
    expect reasons(family) == (none, some(:invitation_unanswered))
    expect family.ines.send(Server.caseload.one(family.id)).relative.standing == invited_on
  })
}

test "a disabled adoptee is raised in each connection that she hasn't left, until it's closed"
    with test_tabs {
  play(() => {
    family = connected()
    Family { ines, ada, id, .. } = family
    ((_, toms_id), (_, beas_id)) = (family.add_relative("Tom"), family.add_relative("Bea"))
    (omar, _) = (intermediary("Omar"), invited("Sam"))
    _ = omar.send(introducing("Ada", "Sam"))
    ada.send(Server.connections.ask_to_talk(id))
    ada.send(Server.connections.leave(toms_id))
    close_case(ines, beas_id)
    set_account_disabled("Ada", true)

    office = open_office()
    expect [id, toms_id, beas_id].map(it => {
      office.visit("/caseload/{it}")
      copy office.texts(css(".status"))[0]
    }) == ["Account disabled", "Left Mar 1, 2027", "Closed"]

    office.visit("/")
    disabled = "Their account is disabled. The other person hasn't been told."
    left = "On Mar 1, 2027 they chose not to go any further. The other person hasn't been told."
    expect prompts(office) == [
      "Ada, with Ruth",
      "They asked to talk with you on Mar 1, 2027.",
      disabled,
      "We've talked",
      "Ada, with Tom",
      left,
      "Review and close",
    ]
    office.click("We've talked: Ada")
    expect prompts(office) == [
      "Ada, with Tom", left, "Review and close",
      "Ada, with Ruth", disabled, "Review and close",
    ]

    omars = omar.open_tab("/")
    expect omars.texts(css("td .status")) == ["Account disabled", "Invited Mar 1, 2027"]
    expect prompts(omars) == ["Ada, with Sam", disabled, "Review and close"]
    omars.click("Review and close")
    expect not omars.is_visible("Email a reminder to Ada")
      and omars.is_visible("Email a reminder to Sam")
    for button in ["Close the connection", "Close it"] { omars.click(button) }
    omars.visit("/")
    expect omars.is_visible("Nobody is waiting on you just now.")
  })
}

// ## Any run of events, against a model of the rules in NOTES.md

type Event =
  | agree
  | check_in_for_a_week(Side)
  | ask_to_talk(Side)
  | leave(Side)
  | note_conversation(Side)
  | disable(Side)
  | enable(Side)
  | close

// Each event comes after a gap of so many days.
type Gap = Int where 0 <= it <= 15
type Events = List<(Gap, Event)> where it.size <= 10

// Times are in days from the set-up.
data Someone {
  is_disabled: Bool = false,
  has_left: Bool = false,
  has_asked: Bool = false,
  answered_until: Int? = none,
  awaited_from: Int = 0,
  is_silence_settled: Bool = false,
}

data Story {
  day: Int = 0,
  is_agreed: Bool = false,
  is_closed: Bool = false,
  ada: Someone = Someone {},
  ruth: Someone = Someone {},
}

fn Story.person(self, side: Side) -> edit Someone {
  if side is :adoptee { @ada } else { @ruth }
}

fn Story.silence(self, side: Side) -> Text? {
  person = @person(side)
  if person.answered_until is some(until) {
    return if @day >= until { "lapsed" } else { none }
  }

  if @day < person.awaited_from + 14 { return none }
  if @is_agreed { return "no_first_answer" }
  if side is :relative { "invitation_unanswered" } else { none }
}

fn Story.reasons(self, side: Side) -> List<Text> {
  person = @person(side)
  request: List<Text> = if person.has_asked { ["asked_to_talk"] } else { [] }
  if @is_closed { return request }
  if person.has_left { return request + ["left"] }
  if person.is_disabled { return request + ["disabled"] }
  if not person.is_silence_settled and @silence(side) is some(reason) { return request + [reason] }
  request
}

fn Story.allows(self, event: Event) -> Bool {
  match event {
    :agree => not (@is_agreed or @is_closed or @ruth.has_left or @ruth.is_disabled)
    :check_in_for_a_week(side) =>
      @is_agreed and not (@is_closed or @person(side).has_left or @person(side).is_disabled)
    :ask_to_talk(side) | :leave(side) =>
      not @person(side).is_disabled and (@is_agreed or (side is :relative and not @is_closed))
    :note_conversation(_) | :disable(_) | :enable(_) | :close => true
  }
}

fn Someone.await_afresh(edit self, day: Int) { (@awaited_from, @is_silence_settled) = (day, false) }

fn Story.add(edit self, event: Event) {
  day = @day
  match event {
    :agree => {
      @is_agreed = true
      @ada.await_afresh(day)
      @ruth.await_afresh(day)
    }
    :check_in_for_a_week(side) => {
      @person(side).answered_until = day + 7
      @person(side).is_silence_settled = false
    }
    :ask_to_talk(side) => @person(side).has_asked = true
    :leave(side) => @person(side).has_left = true
    :note_conversation(side) => {
      @person(side).has_asked = false
      if @silence(side) is not none { @person(side).is_silence_settled = true }
    }
    :disable(side) => {
      @person(side).is_disabled = true
      @person(side).answered_until = none
    }
    :enable(side) => if @person(side).is_disabled {
      @person(side).is_disabled = false
      @person(side).await_afresh(day)
    }
    :close => @is_closed = true
  }
}

table name_on(side: Side) -> Str {
  :adoptee  => "Ada"
  :relative => "Ruth"
}

fn concerns_about(id: Str, side: Side) -> List<Concern> {
  shown = signed_in("Ines").send(Server.caseload.one(id))
  if side is :adoptee { shown.adoptee.concerns } else { shown.relative.concerns }
}

fn act_out(id: Str, event: Event) {
  match event {
    :agree => signed_in("Ruth").send(Server.connections.agree(id))
    :check_in_for_a_week(side) => choose(signed_in(name_on(side)), id, :calls, :week)
    :ask_to_talk(side) => signed_in(name_on(side)).send(Server.connections.ask_to_talk(id))
    :leave(side) => signed_in(name_on(side)).send(Server.connections.leave(id))
    :note_conversation(side) => {
      seen = Seen.of(concerns_about(id, side))
      signed_in("Ines").send(Server.caseload.note_conversation(id, side, seen))
    }
    :disable(side) => set_account_disabled(name_on(side), true)
    :enable(side) => set_account_disabled(name_on(side), false)
    :close => close_case(signed_in("Ines"), id)
  }
}

fn check_raised(id: Str, story: Story) {
  for side in Side.all {
    expect concerns_about(id, side).map(it => Text(it.reason.name)) == story.reasons(side)
  }
}

fn check_story(events: [(Gap, Event)]) {
  play(() => {
    id = introduced().id
    var story = Story {}
    for (gap, event) in events {
      wait(24h * gap)
      story.day += gap
      check_raised(id, story)
      if not story.allows(event) { continue }
      act_out(id, event)
      story.add(event)
      check_raised(id, story)
    }
  })
}

test "whatever anyone does, the intermediary is prompted just when the rules say" (
  begins_agreed: Bool,
  events: Events,
) {
  set_time_limit(5m)
  beginning: List<(Gap, Event)> = if begins_agreed { [(0, :agree)] } else { [] }
  check_story(beginning + events)
}

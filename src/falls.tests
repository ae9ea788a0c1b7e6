// The email that goes when the shared level falls.
import test_tabs { css }
import server/scenarios { Checkpoint, becomes_true, checkpoint, kill, set_peer, start, wait }
import ../share/levels { Level }
import ./helpers {
  Family, address_of, choose, choosing, close_case, connected, from_now, mails,
  set_account_disabled, shared_by, signed_in, write,
}
import ./main { play }
import ./nudges { queued_for }

with scenarios

// On day 0 both choose calls for a month. It's now day 3, and emails are counted from day 1.
fn at_calls() -> (Family, Checkpoint) {
  family = connected()
  for person in [family.ada, family.ruth] { choose(person, family.id, :calls) }
  wait(24h)
  since = from_now()
  wait(48h)
  (family, since)
}

// From day 3, this waits until just before anyone is asked again.
fn mails_by_day_27(since: Checkpoint) -> List<Int> {
  wait(24h * 24)
  mails(since)
}

// The subject and the text of each email that they've been sent.
fn inbox(name: Str, since: Checkpoint) -> List<(Text, Text)> {
  wait(1m)
  since.outgoing_calls("MAIL {address_of(name)}").map(it => (it.header("subject"), it.body))
}

test "a step back emails the other person once, in the same words as for a letter" {
  (stepper, other, counts) = each(("Ruth", "Ada", [1, 0, 0]), ("Ada", "Ruth", [0, 1, 0]))
  play(() => {
    (Family { id, .. }, before_letter) = at_calls()
    write(signed_in(stepper), id, "Until Sunday")
    for_a_letter = inbox(other, before_letter)
    expect for_a_letter.map(it => it.0) == ["For when you have a moment"]

    since = from_now()
    signed_in(stepper).send(Server.check_ins.step_back(id))
    expect inbox(other, since) == for_a_letter
    expect signed_in(other).send(Server.connections.one(id)).shared_level == :quiet
    expect mails_by_day_27(since) == counts
  })
}

test "each gentler check-in that lowers the level sends an email" {
  play(() => {
    (Family { ruth, id, .. }, since) = at_calls()
    choose(ruth, id, :letters)
    expect mails(since) == [1, 0, 0]
    wait(1h)
    choose(ruth, id, :quiet)
    expect mails(since) == [2, 0, 0] and mails_by_day_27(since) == [2, 0, 0]
  })
}

test "only a fall sends an email, and each does, even if the level rises again" {
  play(() => {
    (Family { ruth, id, .. }, since) = at_calls()
    choose(ruth, id, :calls)
    choose(ruth, id, :calls, :month, "There's no rush.")
    choose(ruth, id, :calls, :three_months, "There's no rush.")
    choose(ruth, id, :meeting, :three_months, "There's no rush.")
    expect mails(since) == [0, 0, 0]

    ruth.send(Server.check_ins.step_back(id))
    wait(1s)
    choose(ruth, id, :calls)
    ruth.send(Server.check_ins.step_back(id))
    expect mails(since) == [2, 0, 0] and mails_by_day_27(since) == [2, 0, 0]
  })
}

test "a gentler choice that leaves the shared level alone sends nothing" {
  play(() => {
    (Family { ada, ruth, id, .. }, since) = at_calls()
    choose(ruth, id, :meeting)
    choose(ruth, id, :calls)
    expect mails(since) == [0, 0, 0]
    ada.send(Server.check_ins.step_back(id))
    ruth.send(Server.check_ins.step_back(id))
    expect mails_by_day_27(since) == [0, 1, 0]
  })
}

test "someone with emails off gets none for a fall, then or later" with test_tabs {
  play(() => {
    (family, since) = at_calls()
    adas = family.ada.open_tab("/account")
    expect adas.is_visible(
      "If you turn this off, you may not hear when the level that you share with someone falls."
    )
    adas.click("Email me when something is waiting")
    family.ruth.send(Server.check_ins.step_back(family.id))
    expect mails(since) == [0, 0, 0] and shared_by(family) == :quiet
    adas.click("Email me when something is waiting")
    adas.close()
    expect family.ada.send(Server.nudges.are_wanted()) and mails_by_day_27(since) == [0, 0, 0]
  })
}

test "a step back that's repeated, and a check-in that's refused, send no more" with test_tabs {
  play(() => {
    (family, since) = at_calls()
    Family { ruth, id, .. } = family
    stale_form = choosing(ruth, id, :letters)
    (phone, laptop) =
      (ruth.open_tab("/connections/{id}"), ruth.open_tab("/connections/{id}", browser: "laptop"))
    laptop.set_network(:offline)

    phone.set_network(:lost_reply(1))
    phone.click("Step back to quiet")
    kill()
    start([])
    restarted = checkpoint()
    expect becomes_true(20s, () => restarted.was_logged("/check_ins/step_back"))
    expect becomes_true(20s, () => phone.texts(css(".facts dd")) == ["Quiet", "March 31, 2027"])

    laptop.click("Step back to quiet")
    laptop.set_network(:ok)
    wait(20s)
    expect ruth.send(Server.check_ins.latest(id)).revision == 3  // Her answer, and two steps back.
    expect ruth.send(stale_form) fails e and e.code == "changed_elsewhere"
    for tab in [phone, laptop] { tab.close() }
    expect shared_by(family) == :quiet and mails_by_day_27(since) == [1, 0, 0]
  })
}

// The relay is down meanwhile, since a crash just as it takes an email sends that one twice.
test "a step back that's sent again after a crash or a failed disk sends one email" {
  play(() => {
    Family { ada, ruth, id, .. } = connected()
    for person in [ada, copy ruth] { choose(person, id, :calls) }
    since = from_now()
    set_peer("smtp", :down)
    same_call = ruth.with_header("idempotency-key", "step-back")
    _ = simulate(() => same_call.post_call(Server.check_ins.step_back(id)))
    same_call.send(Server.check_ins.step_back(id))
    set_peer("smtp", :ok)
    wait(10m)
    expect mails(since) == [1, 0, 0]
  })
}

test "a step back doesn't wait for the mail relay, and its email goes once that's back" {
  is_restarted = each(false, true)
  play(() => {
    (family, since) = at_calls()
    set_peer("smtp", :down)
    family.ruth.send(Server.check_ins.step_back(family.id))
    expect shared_by(family) == :quiet
    if is_restarted {
      kill()
      start([])
    }

    wait(1h)
    expect mails(since) == [0, 0, 0]
    set_peer("smtp", :ok)
    wait(10m)
    expect mails(since) == [1, 0, 0] and mails_by_day_27(since) == [1, 0, 0]
  })
}

test "a step back emails no other relative, and both people are still asked again" with test_tabs {
  play(() => {
    (family, _) = at_calls()
    Family { ada, id, .. } = family
    (sam, sams_id) = family.add_relative("Sam")
    for person in [copy ada, copy sam] { choose(person, sams_id, :calls) }
    (sams, after_sam) = (sam.open_tab("/"), from_now())
    received = sams.received_text()

    ada.send(Server.check_ins.step_back(id))
    wait(2s)
    expect sams.received_text() == received
    sams.close()
    expect mails_by_day_27(after_sam) == [0, 1, 0]
    wait(24h)
    expect mails(after_sam) == [1, 2, 0] and inbox("Sam", after_sam).is_empty()
  })
}

// What Ruth reads on her way to each thing that could lower the level, and after a step back.
fn ruths_screens(family: Family) -> List<Text> {
  notice = "lowers the level that you share, we'll email Ada to come and look, though they may have emails off or not see it."
  tab = family.ruth.open_tab("/connections/{family.id}/check-in")
  expect tab.is_visible("If your choice, or letting it lapse, {notice}")
  var screens: List<Text> = [tab.screen()]

  tab.click("Cancel")
  expect tab.has_text(css(".own-answer"), "If stepping back {notice}")
  screens.push(tab.screen())
  tab.click("Step back to quiet")
  expect not tab.screen().contains(notice)
  screens.push(tab.screen())

  tab.click("Leave this connection")
  expect tab.has_text(css("dialog"), "If leaving {notice}")
  screens.push(tab.screen())
  tab.close()
  screens
}

test "people are told of the email before they act, in words that don't show if it's turned off"
    with test_tabs {
  play(() => {
    family = connected()
    Family { ada, ruth, id, .. } = family
    for person in [copy ada, copy ruth] { choose(person, id, :calls) }
    with_emails_on = ruths_screens(family)
    choose(ruth, id, :calls)
    ada.send(Server.nudges.set_wanted(false))
    expect ruths_screens(family) == with_emails_on
  })
}

// ## An email doesn't show why the level fell

type Cause = stepping_back | choosing_quiet | lapsing | leaving | being_disabled

// They chose for a week, which is up in a minute.
fn fall_quiet(name: Str, id: Str, cause: Cause) {
  match cause {
    :stepping_back => signed_in(name).send(Server.check_ins.step_back(id))
    :choosing_quiet => choose(signed_in(name), id, :quiet)
    :lapsing => wait(1m)
    :leaving => signed_in(name).send(Server.connections.leave(id))
    :being_disabled => set_account_disabled(name, true)
  }
}

const usual_email: (Text, Text) = (
  "For when you have a moment",
  "There's something for you to look at, whenever you're ready.\n\nhttps://app.example\n\nYou can turn these emails off there, under Account.\n",
)

test "whatever makes the other person quiet, I get the same email, or none if I'm quiet already" {
  ((me, them), cause) = (each(("Ada", "Ruth"), ("Ruth", "Ada")), each(Cause.all))
  my_level = each(Level.quiet, Level.letters)
  play(() => {
    id = connected().id
    choose(signed_in(me), id, my_level)
    choose(signed_in(them), id, :calls, :week)
    wait(24h * 7 - 2m)
    since = from_now()
    fall_quiet(them, id, cause)
    expected: List<(Text, Text)> = if my_level is :quiet { [] } else { [usual_email] }
    expect inbox(me, since) == expected

    wait(24h)
    expect inbox(me, since) == expected
    expect inbox(them, since).is_empty()
    expect inbox("Ines", since).size == if cause is :leaving { 1 } else { 0 }
  })
}

test "disabling an adoptee emails just the relatives whose level it lowers" {
  play(() => {
    (family, _) = at_calls()
    ((sam, sams_id), (lee, lees_id)) = (family.add_relative("Sam"), family.add_relative("Lee"))
    for person in [family.ada, sam] { choose(person, sams_id, :letters) }
    choose(lee, lees_id, :meeting)
    since = from_now()
    for _ in 0..2 { set_account_disabled("Ada", true) }
    expect mails(since) == [0, 1, 0]
    expect inbox("Sam", since) == [usual_email] and inbox("Lee", since).is_empty()
  })
}

test "a closing, which both people are shown, emails nobody" {
  play(() => {
    (family, since) = at_calls()
    close_case(family.ines, family.id)
    wait(24h * 30)
    expect mails(since) == [0, 0, 0]
  })
}

test "a lapse is emailed when it comes, and not when an answer that was renewed would have" {
  play(() => {
    Family { ada, ruth, id, .. } = connected()
    choose(ada, id, :calls, :year)
    choose(ruth, id, :calls, :week)
    ruth.send(Server.nudges.set_wanted(false))  // That's no reason not to email Ada.
    since = from_now()
    wait(24h)
    choose(ruth, id, :calls, :week)
    wait(24h * 7 - 2m)
    expect mails(since) == [0, 0, 0]
    wait(1m)
    expect mails(since) == [1, 0, 0]

    ruth.send(Server.check_ins.step_back(id))
    choose(ada, id, :meeting, :year)
    expect mails(since) == [1, 0, 0]
  })
}

// ## Any run of events, against a model of the rules in NOTES.md

type Days = Int where 1 <= it <= 3

// The job runs only when it's drawn, so it's often late.
type Move = answer(Side, Level, lasts: Days) | erase(Side) | pass_a_day | run_the_job

// What someone has said, and how many emails they're owed.
data Modeled { level: Level = :quiet, days_left: Int = 0, emails: Int = 0 }

fn modeled_level(people: [Modeled]) -> Int { min(Int(people[0].level), Int(people[1].level)) }

fn model_move(edit people: List<Modeled>, move: Move) {
  was = modeled_level(people)
  var changed = List<Int>()
  match move {
    :answer(side, level, days_left) => {
      people[Int(side)] = Modeled { ..people[Int(side)], level, days_left }
      changed.push(Int(side))
    }
    :erase(side) => {
      people[Int(side)].level = :quiet
      changed.push(Int(side))
    }
    :pass_a_day => for i in 0..2 {
      people[i].days_left -= 1
      if people[i].days_left == 0 {
        people[i].level = :quiet
        changed.push(i)
      }
    }
    :run_the_job => {}
  }

  if modeled_level(people) < was {
    for i in changed { people[1 - i].emails += 1 }
  }
}

// Returns how many emails it queues for Ada, and for Sue.
fn make_move(edit db: State, now: Moment, move: Move) -> List<Int> {
  (ids, rank) = (["ada", "sue"], Role.member.rank())
  var tx = saved_state.fake_tx("", now, rank)
  match move {
    :answer(side, level, days) => {
      seat = db.find_seat(ids[Int(side)], "open") else panic("they're in it")
      choice = Choice { ..answer.first_choice(), level }
      _ = db.put_own_answer(edit tx, seat, choice, now + 24h * days)
    }
    :erase(side) => {
      seat = db.find_seat(ids[Int(side)], "open") else panic("they're in it")
      db.erase_answer(edit tx, seat)
    }
    :pass_a_day => {}
    :run_the_job => for id in ids { db.notice_lapse(edit tx, ("open", id)) }
  }

  ids.map(id => queued_for(tx, id))
}

fn check_against_model(moves: [Move]) {
  var db = sample_state(), now = Moment.epoch()
  var people = List.filled(2, Modeled {}), emails = List.filled(2, 0)
  for move in moves + [Move.run_the_job] {
    if move is :pass_a_day { now += 24h }
    for i, count in make_move(edit db, now, move) { emails[i] += count }
    model_move(edit people, move)
    if move is not :pass_a_day { expect emails == people.map(it => it.emails) }
  }
}

test "each fall emails the other person once, however late the job runs" (moves: List<Move>) {
  check_against_model(moves)
}

test "a lapse that's noticed late is judged by the answers that stood at the time" {
  (adas, lasts) = (each(Level.all), each(Days(1), Days(2), Days(3)))
  check_against_model([
    :answer(:adoptee, adas, lasts),
    :answer(:relative, :calls, 2),
    :pass_a_day,
    :pass_a_day,
    :answer(each(Side.all), each(Level.all), 1),
  ])
}

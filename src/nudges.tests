import calls { Seen }
import test_tabs
import server/scenarios { checkpoint, kill, last_as_reply, set_peer, start, wait }
import ./caseload { Side }
import ./check_ins
import ./connections
import ./helpers {
  Family, address_of, changing_names, choose, close_case, connected, from_now, id_of, intermediary,
  introduced, introducing, invited, join, mails, set_account_disabled, signed_in,
}
import ./main { play }
import ./people

with scenarios

pub fn queued_for(tx: Tx, person_id: Str) -> Int { Nudges {}.count_for(tx, person_id) }

test "someone is asked again once, two days before their answer lapses, even after a restart" {
  play(() => {
    Family { ada, ruth, id, .. } = connected()
    choose(ada, id, :calls, :week)
    choose(ruth, id, :calls, :week)
    choose(ruth, id, :calls, :month)
    since = from_now()
    kill()
    start([])
    wait(24h * 5 - 1h)
    expect mails(since) == [0, 0, 0]
    wait(1h)
    expect mails(since) == [1, 0, 0]
    expect last_as_reply(since.outgoing_calls("MAIL ada@example.com")).body.lines()[..3]
      == ["There's something for you to look at, whenever you're ready.", "", "https://app.example"]

    ada.send(Server.check_ins.step_back(id))
    wait(24h * 5)
    expect mails(since) == [1, 1, 0]  // Ruth's is for the fall.
  })
}

test "nobody is asked again who has left, or has turned emails off" with test_tabs {
  play(() => {
    Family { ada, ruth, id, .. } = connected()
    for person in [copy ada, copy ruth] { choose(person, id, :calls, :week) }
    tab = ada.open_tab("/account")
    tab.click("Email me when something is waiting")
    tab.reload()
    expect not tab.is_checked("Email me when something is waiting")
    tab.close()
    ruth.send(Server.connections.leave(id))
    since = from_now()
    wait(24h * 8)
    expect mails(since) == [0, 0, 0]
  })
}

test "turning emails off stops one that's waiting for the mail relay, and nobody else's" {
  play(() => {
    Family { ada, ruth, id, .. } = connected()
    for person in [copy ada, ruth] { choose(person, id, :calls, :week) }
    since = from_now()
    set_peer("smtp", :down)
    wait(24h * 5 + 1h)
    ada.send(Server.nudges.set_wanted(false))
    set_peer("smtp", :ok)
    wait(1h)
    expect mails(since) == [0, 1, 0]
  })
}

test "the adoptee hears of a yes, and only the intermediary of a request or a leaving" {
  play(() => {
    Family { ruth, id, .. } = introduced()
    since = from_now()
    for _ in 0..2 { ruth.send(Server.connections.agree(id)) }
    expect mails(since) == [1, 0, 0]
    choose(ruth, id, :meeting, reassurance: "Hello")
    for _ in 0..2 { ruth.send(Server.connections.ask_to_talk(id)) }
    expect mails(since) == [1, 0, 1]
    for _ in 0..2 { ruth.send(Server.connections.leave(id)) }
    expect mails(since) == [1, 0, 2]
  })
}

test "a relative who already has an account is told of an invitation, and the adoptee isn't" {
  play(() => {
    (ines, _, _) = (intermediary("Ines"), invited("Ada"), invited("Ruth"))
    since = from_now()
    _ = ines.send(introducing("Ada", "Ruth"))
    expect mails(since) == [0, 1, 0]
  })
}

test "only the intermediary is emailed about a no" {
  play(() => {
    Family { ruth, id, .. } = introduced()
    since = from_now()
    ruth.send(Server.connections.leave(id))
    expect mails(since) == [0, 0, 1]
  })
}

test "after a step back, the relative isn't emailed when the adoptee lapses, asks to talk or leaves" {
  play(() => {
    Family { ada, ruth, id, .. } = connected()
    choose(ruth, id, :calls, :year)
    since = from_now()
    choose(ada, id, :meeting, :week)
    ada.send(Server.check_ins.step_back(id))
    expect mails(since) == [0, 1, 0]
    wait(24h * 8)
    ada.send(Server.connections.ask_to_talk(id))
    expect mails(since) == [1, 1, 1]
    ada.send(Server.connections.leave(id))
    expect mails(since) == [1, 1, 2]
  })
}

test "nobody is emailed about a disabling or an enabling, or asked about the answer it erased" {
  is_enabled_again = each(false, true)
  play(() => {
    Family { ruth, id, .. } = connected()
    choose(ruth, id, :calls, :week)
    since = from_now()
    set_account_disabled("Ruth", true)
    if is_enabled_again { set_account_disabled("Ruth", false) }
    wait(24h * 15)
    expect mails(since) == [0, 0, 0]
  })
}

// ## Nobody else stops me being asked again

test "Ada is still asked again after Ruth has left" {
  play(() => {
    Family { ada, ruth, id, .. } = connected()
    choose(ada, id, :calls, :week)
    choose(ruth, id, :calls, :month)
    ruth.send(Server.connections.leave(id))
    since = from_now()
    wait(24h * 5 - 1h)
    expect mails(since) == [0, 0, 0]
    wait(1h)
    expect mails(since) == [1, 0, 0]
    wait(24h * 30)
    expect mails(since) == [1, 0, 0]
  })
}

// What others can do, short of closing this connection or disabling me. The first five are the
// other person's.
type Deed =
  | check_in
  | step_back
  | ask_to_talk
  | turn_emails_off
  | leave
  | note_conversations
  | rename
  | close_my_other_connection
  | disable_the_other
  | enable_me
  | hand_over

fn carry_out(deed: Deed, family: Family, me: Str, them: Str) {
  Family { ines, id, .. } = family
  match deed {
    :check_in => choose(signed_in(them), id, :letters, :year)
    :step_back => signed_in(them).send(Server.check_ins.step_back(id))
    :ask_to_talk => signed_in(them).send(Server.connections.ask_to_talk(id))
    :turn_emails_off => signed_in(them).send(Server.nudges.set_wanted(false))
    :leave => signed_in(them).send(Server.connections.leave(id))
    :note_conversations => for side in Side.all {
      ines.send(Server.caseload.note_conversation(id, side, Seen.of([])))
    }
    :rename => _ = ines.send(changing_names(ines, id, relationship: "Mother"))
    :close_my_other_connection => {
      sams_id = ines.send(introducing(me, "Sam"))
      close_case(ines, sams_id)
    }
    :disable_the_other => set_account_disabled(them, true)
    :enable_me => set_account_disabled(me, false)
    :hand_over => {
      admin = signed_in("admin")
      admin.send(Server.people.hand_over(id_of(admin, "Ines"), id_of(admin, "admin")))
    }
  }
}

test "whatever anyone else does, I'm asked again once, and on time" {
  set_time_limit(2m)
  ((me, them), deed) = (each(("Ada", "Ruth"), ("Ruth", "Ada")), each(Deed.all))
  is_email_waiting = each(false, true)
  for_the_fall = if deed is :check_in | :step_back | :leave | :disable_the_other { 1 } else { 0 }
  play(() => {
    family = connected()
    choose(signed_in(me), family.id, :calls, :week)
    choose(signed_in(them), family.id, :calls, :month)
    (since, to_me) = (from_now(), "MAIL {address_of(me)}")
    if not is_email_waiting { carry_out(deed, family, me, them) }
    wait(1m)
    sent_at_once = if is_email_waiting { 0 } else { for_the_fall }
    expect since.outgoing_calls(to_me).size == sent_at_once
    wait(24h * 5 - 1h)
    expect since.outgoing_calls(to_me).size == sent_at_once

    if is_email_waiting {
      set_peer("smtp", :down)
      wait(1h)
      carry_out(deed, family, me, them)
      set_peer("smtp", :ok)
    }

    wait(1h)
    expect since.outgoing_calls(to_me).size == for_the_fall + 1
    wait(24h * 3)
    expect since.outgoing_calls(to_me).size == for_the_fall + 1
  })
}

// ## People who haven't chosen a password yet

test "a relative whose invitation has expired is invited again for a new connection" {
  play(() => {
    ines = intermediary("Ines")
    _ = ines.send(introducing("Bea", "Ruth"))
    wait(24h * 8)
    since = checkpoint()
    id = ines.send(introducing("Ada", "Ruth"))
    expect join("Ruth", since).send(Server.connections.one(id)).stage is :invited
  })
}

type Account = missing | invited | expired | in_use

fn prepare_accounts(accounts: [(Str, Account)]) {
  for stage in [Account.expired, :invited, :in_use] {
    for (name, account) in accounts {
      if account != stage { continue }
      since = checkpoint()
      signed_in("admin").send(Server.people.invite(name, address_of(name), :member))
      if account is :in_use { _ = join(name, since) }
    }

    if stage is :expired { wait(24h * 8) }
  }
}

test "whatever state their account is in, whoever's turn it is gets one email, and can get in" {
  (adas, ruths, days_to_agree) = (each(Account.all), each(Account.all), each(0, 8))
  play(() => {
    prepare_accounts([("Ada", adas), ("Ruth", ruths)])
    (ines, before_set_up) = (intermediary("Ines"), from_now())
    id = ines.send(introducing("Ada", "Ruth"))
    expect mails(before_set_up) == [if adas is :missing { 1 } else { 0 }, 1, 0]
    if ruths is not :in_use { _ = join("Ruth", before_set_up) }

    wait(24h * days_to_agree)
    before_yes = from_now()
    signed_in("Ruth").send(Server.connections.agree(id))
    expect mails(before_yes) == [1, 0, 0]
    if adas is not :in_use { _ = join("Ada", before_yes) }
    expect signed_in("Ada").send(Server.connections.one(id)).stage is :open
  })
}

// Each of these leaves the data as an earlier release did, and starts this release on it.
import server/scenarios { checkpoint, kill, main_host, move_clock, start, wait }
import ./account
import ./helpers {
  Family, address_of, changing_names, choose, choosing, close_case, connected, from_now, id_of,
  introducing, join, mails, reasons, set_account_disabled, shared_by, signed_in, talk_to_ruth,
}
import ./main { play }

with scenarios

// Stops the server, makes one change to what it saved, and starts it again. The clock is put
// forward by `ahead` for that change alone.
fn restart_after(change: concurrent fn(edit State, edit Tx), ahead: Duration = 0s) {
  kill()
  move_clock(ahead)
  main_host().run_function(() => {
    with saved_state.Store = database.open(store_options) {
      database.change(rules.no_caller(), (db, tx) => change(edit db, edit tx))
    }
  })

  move_clock(0s - ahead)
  start([])
}

// ## At every start

// As a release did that had no `account_changes`.
fn disable_unrecorded(edit tx: Tx, person_id: Str) {
  members.disable(edit tx, person_id, members.allowed_by_app(), database)
}

test "an account that an earlier release disabled is raised too, and can be enabled" {
  play(() => {
    family = connected()
    wait(24h * 15)
    talk_to_ruth(family)
    ruth_id = id_of(signed_in("admin"), "Ruth")
    restart_after((_, tx) => disable_unrecorded(edit tx, ruth_id))
    expect reasons(family) == (some(:no_first_answer), some(:disabled))

    shown = family.ines.send(Server.caseload.one(family.id))
    kill()
    wait(1h)
    start([])
    expect family.ines.send(Server.caseload.one(family.id)) == shown

    set_account_disabled("Ruth", false)
    expect reasons(family) == (some(:no_first_answer), none)
    wait(24h * 14)
    expect reasons(family) == (some(:no_first_answer), some(:no_first_answer))
  })
}

// As a release did that had no `lapses`. The rules only let a row go once it's due.
fn forget_lapses(edit db: State) {
  for key in db.lapses.all().keys() { db.lapses.remove(key) }
}

test "an answer that an earlier release saved is emailed when it lapses, unless it already has" {
  play(() => {
    family = connected()
    Family { ada, ruth, id, .. } = family
    (sam, sams_id) = family.add_relative("Sam")
    for it in [copy id, copy sams_id] { choose(ada, it, :calls, :year) }
    choose(sam, sams_id, :calls, :week)
    choose(ruth, id, :calls, :two_weeks)
    wait(24h * 13)
    since = from_now()
    restart_after((db, _) => forget_lapses(edit db), ahead: 24h * 400)
    wait(23h)
    expect mails(since) == [0, 0, 0]
    wait(1h)
    expect mails(since) == [1, 0, 0]

    kill()
    start([])
    expect mails(since) == [1, 0, 0]
  })
}

// ## Once

// Version 0 saved no revision for a form with no answer.
fn go_back_to_version_0(edit db: State) {
  for key in db.blank_revisions.all().keys() { db.blank_revisions.put(key, 0) }
  db.version = 0
}

test "a name that an earlier release copied follows its connections, until its owner joins" {
  is_closed = each(true, false)
  play(() => {
    (ines, since) = (signed_in("admin"), checkpoint())
    mistake = ines.send(introducing("Ada", "Sam", relative_name: "Ruth"))
    if is_closed {
      close_case(ines, mistake)
    } else {
      _ = ines.send(changing_names(ines, mistake, relative: "Sam"))
    }

    _ = ines.send(introducing("Ada", "Ruth"))
    if is_closed { _ = ines.send(introducing("Ada", "Sam")) }
    close_case(ines, ines.send(introducing("Ada", "Una", relative_name: "Ruth")))

    // Val has joined under a wrong name, and an admin gave Wyn's.
    vals = ines.send(introducing("Ada", "Val", relative_name: "Vic"))
    _ = join("Val", since)
    close_case(ines, vals)
    ines.send(Server.people.invite("Wynne", address_of("Wyn"), :member))
    wait(1s)
    _ = ines.send(introducing("Ada", "Wyn"))

    named_ruth = ["Sam", "Una", "Ruth"].map(it => id_of(ines, it))
    restart_after((db, _) => {
      for id in named_ruth { db.names.put(id, "Ruth") }
      go_back_to_version_0(edit db)
    })

    expect ines.send(Server.people.list()).map(it => it.name).sorted()
      == ["Ada", "Admin", "Ruth", "Sam", "Vic", "Wynne", "una@example.com"]
    expect join("Sam", since).send(Server.account.my_name()) == "Sam"
    expect join("Una", since).send(Server.account.my_name()) is none
  })
}

test "a form from before an earlier release disabled its sender is out of date" {
  is_enabled_first = each(true, false)
  play(() => {
    family = connected()
    Family { ada, ruth, id, .. } = family
    choose(ruth, id, :meeting)
    late = choosing(ada, id, :meeting)
    choose(ada, id, :letters)
    ada.send(Server.check_ins.step_back(id))
    set_account_disabled("Ada", true)
    if is_enabled_first { set_account_disabled("Ada", false) }
    restart_after((db, _) => go_back_to_version_0(edit db))
    set_account_disabled("Ada", false)

    returned = Family { ..family, ada: signed_in("Ada") }
    expect returned.ada.send(late) fails e and e.code == "changed_elsewhere"
    expect shared_by(returned) == :quiet

    // A later start doesn't bring back a revision that a step back has passed.
    later = choosing(returned.ada, id, :meeting)
    returned.ada.send(Server.check_ins.step_back(id))
    kill()
    start([])
    expect returned.ada.send(later) fails e and e.code == "changed_elsewhere"
    choose(returned.ada, id, :meeting)
    expect shared_by(returned) == :meeting
  })
}

test "a form is out of date even if its sender's disabling wasn't recorded" {
  play(() => {
    Family { ada, id, .. } = connected()
    (late, ada_id) = (choosing(ada, id, :meeting), id_of(signed_in("admin"), "Ada"))
    restart_after((db, tx) => {
      disable_unrecorded(edit tx, ada_id)
      go_back_to_version_0(edit db)
    })

    set_account_disabled("Ada", false)
    expect signed_in("Ada").send(late) fails e and e.code == "changed_elsewhere"
  })
}

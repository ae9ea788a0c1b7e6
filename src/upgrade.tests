// Data that an earlier release saved.
import server/scenarios { checkpoint, kill, main_host, start, wait }
import ./account { address_of, signed_in }
import ./check_ins { choose, choosing, shared_by }
import ./connections { Family, connected }
import ./introductions { close_case, introducing, join, misaddressing, rename_relative }
import ./main { play }
import ./people { id_of, set_account_disabled }

// Leaves the data as version 0 did, with these accounts' names, and starts this release on it.
fn upgrade_from_version_0(names: [(Text, UserName)]) {
  kill()
  main_host().run_function(() => {
    with saved_state.Store = database.open(store_options) {
      database.change(rules.no_caller(), (db, _) => {
        for (id, name) in names { db.names.put(id, name) }
        for key in db.blank_revisions.all().keys() { db.blank_revisions.put(key, 0) }
        db.version = 0
      })
    }
  })

  start([])
}

test "a name that an earlier release copied follows its connections, until its owner joins"
    with scenarios {
  is_closed = each(true, false)
  play(() => {
    (ines, since) = (signed_in("admin"), checkpoint())
    mistake = ines.send(misaddressing("Ada", "Ruth", "Sam"))
    if is_closed { close_case(ines, mistake) } else { rename_relative(ines, mistake, "Sam") }
    _ = ines.send(introducing("Ada", "Ruth"))
    if is_closed { _ = ines.send(introducing("Ada", "Sam")) }
    close_case(ines, ines.send(misaddressing("Ada", "Ruth", "Una")))

    // Val has joined under a wrong name, and an admin gave Wyn's.
    vals = ines.send(misaddressing("Ada", "Vic", "Val"))
    _ = join("Val", since)
    close_case(ines, vals)
    ines.send(Server.people.invite("Wynne", address_of("Wyn"), :member))
    wait(1s)
    _ = ines.send(introducing("Ada", "Wyn"))

    upgrade_from_version_0(["Sam", "Una", "Ruth"].map(it => (id_of(ines, it), UserName("Ruth"))))
    expect ines.send(Server.people.list()).map(it => it.name).sorted()
      == ["Ada", "Admin", "Ruth", "Sam", "Vic", "Wynne", "una@example.com"]
    expect join("Sam", since).send(Server.account.my_name()) == "Sam"
    expect join("Una", since).send(Server.account.my_name()) is none
  })
}

test "a form from before an earlier release disabled its sender is out of date" with scenarios {
  is_enabled_first = each(true, false)
  play(() => {
    family = connected()
    Family { ada, ruth, id, .. } = family
    choose(ruth, id, :meeting)
    late = choosing(ada, id, :meeting)
    choose(ada, id, :letters)
    ada.send(Server.check_ins.step_back(id))
    set_account_disabled("Ada", true)
    if is_enabled_first { set_account_disabled("Ada", false) }
    upgrade_from_version_0([])
    set_account_disabled("Ada", false)

    returned = Family { ..family, ada: signed_in("Ada") }
    expect returned.ada.send(late) fails e and e.code == "changed_elsewhere"
    expect shared_by(returned) == :quiet

    // A later start doesn't bring back a revision that a step back has passed.
    later = choosing(returned.ada, id, :meeting)
    returned.ada.send(Server.check_ins.step_back(id))
    kill()
    start([])
    expect returned.ada.send(later) fails e and e.code == "changed_elsewhere"
    choose(returned.ada, id, :meeting)
    expect shared_by(returned) == :meeting
  })
}

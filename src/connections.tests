import calls { Seen }
import test_tabs { css, open_tab }
import server/scenarios { anonymous, becomes_true, wait }
import ./caseload
import ./helpers {
  Family, changing_names, choose, choosing, close_case, connected, from_now, intermediary,
  introduced, introducing, invited, mails, reasons, talk_to_ruth,
}
import ./main { play }

with scenarios

test "the adoptee sees a connection only once the relative has agreed" with test_tabs {
  play(() => {
    Family { ada, ruth, id, .. } = introduced()
    (adas, ruths) = (ada.open_tab("/"), ruth.open_tab("/"))
    expect adas.has_text(css(".empty"), "There's nothing to do yet.")
    expect ada.send(Server.connections.one(id)) fails e and e.kind is :not_found
    expect ada.send(Server.connections.agree(id)) fails e and e.kind is :not_found

    expect ruths.is_visible("An invitation for you")
    ruths.click("Ada")
    expect ruths.has_text(css(".invitation"), "Ada will know you as “Ruth”")
    ruths.click("I agree to take part")
    expect becomes_true(5s, () => adas.texts(css(".who h2, .who p")) == ["Ruth", "Birth mother"])
  })
}

test "the adoptee sees each of her connections, and a relative only their own" with test_tabs {
  play(() => {
    family = connected()
    (sam, sams_id) = family.add_relative("Sam")
    expect family.ada.open_tab("/").texts(css(".connections h2")) == ["Ruth", "Sam"]
    expect sam.send(Server.connections.mine()).map(it => it.id) == [sams_id]

    for outsider in [sam, family.ines] {
      expect outsider.send(Server.connections.one(family.id)) fails e and e.kind is :not_found
      expect outsider.send(Server.connections.agree(family.id)) fails e and e.kind is :not_found
    }

    expect anonymous().send(Server.connections.one(family.id)) fails e and e.kind is :signed_out
  })
}

test "another's connection looks like none at all, and a visitor is asked to sign in"
    with test_tabs {
  play(() => {
    family = connected()
    (sam, _) = family.add_relative("Sam")
    sams = sam.open_tab("/connections/{family.id}")
    expect sams.is_visible("There's no such connection of yours.")
    expect sams.is_visible("Go to the start")
    unused_id = "0".repeat(32)
    expect sams.screen().replace(family.id, unused_id)
      == sam.open_tab("/connections/{unused_id}").screen()

    visitors = open_tab("/connections/{family.id}", browser: "library")
    expect visitors.is_visible("Only as close as you both would like, for now.")
    expect visitors.texts(css(".sign-in :is(h2, button)")) == ["Welcome", "Sign in"]
    for name in ["Ada", "Ruth", "Ines"] { expect not visitors.screen().contains(name) }
  })
}

test "a relative's browser is never sent the relationship, which may name another" with test_tabs {
  play(() => {
    (Family { ines, ada, .. }, sam) = (connected(), invited("Sam").0)
    id = ines.send(introducing("Ada", "Sam", "Half-brother (Ruth's son)"))
    sams = sam.open_tab("/")
    sams.click("Ada")
    expect not sams.received_text().contains("Ruth")

    for button in ["I agree to take part", "Check in", "Save my answer"] { sams.click(button) }
    expect ada.open_tab("/connections/{id}").texts(css(".who p")) == ["Half-brother (Ruth's son)"]
    expect ines.open_tab("/caseload/{id}").texts(css(".who p"))
      == ["Adoptee", "Half-brother (Ruth's son)"]

    wait(2s)
    received = sams.received_text()
    _ = ines.send(changing_names(ines, id, relationship: "Brother (Ruth's eldest)"))
    wait(2s)
    expect sams.received_text() == received

    close_case(ines, id)
    expect becomes_true(5s, () => sams.is_visible("This connection has been closed"))
    sams.visit("/")
    expect not sams.received_text().contains("Ruth")
  })
}

// ## Endings

test "whoever leaves looks quiet, until the intermediary closes it" with test_tabs {
  play(() => {
    family = connected()
    Family { ines, ada, ruth, id } = family
    choose(ada, id, :calls, reassurance: "No rush.")
    choose(ruth, id, :calls, reassurance: "I'm here.")
    stale = choosing(ruth, id, :meeting)
    ruths = ruth.open_tab("/connections/{id}")
    ruths.click("Leave this connection")
    ruths.click("Leave")
    expect ruths.is_visible("You're no longer taking part")
    expect ruth.send(Server.connections.one(id)).their_reassurance == ""
    expect ruth.send(stale) fails e and e.message == "You've left this connection."

    seen = ada.send(Server.connections.one(id))
    expect (seen.stage, seen.shared_level) == (:open, :quiet) and seen.their_reassurance == ""
    talk_to_ruth(family)
    expect reasons(family) == (none, some(:left))

    office = ines.open_tab("/")
    for button in ["Review and close", "Close the connection", "Close it"] { office.click(button) }
    expect office.is_visible("This connection was closed on March 1, 2027.")
    expect reasons(family) == (none, none)
    expect ada.open_tab("/").is_visible("This connection has been closed.")
    expect ada.send(Server.connections.one(id)).my_answer is none
  })
}

test "after a closing, leaving or closing again changes nothing, but asking to talk works"
    with test_tabs {
  play(() => {
    Family { ines, ada, ruth, id } = connected()
    for person in [ada, copy ruth] { choose(person, id, :calls) }
    close_case(ines, id)
    (closed, since) = (ines.send(Server.caseload.one(id)), from_now())
    wait(48h)
    ruth.send(Server.connections.leave(id))
    close_case(ines, id)
    expect mails(since) == [0, 0, 0] and ines.send(Server.caseload.one(id)) == closed
    expect ines.open_tab("/caseload/{id}")
      .is_visible("This connection was closed on March 1, 2027.")

    ruths = ruth.open_tab("/connections/{id}")
    expect ruths.is_visible("This connection has been closed")
    ruths.click("Ask to talk")
    expect mails(since) == [0, 0, 1]
    expect ines.open_tab("/").texts(css(".concerns li a, .concerns li small"))
      == ["Ruth, with Ada", "They asked to talk with you on Mar 3, 2027."]
  })
}

test "a no is never shown to the adoptee, and a new invitation can follow it" with test_tabs {
  play(() => {
    family = introduced()
    Family { ines, ada, ruth, id } = family
    ruths = ruth.open_tab("/connections/{id}")
    ruths.click("No, thank you")
    ruths.click("Say no")
    expect ruth.send(Server.connections.agree(id)) fails e and e.kind is :forbidden
    expect reasons(family) == (none, some(:left))

    close_case(ines, id)
    for person in [copy ada, copy ruth] { expect person.send(Server.connections.mine()).is_empty() }
    again = ines.send(introducing("Ada", "Ruth"))
    ruth.send(Server.connections.agree(again))
    expect ada.send(Server.connections.mine()).map(it => it.id) == [again]
  })
}

test "an invitation isn't closed from a screen that missed the yes" {
  play(() => {
    Family { ines, ruth, id, .. } = introduced()
    seen = Seen.of(ines.send(Server.caseload.one(id)))
    ruth.send(Server.connections.agree(id))
    expect ines.send(Server.caseload.close(seen)) fails e and e.code == "changed_elsewhere"
    expect ruth.send(Server.caseload.close(seen)) fails e and e.kind is :forbidden
    expect intermediary("Omar").send(Server.caseload.close(seen)) fails e and e.kind is :not_found
  })
}

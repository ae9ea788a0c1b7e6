import test_tabs { css }
import server/scenarios { becomes_true, wait }
import ./connections
import ./helpers {
  Family, choose, connected, intermediary, introduced, introducing, reasons, signed_in,
  talk_to_ruth,
}
import ./main { play }

with scenarios

test "a lapse is raised until there's a conversation, and the next one is raised again" {
  play(() => {
    family = connected()
    choose(family.ada, family.id, :quiet, :year)
    choose(family.ruth, family.id, :calls, :week)
    wait(24h * 7 - 1m)
    expect reasons(family) == (none, none)
    wait(1m)
    expect reasons(family) == (none, some(:lapsed))

    talk_to_ruth(family)
    expect reasons(family) == (none, none)
    expect family.ines.send(Server.caseload.one(family.id)).relative.standing is :lapsed(_)

    choose(family.ruth, family.id, :calls, :week)
    wait(24h * 7)
    expect reasons(family) == (none, some(:lapsed))
    choose(family.ruth, family.id, :quiet)
    expect reasons(family) == (none, none)
  })
}

test "two weeks of silence after an invitation, or after agreeing, is raised" {
  play(() => {
    family = introduced()
    wait(24h * 13)
    expect reasons(family) == (none, none)
    wait(24h)
    expect reasons(family) == (none, some(:invitation_unanswered))
    family.ruth.send(Server.connections.agree(family.id))
    expect reasons(family) == (none, none)
    wait(24h * 14)
    expect reasons(family) == (some(:no_first_answer), some(:no_first_answer))
  })
}

test "a screen that's out of date can't settle a lapse that it didn't show" {
  play(() => {
    family = connected()
    choose(family.ruth, family.id, :calls, :week)
    wait(24h * 8)
    noting = Server.caseload.note_conversation(family.id, :relative, Seen.of([]))
    expect family.ines.send(noting) fails e and e.code == "changed_elsewhere"
  })
}

test "only its own intermediary sees a connection, and not another, an admin or its people" {
  play(() => {
    Family { ada, id, .. } = connected()
    noting = Server.caseload.note_conversation(id, :relative, Seen.of([]))
    for colleague in [intermediary("Omar"), signed_in("admin")] {
      expect colleague.send(Server.caseload.list()).is_empty()
      expect colleague.send(Server.caseload.one(id)) fails e and e.kind is :not_found
      expect colleague.send(noting) fails e and e.kind is :not_found
    }

    expect ada.send(Server.caseload.one(id)) fails e and e.kind is :forbidden
  })
}

// ## Through the page

test "the list names who has lapsed, longest first, and the table has everyone" with test_tabs {
  play(() => {
    family = connected()
    (sam, sams_id) = family.add_relative("Sam")
    choose(family.ada, family.id, :letters, :year)
    choose(family.ruth, family.id, :meeting, :two_weeks, "Thinking of you.")
    choose(family.ada, sams_id, :calls, :week)
    choose(sam, sams_id, :calls, :month)
    wait(24h * 15)
    _ = family.ines.send(introducing("Bea", "Tom"))

    tab = family.ines.open_tab("/")
    expect tab.texts(css(".concerns h2")) == ["May need a conversation 2"]
    expect tab.texts(css(".concerns li a, .concerns li small")) == [
      "Ada, with Sam", "Their answer lapsed on Mar 8, 2027.",
      "Ruth, with Ada", "Their answer lapsed on Mar 15, 2027.",
    ]
    expect tab.texts(css("td .status")) == [
      "Answered until Feb 29, 2028", "Lapsed Mar 15, 2027",
      "Lapsed Mar 8, 2027", "Answered until Mar 31, 2027",
      "Not asked yet", "Invited Mar 16, 2027",
    ]

    tab.click("We've talked: Ada")
    expect tab.texts(css(".concerns li a")) == ["Ruth, with Ada"]
    tab.type("Search connections", "Sam")
    wait(1s)
    expect tab.count(css(".row-link")) == 1
    tab.click("Ada and Sam")
    expect tab.texts(css(".facts dd")) == [
      "Lapsed Mar 8, 2027", "ada@example.com", "Mar 16, 2027",
      "Answered until Mar 31, 2027", "sam@example.com", "Not noted yet",
    ]
  })
}

test "a new intermediary is shown where to begin" with test_tabs {
  play(() => {
    tab = intermediary("Ines").open_tab("/")
    expect tab.has_text(css(".empty"), "When an adoptee and a relative are ready")
    tab.click("Set up a connection")
    expect tab.address() == "/introduce"
  })
}

test "someone who asks to talk goes to the top, and the other isn't told" with test_tabs {
  play(() => {
    family = connected()
    Family { ines, ada, ruth, id } = family
    choose(ada, id, :calls, :week)
    choose(ruth, id, :calls, :month)
    wait(24h * 8)
    adas_view = ada.send(Server.connections.one(id))
    ruths = ruth.open_tab("/connections/{id}")
    ruths.click("Ask to talk")
    expect ruths.is_visible("You've asked Ines to get in touch. Ada isn't told.")
    expect ada.send(Server.connections.one(id)) == adas_view

    office = ines.open_tab("/")
    expect office.texts(css(".concerns li small"))
      == ["They asked to talk with you on Mar 9, 2027.", "Their answer lapsed on Mar 8, 2027."]
    office.click("We've talked: Ruth")
    expect reasons(family) == (some(:lapsed), none)
    expect becomes_true(5s, () => ruths.is_visible("Ask to talk"))
  })
}

test "a lapse is raised beside a request to talk, and isn't settled unread" with test_tabs {
  play(() => {
    Family { ines, ruth, id, .. } = connected()
    choose(ruth, id, :calls, :week)
    ruth.send(Server.connections.ask_to_talk(id))
    wait(24h * 7 - 10s)
    office = ines.open_tab("/")
    wait(20s)
    office.click("We've talked: Ruth")
    expect office.texts(css(".concerns li small"))
      == ["They asked to talk with you on Mar 1, 2027.", "Their answer lapsed on Mar 8, 2027."]

    wait(2s)
    office.click("We've talked: Ruth")
    expect office.is_visible("Nobody is waiting on you just now.")
  })
}

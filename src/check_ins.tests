import test_tabs { BrowserTab, css }
import server/scenarios { becomes_true, kill, start, wait }
import ../share/levels { Interval }
import ./connections
import ./helpers {
  Family, choose, choosing, connected, from_now, introduced, mails, set_account_disabled, shared_by,
  signed_in,
}
import ./main { play }

with scenarios

test "both see the gentler choice, and each other's reassurance" {
  play(() => {
    family = connected()
    Family { ada, ruth, id, .. } = family
    choose(ada, id, :meeting, reassurance: " No rush. ")
    expect shared_by(family) == :quiet
    choose(ruth, id, :letters, reassurance: "Thinking of you.")
    expect shared_by(family) == :letters
    expect ada.send(Server.connections.one(id)).their_reassurance == "Thinking of you."
    expect ruth.send(Server.connections.one(id)).their_reassurance == "No rush."

    choose(ruth, id, :meeting)
    expect shared_by(family) == :meeting
    expect ada.send(Server.connections.one(id)).their_reassurance == ""
    ada.send(Server.check_ins.step_back(id))
    expect shared_by(family) == :quiet
    expect ruth.send(Server.connections.one(id)).their_reassurance == "No rush."
  })
}

test "an answer lapses to quiet, even while the server is down, until it's renewed" {
  play(() => {
    family = connected()
    Family { ada, ruth, id, .. } = family
    choose(ada, id, :calls, :year)
    choose(ruth, id, :calls, :week, "I'm here.")
    kill()
    wait(24h * 7 - 1m)
    start([])
    expect shared_by(family) == :calls
    expect ruth.send(Server.connections.one(id)).my_answer?.freshness == :due
    kill()
    wait(1m)
    start([])
    expect shared_by(family) == :quiet
    expect ruth.send(Server.connections.one(id)).my_answer?.freshness == :lapsed
    expect ada.send(Server.connections.one(id)).their_reassurance == "I'm here."

    choose(ruth, id, :calls, :week, "I'm here.")
    expect shared_by(family) == :calls
  })
}

test "an answer to one relative says nothing to another" {
  play(() => {
    family = connected()
    (sam, sams_id) = family.add_relative("Sam")
    choose(family.ada, family.id, :meeting, reassurance: "For Ruth")
    choose(sam, sams_id, :meeting)
    seen = sam.send(Server.connections.one(sams_id))
    expect seen.shared_level == :quiet and seen.their_reassurance == ""
  })
}

test "a check-in that arrives late doesn't undo a step back" {
  play(() => {
    family = connected()
    Family { ada, ruth, id, .. } = family
    choose(ada, id, :meeting)
    choose(ruth, id, :calls)
    late = choosing(ruth, id, :meeting)
    ruth.send(Server.check_ins.step_back(id))
    expect ruth.send(late) fails e and e.code == "changed_elsewhere"
    expect shared_by(family) == :quiet
  })
}

test "a first check-in that arrives late doesn't undo a step back, which nobody else sees"
    with test_tabs {
  play(() => {
    family = connected()
    Family { ines, ada, ruth, id } = family
    choose(ruth, id, :meeting)
    others = [ruth.open_tab("/connections/{id}"), ines.open_tab("/caseload/{id}")]
    since = from_now()

    // Ines's page asks again every two seconds, and each reply with no news is a blank line.
    received = others.map(it => Text(it.received_text().trim()))

    late = choosing(ada, id, :meeting)
    ada.send(Server.check_ins.step_back(id))
    expect ada.send(late) fails e and e.code == "changed_elsewhere"
    wait(2s)
    expect others.map(it => Text(it.received_text().trim())) == received
    expect shared_by(family) == :quiet and mails(since) == [0, 0, 0]

    adas = ada.open_tab("/connections/{id}")
    expect adas.has_text(css(".own-answer"), "You haven't checked in yet.")
    for button in ["Check in", "Meeting", "Save my answer"] { adas.click(button) }
    expect shared_by(family) == :meeting
  })
}

test "a form that's out of date stays so after a disabling and an enabling" {
  play(() => {
    family = connected()
    Family { ada, ruth, id, .. } = family
    choose(ruth, id, :meeting)
    late = choosing(ada, id, :meeting)
    choose(ada, id, :letters, :year, "No rush.")
    ada.send(Server.check_ins.step_back(id))
    for is_disabled in [true, false] { set_account_disabled("Ada", is_disabled) }

    returned = Family { ..family, ada: signed_in("Ada") }
    expect returned.ada.send(late) fails e and e.code == "changed_elsewhere"
    expect shared_by(returned) == :quiet
    form = returned.ada.send(Server.check_ins.latest(id))
    expect (form.level, form.ask_again) == (:quiet, :month) and form.reassurance == ""
    choose(returned.ada, id, :meeting)
    expect shared_by(returned) == :meeting
  })
}

test "a step back is saved when it's sent again after a crash or a failed disk" {
  play(() => {
    family = connected()
    for person in [family.ada, family.ruth] { choose(person, family.id, :meeting) }
    same_call = family.ruth.with_header("idempotency-key", "step-back")
    _ = simulate(() => same_call.post_call(Server.check_ins.step_back(family.id)))
    same_call.send(Server.check_ins.step_back(family.id))
    expect shared_by(family) == :quiet
  })
}

test "nobody checks in before the relative agrees, or to someone else's connection" {
  play(() => {
    Family { ines, ada, ruth, id } = introduced()
    eager = Choice { ..answer.first_choice(), level: :meeting }
    checking_in = Server.check_ins.check_in(id, Edit.of(answer.first_choice(), eager))
    expect ruth.send(checking_in) fails e and e.message == "Agree to take part before you check in."
    expect ada.send(checking_in) fails e and e.kind is :not_found
    ruth.send(Server.connections.agree(id))
    expect ines.send(checking_in) fails e and e.kind is :not_found
    expect ines.send(Server.check_ins.step_back(id)) fails e and e.kind is :not_found
  })
}

// ## Through the page

fn lit_stones(tab: BrowserTab) -> List<Text> { tab.texts(css(".stones .reached")) }

test "a check-in shows on both screens, but a higher choice only on its owner's" with test_tabs {
  play(() => {
    Family { ada, ruth, id, .. } = connected()
    choose(ruth, id, :letters)
    (adas, ruths) = (ada.open_tab("/"), ruth.open_tab("/connections/{id}"))
    expect lit_stones(adas) == ["Quiet"] and adas.is_visible("Ready for your first check-in")
    adas.click("Ruth")
    for button in ["Check in", "Meeting", "Two weeks", "There's no rush.", "Save my answer"] {
      adas.click(button)
    }

    expect adas.texts(css(".together h2, .stones [aria-current]")) == ["Letters", "Letters"]
    expect adas.texts(css(".facts dd")) == ["Meeting", "March 15, 2027", "“There's no rush.”"]
    expect adas.has_text(css(".together"), "You'd both welcome a letter, and can write one here.")
    expect adas.count(css(".reassurance")) == 0
    expect becomes_true(5s, () => lit_stones(ruths) == ["Quiet", "Letters"])
    expect ruths.texts(css(".reassurance > *")) == ["There's no rush.", "From Ada"]
    expect ruths.texts(css(".facts dd")) == ["Letters", "March 31, 2027"]

    adas.visit("/")
    expect lit_stones(adas) == ["Quiet", "Letters"]
    expect adas.is_visible("Your answer holds until March 15, 2027")
    expect adas.count(css(".reassurance")) == 0
    ruths.visit("/")
    expect ruths.texts(css(".reassurance > *")) == ["There's no rush.", "From Ada"]
  })
}

test "an open screen turns quiet when an answer lapses, and one press renews it" with test_tabs {
  play(() => {
    Family { ada, ruth, id, .. } = connected()
    choose(ada, id, :calls, :year)
    choose(ruth, id, :calls, :week)
    wait(24h * 7 - 30s)
    (adas, ruths) = (ada.open_tab("/"), ruth.open_tab("/"))
    expect lit_stones(adas) == ["Quiet", "Letters", "Calls"]
    expect ruths.is_visible("Time to check in again")
    wait(35s)
    expect lit_stones(adas) == ["Quiet"] and not adas.screen().contains("lapsed")
    expect ruths.is_visible("Your answer has lapsed")

    ruths.click("Ada")
    expect ruths.texts(css(".facts > *"))
      == ["You last chose", "Calls", "Lapsed on", "March 8, 2027"]
    ruths.click("Check in")
    ruths.click("Save my answer")
    expect ruths.texts(css(".facts > *"))
      == ["You'd welcome", "Calls", "Holds until", "March 15, 2027"]
    expect becomes_true(5s, () => lit_stones(adas) == ["Quiet", "Letters", "Calls"])
  })
}

test "a step back gets through a bad network" with test_tabs {
  play(() => {
    family = connected()
    for person in [family.ada, family.ruth] { choose(person, family.id, :meeting) }
    tab = family.ruth.open_tab("/connections/{family.id}")
    tab.set_network(each(:lost_request(1), :lost_reply(1)))
    tab.click("Step back to quiet")
    wait(10s)
    expect lit_stones(tab) == ["Quiet"] and shared_by(family) == :quiet
    expect tab.texts(css(".facts dd")) == ["Quiet", "March 31, 2027"]
  })
}

test "a reassurance that's too long is explained, and stays in its field" with test_tabs {
  play(() => {
    family = connected()
    tab = family.ada.open_tab("/connections/{family.id}/check-in")
    tab.type("Reassurance", "é".repeat(161))
    tab.click("Save my answer")
    expect tab.is_visible("Keep your reassurance to 160 characters.")
    expect tab.is_visible("161 of 160 characters")
    tab.type("Reassurance", "é".repeat(160))
    tab.click("Save my answer")
    expect family.ruth.send(Server.connections.one(family.id)).their_reassurance == "é".repeat(160)
  })
}

test "a suggested phrase replaces another, and is added to typed words, uncut" with test_tabs {
  play(() => {
    Family { ada, ruth, id, .. } = connected()
    tab = ada.open_tab("/connections/{id}/check-in")
    for phrase in ["There's no rush.", "I'm thinking of you."] { tab.click(phrase) }
    expect tab.value("Reassurance") == "I'm thinking of you."
    tab.type("Reassurance", "I read your letter twice.")
    tab.click("There's no rush.")
    expect tab.value("Reassurance") == "I read your letter twice. There's no rush."

    tab.type("Reassurance", "a".repeat(150))
    for button in ["There's no rush.", "Save my answer"] { tab.click(button) }
    expect tab.is_visible("Keep your reassurance to 160 characters.")
    expect tab.is_visible("167 of 160 characters")
    expect tab.value("Reassurance") == "{"a".repeat(150)} There's no rush."
    expect ada.send(Server.connections.one(id)).my_answer is none

    tab.type("Reassurance", "a".repeat(143))
    for button in ["There's no rush.", "Save my answer"] { tab.click(button) }
    expect ruth.send(Server.connections.one(id)).their_reassurance
      == "{"a".repeat(143)} There's no rush."
  })
}

test "no button on the form loses someone's own words, whatever is in the box" with test_tabs {
  set_time_limit(2m)
  (before, after) = each(("", ""), ("", " "), (" ", "  \n"), ("\u{a0}", "\u{3000}"))
  play(() => {
    Family { ada, id, .. } = connected()
    tab = ada.open_tab("/connections/{id}/check-in")
    phrases = tab.texts(css(".suggestions button"))
    expect phrases.size == 5

    own_words: List<Text> = ["x", "Één.\n\nTwee  drie 🌱", "é".repeat(160), "é".repeat(400)]
    for phrase in phrases {
      for replaceable in phrases + [""] {
        tab.type("Reassurance", "{before}{replaceable}{after}")
        tab.click(phrase)
        expect tab.value("Reassurance") == phrase
      }

      // Anything more or less than one whole phrase is theirs too.
      near_phrases: List<Text> = ["{phrase} {phrases[0]}", "Mum, {phrase}", phrase.first_bytes(6)]
      for words in own_words + near_phrases {
        tab.type("Reassurance", "{before}{words}{after}")
        for button in ["Calls", phrase, "A year"] { tab.click(button) }
        expect tab.value("Reassurance") == "{before}{words} {phrase}"
      }
    }
  })
}

test "a form that was left open doesn't undo a step back on another device" with test_tabs {
  play(() => {
    family = connected()
    Family { ada, ruth, id, .. } = family
    for person in [ada, copy ruth] { choose(person, id, :meeting) }
    laptop = ruth.open_tab("/connections/{id}/check-in")
    laptop.click("Three months")
    laptop.hide()
    ruth.send(Server.check_ins.step_back(id))
    laptop.show()
    wait(2s)
    laptop.click("Save my answer")
    expect laptop.is_checked("Quiet") and shared_by(family) == :quiet
    laptop.click("Save my answer")
    expect laptop.texts(css(".facts dd")) == ["Quiet", "May 31, 2027"]
  })
}

test "a check-in that was held up doesn't undo a raise and a step back since" with test_tabs {
  play(() => {
    family = connected()
    Family { ada, ruth, id, .. } = family
    choose(ada, id, :meeting)
    phone = ruth.open_tab("/connections/{id}/check-in")
    phone.click("Meeting")
    phone.set_network(:offline)
    phone.click("Save my answer")

    choose(ruth, id, :meeting)
    ruth.send(Server.check_ins.step_back(id))
    phone.set_network(:ok)
    wait(20s)
    expect shared_by(family) == :quiet

    // If she does mean it, her choice is still in the form.
    phone.click("Save my answer")
    expect shared_by(family) == :meeting
  })
}

test "each interval lasts as long as it says" {
  expect Interval.all.map(it => it.length().ms() / 86_400_000) == [7, 14, 30, 91, 182, 365]
}

// What the letter box holds as someone types, saves and sends.
import test_server { NetworkMode }
import test_tabs { BrowserTab, css }
import server/scenarios { anonymous, becomes_true, checkpoint, consistently, kill, start, wait }
import ./check_ins
import ./helpers {
  Family, at_letters, box, choose, close_case, connected, draft_of, envelopes, from_now, letters_of,
  mailed_code, mails, quiet_refusal, saving, send_from, sign_in_by_form, write,
}
import ./main { play }
import ./reset

with scenarios

// ## Unsaved words

test "unsaved words aren't left without asking, and don't get in the way of a step back"
    with test_tabs {
  play(() => {
    Family { ada, id, .. } = connected()
    choose(ada, id, :calls)
    tab = ada.open_tab("/connections/{id}")
    tab.type(box, "Dear Ruth,")
    for press in ["Step back to quiet", "Check in"] { tab.click(press) }
    expect tab.browser_messages() == ["Your letter isn't saved as a draft. Leave it?"]
    expect tab.texts(css(".facts dd"))[0] == "Quiet" and tab.value(box) == "Dear Ruth,"
    for press in ["Save draft", "Check in"] { tab.click(press) }
    expect tab.address() == "/connections/{id}/check-in"
  })
}

test "unsaved words are hidden when a session ends, and are back after signing in" with test_tabs {
  play(() => {
    Family { ruth, id, .. } = at_letters()
    tab = ruth.open_tab("/connections/{id}")
    tab.type(box, "Dear Ada,")
    expect tab.is_visible("Write to Ada")

    wait(10m)  // Her invitation was a link too, and only one is sent in that time.
    since = checkpoint()
    anonymous().send(Server.reset.send_link("ruth@example.com"))
    anonymous().send(Server.reset.set_password(mailed_code("Ruth", since), "another-password"))
    expect becomes_true(10s, () => tab.is_visible("Your session has ended."))
    expect not tab.is_visible("Write to Ada")

    sign_in_by_form(tab, "ruth", "another-password")
    expect tab.is_visible("Write to Ada") and tab.value(box) == "Dear Ada,"
  })
}

test "on any screen, neither the page nor the browser may keep what's in a box for words"
    with test_tabs {
  (screen, is_closed) = each(("", false), ("", true), ("/check-in", false))
  play(() => {
    Family { ines, ada, id, .. } = at_letters()
    ada.send(saving(ada, id, "Dear Ruth,"))
    if is_closed { close_case(ines, id) }
    tab = ada.open_tab("/connections/{id}{screen}")
    expect tab.count(css("textarea")) == 1
    for _ in 0..30 {
      expect tab.count(css("[data-never-store] textarea[autocomplete=off]"))
        == tab.count(css("textarea, [contenteditable]"))
      tab.run_random_steps(1)
    }
  })
}

test "a box with nothing of its own in it follows the draft" with test_tabs {
  play(() => {
    Family { ada, id, .. } = at_letters()
    ada.send(saving(ada, id, "Old"))
    tab = ada.open_tab("/connections/{id}")
    for words in ["Older", "Old"] { tab.type(box, words) }
    for button in ["Send", "Cancel"] { tab.click(button) }
    write(ada, id, "Old")
    expect becomes_true(5s, () => tab.value(box) == "") and tab.count(css(".newer-draft")) == 0
  })
}

// ## Sending

test "a send that's held up until after a step back is refused, and stays in the box"
    with test_tabs {
  play(() => {
    Family { ada, ruth, id, .. } = at_letters()
    tab = ada.open_tab("/connections/{id}")
    tab.type(box, "Dear Ruth,")
    tab.set_network(:offline)
    send_from(tab)
    ruth.send(Server.check_ins.step_back(id))
    tab.set_network(:ok)
    wait(20s)
    expect tab.texts(css(".letter-box .form-error")) == [quiet_refusal]
      and tab.value(box) == "Dear Ruth,"
    expect tab.texts(css(".letter-box button")) == ["Save draft"]

    choose(ruth, id, :letters)
    wait(1m)
    expect letters_of(ruth, id).is_empty() and tab.is_visible("Send")
  })
}

test "a send whose reply is lost makes one letter, even across a restart" with test_tabs {
  play(() => {
    Family { ada, ruth, id, .. } = at_letters()
    (tab, since) = (ada.open_tab("/connections/{id}"), from_now())
    tab.type(box, "Dear Ruth,")
    tab.set_network(:lost_reply(1))
    send_from(tab)
    expect letters_of(ruth, id) == ["sealed"] and not tab.is_visible("Your letter is sent.")
    kill()
    start([])
    expect becomes_true(30s, () => tab.is_visible("Your letter is sent."))
    expect tab.value(box) == "" and envelopes(tab) == ["From you", "March 1, 2027"]
    expect letters_of(ruth, id) == ["sealed"] and mails(since) == [0, 1, 0]
  })
}

test "a letter that's blank, too long or behind a newer draft stays in the box" with test_tabs {
  play(() => {
    Family { ada, ruth, id, .. } = at_letters()
    tab = ada.open_tab("/connections/{id}")
    for (words, refusal) in [
      (Text(" \n \n"), "Write something before you send it."),
      ("é".repeat(10_001), "Keep your letter to 10,000 characters."),
    ] {
      tab.type(box, "")
      tab.paste(box, words)
      tab.click("Send")
      expect tab.texts(css(".form-error")) == [refusal] and tab.value(box) == words
    }

    longest = " {"é".repeat(10_000)} "
    tab.type(box, "")
    tab.paste(box, longest)
    ada.send(saving(ada, id, "From the laptop"))
    wait(2s)
    send_from(tab)
    expect tab.texts(css(".newer-draft .paper")) == ["From the laptop"]
      and tab.value(box) == longest
    expect draft_of(ada, id) == "From the laptop" and letters_of(ada, id).is_empty()

    tab.click("Keep what's in the box")
    send_from(tab)
    expect letters_of(ada, id) == ["é".repeat(10_000)] and letters_of(ruth, id) == ["sealed"]
  })
}

test "a draft that changes while she's being asked isn't sent unseen, or erased" with test_tabs {
  play(() => {
    Family { ada, id, .. } = at_letters()
    ada.send(saving(ada, id, "Old"))
    tab = ada.open_tab("/connections/{id}")
    tab.click("Send")
    ada.send(saving(ada, id, "New"))
    wait(2s)
    tab.click("Send it")
    expect (tab.value(box), draft_of(ada, id)) == ("Old", "New") and letters_of(ada, id).is_empty()
  })
}

// ## Typing on while a call is on its way

fn type_on(tab: BrowserTab, words: Str) {
  tab.focus(box)
  tab.press("ctrl+end")
  for key in words.chars {
    tab.press(if key == ' ' { "space" } else { "{key}" })
  }
}

fn asks_before_leaving(tab: BrowserTab) -> Bool {
  (address, asked) = (tab.address(), tab.browser_messages().size)
  tab.click("Account")
  is_asked = tab.browser_messages().size > asked
  if not is_asked { tab.visit(address) }
  is_asked
}

test "words typed during a save stay in the box, unsaved" with test_tabs {
  delay = each(NetworkMode.late_request(2s), NetworkMode.late_reply(2s))
  play(() => {
    Family { ruth, id, .. } = connected()
    tab = ruth.open_tab("/connections/{id}")
    tab.type(box, "Dear Ada, ")
    tab.set_network(delay)
    tab.click("Save draft")
    type_on(tab, "I have wondered")
    expect tab.value(box) == "Dear Ada, I have wondered"
    expect consistently(4s, () => tab.count(css(".newer-draft")) == 0)
    expect (draft_of(ruth, id), tab.value(box)) == ("Dear Ada,", "Dear Ada, I have wondered")
    expect asks_before_leaving(tab)

    tab.click("Save draft")
    expect draft_of(ruth, id) == "Dear Ada, I have wondered" and not asks_before_leaving(tab)
  })
}

type Mishap = late_request | late_reply | lost_request | lost_reply | outage

test "however a save or a send ends, the box has what was typed meanwhile, and it isn't sent"
    with test_tabs {
  set_time_limit(3m)
  (is_sent, mishap) = (each(false, true), each(Mishap.all))

  // What the box is changed to, and what's left in it if "Dear Ada, " goes as a letter.
  (typed, unsent) =
    each(("Dear Ada, I do", "I do"), ("My dear Ada, ", "My dear Ada, "), ("Dear", "Dear"), ("", ""))
  play(() => {
    Family { ruth, id, .. } = at_letters()
    ruth.send(saving(ruth, id, "Dear"))
    tab = ruth.open_tab("/connections/{id}")
    tab.type(box, "Dear Ada, ")
    tab.set_network(match mishap {
      :late_request => :late_request(2s)
      :late_reply => :late_reply(2s)
      :lost_request => :lost_request(1)
      :lost_reply => :lost_reply(1)
      :outage => :offline
    })

    if is_sent { send_from(tab) } else { tab.click("Save draft") }
    tab.type(box, typed)
    expect consistently(5s, () => tab.count(css(".newer-draft")) == 0)
    if mishap is :outage { wait(1m) }
    tab.set_network(:ok)
    wait(20s)

    has_gone = is_sent and mishap is not :outage
    draft = if mishap is :outage { "Dear" } else if is_sent { "" } else { "Dear Ada," }
    in_box = if has_gone { unsent } else { typed }
    expect (tab.value(box), draft_of(ruth, id)) == (in_box, draft)
    expect letters_of(ruth, id).join("|") == if has_gone { "Dear Ada," } else { "" }
    expect asks_before_leaving(tab) == (in_box != draft)
    tab.click("Save draft")
    expect draft_of(ruth, id) == in_box.trim()
  })
}

test "a save goes on if its screen is left" with test_tabs {
  play(() => {
    Family { ruth, id, .. } = connected()
    tab = ruth.open_tab("/connections/{id}")
    tab.set_allowed(:dialogs, true)
    tab.type(box, "Dear Ada,")
    tab.set_network(:late_reply(2s))
    for button in ["Save draft", "Account"] { tab.click(button) }
    wait(3s)
    expect tab.is_visible("Your draft is saved.") and draft_of(ruth, id) == "Dear Ada,"
  })
}

test "a draft that's saved elsewhere just after mine is still shown to me as newer" with test_tabs {
  play(() => {
    Family { ruth, id, .. } = connected()
    tab = ruth.open_tab("/connections/{id}")
    tab.type(box, "Dear Ada, ")
    tab.set_network(each(NetworkMode.late_request(2s), NetworkMode.late_reply(2s)))
    tab.click("Save draft")
    type_on(tab, "I do")
    ruth.send(saving(ruth, id, "From the phone"))
    wait(5s)
    tab.click("Save draft")
    expect tab.texts(css(".newer-draft .paper")) == ["From the phone"]
    expect (tab.value(box), draft_of(ruth, id)) == ("Dear Ada, I do", "From the phone")
  })
}

// ## Closing meanwhile

test "a save or a send that a closing overtakes still ends, and loses no words" with test_tabs {
  (is_sent, is_accepted) = (each(false, true), each(false, true))
  play(() => {
    Family { ines, ruth, id, .. } = at_letters()
    tab = ruth.open_tab("/connections/{id}")
    tab.type(box, "Dear Ada, ")
    tab.set_network(if is_accepted { :late_reply(5s) } else { :late_request(5s) })
    if is_sent { send_from(tab) } else { tab.click("Save draft") }
    tab.type(box, "Dear Ada, I do")
    close_case(ines, id)
    tab.set_network(:ok)
    wait(6s)

    (outcome, in_box) = match (is_sent, is_accepted) {
      (true, true) => ("Your letter is sent.", "I do")
      (false, true) => ("Your draft is saved.", "Dear Ada, I do")
      (true, false) => (quiet_refusal, "Dear Ada, I do")
      (false, false) => ("This connection has been closed.", "Dear Ada, I do")
    }

    expect tab.screen().contains(outcome) and tab.value(box) == in_box
    expect tab.texts(css(".letter-box button")) == ["Discard my draft"]
    expect tab.is_focused(box) and asks_before_leaving(tab)
  })
}

test "a closing takes away the question about sending, and the words stay" with test_tabs {
  play(() => {
    Family { ines, ada, ruth, id } = at_letters()
    tab = ruth.open_tab("/connections/{id}")
    tab.type(box, "Dear Ada,")
    tab.click("Send")
    close_case(ines, id)
    wait(2s)
    expect not tab.is_visible("Send it") and tab.value(box) == "Dear Ada,"
    expect letters_of(ada, id).is_empty()
  })
}

test "words that were saved aren't quoted as lost when the box goes" with test_tabs {
  is_discarded_here = each(true, false)
  play(() => {
    Family { ines, ruth, id, .. } = at_letters()
    tab = ruth.open_tab("/connections/{id}")
    tab.type(box, "Dear Ada,")
    tab.click("Save draft")
    close_case(ines, id)
    wait(2s)
    if is_discarded_here {
      for button in ["Discard my draft", "Discard"] { tab.click(button) }
    } else {
      ruth.send(saving(ruth, id, ""))
    }

    wait(2s)
    expect tab.count(css(".letter-box")) == 0 and not tab.screen().contains("Dear Ada,")
  })
}

import json
import runtime
import test_server { NetworkMode }
import test_tabs { BrowserTab, css }
import server/scenarios {
  TestClient, anonymous, becomes_true, checkpoint, consistently, kill, last_as_reply, start,
  stored_rows, wait,
}
import ./check_ins
import ./connections
import ./helpers {
  Family, at_letters, choose, close_case, connected, draft_of, from_now, introduced, introducing,
  letters_of, mailed_code, mails, saving, sending, set_account_disabled, sign_in_by_form, signed_in,
  write,
}
import ./main { play }
import ./reset

with scenarios

const box = "Your letter"
const quiet = "It's quiet for now, so this hasn't been sent."

// ## Drafts

test "a draft is saved at quiet, is there on another device, and goes when it's blank"
    with test_tabs {
  play(() => {
    Family { ada, ruth, id, .. } = connected()
    (laptop, ruths) = (ada.open_tab("/connections/{id}"), ruth.open_tab("/connections/{id}"))
    wait(2s)
    received = ruths.received_text()
    laptop.type(box, " Dear Ruth,\n\nHello. ")
    expect laptop.is_visible("18 of 10,000 characters")
    laptop.click("Save draft")
    phone = ada.open_tab("/connections/{id}", browser: "phone")
    expect phone.value(box) == "Dear Ruth,\n\nHello."

    phone.type(box, " \n")
    phone.click("Save draft")
    expect becomes_true(5s, () => laptop.value(box) == "") and draft_of(ada, id) == ""
    wait(2s)
    expect ruths.received_text() == received
  })
}

test "only someone who is taking part saves a draft" {
  play(() => {
    Family { ines, ada, ruth, id } = introduced()
    eager = saving(ruth, id, "Dear Ada,")
    expect ruth.send(eager) fails e and e.message == "Agree to take part before you write."
    expect ada.send(eager) fails e and e.kind is :not_found
    ruth.send(Server.connections.agree(id))
    expect ines.send(eager) fails e and e.kind is :not_found
    ruth.send(eager)
    expect (draft_of(ruth, id), draft_of(ada, id)) == ("Dear Ada,", "")
  })
}

test "a draft that's too long is refused, and all of it stays in the box" with test_tabs {
  play(() => {
    Family { ada, id, .. } = connected()
    (tab, too_long) = (ada.open_tab("/connections/{id}"), "é".repeat(10_001))
    tab.paste(box, too_long)
    tab.click("Save draft")
    expect tab.is_visible("Keep your letter to 10,000 characters.")
    expect tab.is_visible("10,001 of 10,000 characters") and tab.value(box) == too_long
    expect ada.send(saving(ada, id, too_long)) fails e and e.kind is :invalid
    expect draft_of(ada, id) == ""

    ada.send(saving(ada, id, "\u{a0}{"é".repeat(10_000)} "))
    expect draft_of(ada, id) == "é".repeat(10_000)
  })
}

test "a second device shows all of a newer draft, and doesn't save over it" with test_tabs {
  first = "{"Dear Ruth, ".repeat(40)}the end."
  (button, kept) = each(
    ("Keep both", "{first}\n\nHello"),
    ("Keep what's in the box", "Hello"),
    ("Use the newer draft", "{first}"),
  )
  is_held_up = each(false, true)
  play(() => {
    Family { ada, id, .. } = connected()
    phone = ada.open_tab("/connections/{id}")
    phone.type(box, "Hello")
    if is_held_up {
      phone.set_network(:offline)
      phone.click("Save draft")
    }

    ada.send(saving(ada, id, first))
    phone.set_network(:ok)
    for _ in 0..2 {
      wait(20s)
      phone.click("Save draft")
      expect phone.has_text(css(".letter-box"), "Your draft has changed on another screen")
      expect phone.texts(css(".newer-draft .paper")) == [first]
      expect (phone.value(box), draft_of(ada, id)) == ("Hello", first)
    }

    wait(1s)
    for press in [button, "Save draft"] { phone.click(press) }
    expect (phone.value(box), draft_of(ada, id)) == (kept, kept)
    expect phone.count(css(".newer-draft")) == 0
  })
}

test "a screen that's out of date can't erase a draft, or bring back one that was discarded" {
  play(() => {
    Family { ada, id, .. } = connected()
    (erasing, late) = (saving(ada, id, ""), saving(ada, id, "Old"))
    ada.send(saving(ada, id, "New"))
    expect ada.send(erasing) fails e and e.code == "newer_draft"
    expect draft_of(ada, id) == "New"
    ada.send(saving(ada, id, ""))
    expect ada.send(late) fails e and e.code == "newer_draft"
  })
}

test "after a leaving or a closing, a draft can only be read or discarded" with test_tabs {
  is_closed = each(true, false)
  play(() => {
    Family { ines, ada, id, .. } = connected()
    ada.send(saving(ada, id, "Dear Ruth,"))
    laptop = ada.open_tab("/connections/{id}")
    laptop.type(box, "Dear Ruth, I")
    if is_closed { close_case(ines, id) } else { ada.send(Server.connections.leave(id)) }
    expect ada.send(saving(ada, id, "Changed")) fails e and e.kind is :forbidden
    expect becomes_true(5s, () => laptop.texts(css(".letter-box .paper")) == ["Dear Ruth,"])
    expect laptop.value(box) == "Dear Ruth, I"

    phone = ada.open_tab("/connections/{id}", browser: "phone")
    expect phone.value(box) == "Dear Ruth," and phone.attribute(box, "readonly") is not none
    expect phone.texts(css(".letter-box button")) == ["Discard my draft"]
    for button in ["Discard my draft", "Discard"] { phone.click(button) }
    expect phone.count(css(".letter-box")) == 0 and draft_of(ada, id) == ""
  })
}

test "unsaved words aren't left without asking, and don't get in the way of a step back"
    with test_tabs {
  play(() => {
    Family { ada, id, .. } = connected()
    choose(ada, id, :calls)
    tab = ada.open_tab("/connections/{id}")
    tab.type(box, "Dear Ruth,")
    for press in ["Step back to quiet", "Check in"] { tab.click(press) }
    expect tab.browser_messages() == ["Your letter isn't saved as a draft. Leave it?"]
    expect tab.texts(css(".facts dd"))[0] == "Quiet" and tab.value(box) == "Dear Ruth,"
    for press in ["Save draft", "Check in"] { tab.click(press) }
    expect tab.address() == "/connections/{id}/check-in"
  })
}

test "unsaved words are hidden when a session ends, and are back after signing in" with test_tabs {
  play(() => {
    Family { ruth, id, .. } = at_letters()
    tab = ruth.open_tab("/connections/{id}")
    tab.type(box, "Dear Ada,")
    expect tab.is_visible("Write to Ada")

    wait(10m)  // Her invitation was a link too, and only one is sent in that time.
    since = checkpoint()
    anonymous().send(Server.reset.send_link("ruth@example.com"))
    anonymous().send(Server.reset.set_password(mailed_code("Ruth", since), "another-password"))
    expect becomes_true(10s, () => tab.is_visible("Your session has ended."))
    expect not tab.is_visible("Write to Ada")

    sign_in_by_form(tab, "ruth", "another-password")
    expect tab.is_visible("Write to Ada") and tab.value(box) == "Dear Ada,"
  })
}

test "on any screen, neither the page nor the browser may keep what's in a box for words"
    with test_tabs {
  (screen, is_closed) = each(("", false), ("", true), ("/check-in", false))
  play(() => {
    Family { ines, ada, id, .. } = at_letters()
    ada.send(saving(ada, id, "Dear Ruth,"))
    if is_closed { close_case(ines, id) }
    tab = ada.open_tab("/connections/{id}{screen}")
    expect tab.count(css("textarea")) == 1
    for _ in 0..30 {
      expect tab.count(css("[data-never-store] textarea[autocomplete=off]"))
        == tab.count(css("textarea, [contenteditable]"))
      tab.run_random_steps(1)
    }
  })
}

// ## Sending and reading

test "a letter arrives sealed, with one email, and each person has a copy of their own" {
  play(() => {
    Family { ada, ruth, id, .. } = at_letters()
    since = from_now()
    ada.send(saving(ada, id, "Dear"))
    write(ada, id, " Dear Ruth,\n\nHello.\n")
    expect draft_of(ada, id) == "" and mails(since) == [0, 1, 0]
    expect letters_of(ada, id) == ["Dear Ruth,\n\nHello."] and letters_of(ruth, id) == ["sealed"]
    expect ruth.send(Server.letters.read(id, 1)) fails e and e.kind is :forbidden

    for _ in 0..2 { ruth.send(Server.letters.open(id, 1)) }
    for _ in 0..2 { ada.send(Server.letters.remove(id, 1)) }
    expect letters_of(ada, id).is_empty() and letters_of(ruth, id) == ["Dear Ruth,\n\nHello."]
    expect ada.send(Server.letters.open(id, 1)) fails e and e.kind is :not_found
    expect mails(since) == [0, 1, 0]
  })
}

test "a reader who has turned emails off gets the letter, and no email" {
  play(() => {
    Family { ada, ruth, id, .. } = at_letters()
    ruth.send(Server.nudges.set_wanted(false))
    since = from_now()
    write(ada, id, "Dear Ruth")
    expect letters_of(ruth, id) == ["sealed"] and mails(since) == [0, 0, 0]
  })
}

type Hush = chose_quiet | lapsed | never_answered | left | disabled | own_step_back

test "whatever made it quiet, a send gets the same refusal, and nothing goes by itself later" {
  hush = each(Hush.all)
  play(() => {
    Family { ada, ruth, id, .. } = connected()
    choose(ada, id, :calls)
    match hush {
      :never_answered => {}
      :lapsed => choose(ruth, id, :letters, :week)
      else => choose(ruth, id, :letters)
    }

    wait(24h * 8)
    match hush {
      :chose_quiet => choose(ruth, id, :quiet)
      :left => ruth.send(Server.connections.leave(id))
      :disabled => set_account_disabled("Ruth", true)
      :own_step_back => ada.send(Server.check_ins.step_back(id))
      :lapsed | :never_answered => {}
    }

    since = from_now()
    expect write(ada, id, "Hello") fails e
      and (e.kind, e.code) == (:forbidden, none)
      and e.message == quiet
    ada.send(saving(ada, id, "Hello"))
    expect mails(since) == [0, 0, 0] and letters_of(ada, id).is_empty()
    if hush is :left | :disabled | :own_step_back { return }

    choose(ruth, id, :letters)
    wait(24h)
    expect mails(since) == [0, 0, 0] and letters_of(ruth, id).is_empty()
    write(ada, id, draft_of(ada, id))
    expect mails(since) == [0, 1, 0] and letters_of(ruth, id) == ["sealed"]
  })
}

test "a letter has 1 to 10,000 characters, and one that's refused leaves the draft alone" {
  play(() => {
    Family { ada, ruth, id, .. } = at_letters()
    stale = sending(ada, id, "Hello")
    ada.send(saving(ada, id, "Dear Ruth,"))
    expect ada.send(stale) fails e and e.code == "newer_draft"
    for blank in ["", " \n\r\n\t\u{a0} "] {
      expect write(ada, id, blank) fails e and e.message == "Write something before you send it."
    }

    expect write(ada, id, "é".repeat(10_001)) fails e
      and e.message == "Keep your letter to 10,000 characters."
    expect draft_of(ada, id) == "Dear Ruth," and letters_of(ruth, id).is_empty()

    write(ada, id, " {"é".repeat(10_000)} ")
    write(ruth, id, "x")
    ruth.send(Server.letters.open(id, 1))
    expect letters_of(ruth, id) == ["x", "é".repeat(10_000)]
  })
}

test "letters and drafts outlast every ending, and a new connection starts without them" {
  play(() => {
    Family { ines, ada, ruth, id } = at_letters()
    write(ada, id, "Dear Ruth")
    write(ruth, id, "Dear Ada")
    ruth.send(saving(ruth, id, "Ruth's draft"))
    ruth.send(Server.connections.leave(id))
    expect write(ruth, id, "One more") fails e and e.message == quiet
    ada.send(Server.letters.open(id, 2))
    ada.send(saving(ada, id, "Ada's draft"))
    close_case(ines, id)
    expect write(ada, id, "Ada's draft") fails e and e.message == quiet

    for is_disabled in [true, false] { set_account_disabled("Ruth", is_disabled) }
    kill()
    start([])
    returned = signed_in("Ruth")
    returned.send(Server.letters.open(id, 1))
    for person in [copy ada, copy returned] {
      expect letters_of(person, id) == ["Dear Ada", "Dear Ruth"]
    }

    expect (draft_of(ada, id), draft_of(returned, id)) == ("Ada's draft", "Ruth's draft")

    again = ines.send(introducing("Ada", "Ruth"))
    returned.send(Server.connections.agree(again))
    for person in [copy ada, copy returned] {
      choose(person, again, :letters)
      expect letters_of(person, again).is_empty() and draft_of(person, again) == ""
    }

    write(returned, again, "Hello again")
    expect letters_of(ada, again) == ["sealed"]
  })
}

test "nobody else reads, opens or removes a letter, or writes in that connection" {
  play(() => {
    family = at_letters()
    Family { ines, ada, ruth, id } = family
    (sam, sams_id) = family.add_relative("Sam")
    write(ada, id, "Dear Ruth")
    for outsider in [copy sam, ines, signed_in("admin")] {
      expect outsider.send(Server.letters.list(id, true)) fails e and e.kind is :not_found
      expect outsider.send(Server.letters.read(id, 1)) fails e and e.kind is :not_found
      expect outsider.send(Server.letters.draft(id)) fails e and e.kind is :not_found
      for call in [
        Server.letters.open(id, 1),
        Server.letters.remove(id, 1),
        sending(ruth, id, "Hi"),
      ] {
        expect outsider.send(call) fails e and e.kind is :not_found
      }
    }

    sam.send(Server.letters.remove(sams_id, 1))
    expect letters_of(ada, id) == ["Dear Ruth"] and letters_of(ruth, id) == ["sealed"]
  })
}

test "a send that's repeated after a crash or a failed disk makes one letter" {
  play(() => {
    Family { ada, ruth, id, .. } = at_letters()
    ada.send(saving(ada, id, "Dear"))
    (same_call, call) = (ada.with_header("idempotency-key", "letter"), sending(ada, id, "Hello"))
    _ = simulate(() => same_call.post_call(call))
    same_call.send(call)
    expect letters_of(ada, id) == ["Hello"] and letters_of(ruth, id) == ["sealed"]
    expect draft_of(ada, id) == ""
  })
}

test "no words reach the log or an email, even from a call that's refused or malformed" {
  play(() => {
    Family { ines, ada, ruth, id } = at_letters()
    (since, words) = (checkpoint(), "Marmalade")
    stale = saving(ada, id, words)
    ada.send(stale)
    write(ada, id, words)
    ruth.send(Server.letters.open(id, 1))
    expect letters_of(ruth, id) == [words]
    for call in [stale, sending(ada, id, words), saving(ada, id, words.repeat(2_000))] {
      for person in [copy ada, copy ines] { expect person.send(call) fails _ }
    }

    for body in ["\{\"id\":\"{id}\",\"writing\":\"{words}\"}", words] {
      expect ada.with_header("idempotency-key", "k{body.size}")
          .post("/_calls/letters/send", body)
          .status()
        == 400
    }

    wait(1m)
    expect since.places_reached(words).is_empty() and since.places_reached(id) == [:log]
  })
}

// ## Waiting

fn wait_for_ruth(until: Str) -> Text {
  "You can send another letter on {until}, or sooner if Ruth writes."
}

test "a second letter waits seven days or for a reply, and no answer or reminder moves" {
  (is_opened, is_removed) = (each(false, true), each(false, true))
  play(() => {
    Family { ada, ruth, id, .. } = at_letters()
    answers = [ada, ruth].map(it => it.send(Server.connections.one(id)).my_answer)
    wait(1h)
    write(ada, id, "First")
    if is_opened { ruth.send(Server.letters.open(id, 1)) }
    if is_removed {
      for person in [copy ada, copy ruth] { person.send(Server.letters.remove(id, 1)) }
    }

    wait(24h * 7 - 1m)
    expect write(ada, id, "Second") fails e
      and e.message == "This hasn't been sent. {wait_for_ruth("March 8, 2027 at 10:00 UTC")}"
    wait(1m)
    write(ada, id, "Second")
    wait(24h)
    write(ruth, id, "Reply")
    ada.send(Server.letters.remove(id, 3))
    write(ada, id, "Third")
    expect [ada, ruth].map(it => it.send(Server.connections.one(id)).my_answer) == answers

    since = from_now()
    wait(24h * 20 - 2h)
    expect mails(since) == [0, 0, 0]
    wait(1h)
    expect mails(since) == [1, 1, 0]
    wait(24h * 2)
    for person in [signed_in("Ada"), signed_in("Ruth")] {
      expect person.send(Server.connections.one(id)).my_answer?.freshness == :lapsed
    }
  })
}

test "quiet is refused before a wait, and doesn't end it" {
  play(() => {
    Family { ada, ruth, id, .. } = at_letters()
    write(ada, id, "First")
    ruth.send(Server.check_ins.step_back(id))
    expect write(ada, id, "Second") fails e and e.message == quiet
    choose(ruth, id, :letters)
    expect write(ada, id, "Second") fails e and e.code == "too_soon"
  })
}

test "a send that's repeated as a new call makes no second letter, even once the wait is over" {
  play(() => {
    Family { ada, ruth, id, .. } = at_letters()
    call = sending(ada, id, "Hello")
    ada.send(call)
    write(ruth, id, "Reply")
    expect ada.send(call) fails e and e.code == "newer_draft"
    expect letters_of(ruth, id) == ["Reply", "sealed"]
  })
}

test "each connection has its own wait, even a new one for the same two people" {
  play(() => {
    family = at_letters()
    Family { ines, ada, ruth, id } = family
    (sam, sams_id) = family.add_relative("Sam")
    for person in [copy ada, copy sam] { choose(person, sams_id, :letters) }
    write(ada, id, "Dear Ruth")
    write(ada, sams_id, "Dear Sam")
    write(sam, sams_id, "Dear Ada")
    expect write(ada, id, "Again") fails e and e.code == "too_soon"
    expect sam.send(Server.letters.list(sams_id, true)).envelopes.map(it => it.number) == [2, 1]

    close_case(ines, id)
    again = ines.send(introducing("Ada", "Ruth"))
    ruth.send(Server.connections.agree(again))
    for person in [copy ada, copy ruth] { choose(person, again, :letters) }
    write(ada, again, "Again")
  })
}

test "the page and its refusal say until when, in her own time zone" with test_tabs {
  is_answered = each(false, true)
  play(() => {
    Family { ada, ruth, id, .. } = at_letters()
    ada.open_tab("/", browser: "laptop").close()
    var tab = test_tabs.open_blank_tab("laptop")
    tab.set_time_zone("America/New_York")
    tab.visit("/connections/{id}")
    tab.type(box, "Second")
    tab.click("Send")
    write(ada, id, "First")
    tab.click("Send it")
    notice = wait_for_ruth("March 8, 2027 at 4:00 AM")
    expect tab.texts(css(".form-error")) == ["This hasn't been sent. {notice}"]
    expect tab.count(css("p.muted", text: notice)) == 1
      and not tab.is_visible("Send")
      and tab.value(box) == "Second"

    if is_answered {
      write(ruth, id, "Reply")
    } else {
      tab.close()
      wait(24h * 7 - 1m)
      tab = ada.open_tab("/connections/{id}")
      wait(5s)
      expect not tab.is_visible("Send")
    }

    expect becomes_true(1m, () => tab.is_visible("Send"))
      and tab.count(css("p.muted", text: notice)) == 0
  })
}

// ## Through the page

fn send_from(tab: BrowserTab) {
  for button in ["Send", "Send it"] { tab.click(button) }
}

fn envelopes(tab: BrowserTab) -> List<Text> { tab.texts(css(".envelope :is(strong, small)")) }

test "a letter is written, sent, opened and removed, and its writer learns none of that"
    with test_tabs {
  play(() => {
    Family { ada, ruth, id, .. } = at_letters()
    (words, since) = ("Dear Ruth,\n\nI have <b>your</b> eyes.", from_now())
    ada.send(saving(ada, id, "Dear Ruth,"))
    (adas, ruths) = (ada.open_tab("/connections/{id}"), ruth.open_tab("/"))
    adas.type(box, words)
    for button in ["Send", "Cancel"] { adas.click(button) }
    expect adas.value(box) == words and letters_of(ruth, id).is_empty()
    wait(1s)
    send_from(adas)
    expect adas.value(box) == "" and draft_of(ada, id) == ""
    expect envelopes(adas) == ["From you", "March 1, 2027"]
    expect mails(since) == [0, 1, 0] and ruths.is_visible("A letter is waiting")
    expect last_as_reply(since.outgoing_calls("MAIL ruth@example.com")).body.lines()[0]
      == "There's something for you to look at, whenever you're ready."

    received = adas.received_text()
    ruths.click("Ada")
    expect envelopes(ruths) == ["From Ada", "March 1, 2027 · Sealed"]
    expect not ruths.received_text().contains("eyes")
    ruths.click("Open the letter from Ada of March 1, 2027")

    // `texts` folds line breaks, so the next test measures those.
    folded = "Dear Ruth, I have <b>your</b> eyes."
    expect ruths.texts(css(".paper")) == [folded] and ruths.count(css(".paper b")) == 0
    expect letters_of(ruth, id) == [words]
    ruths.click("Connections")
    expect not ruths.is_visible("A letter is waiting")
    for button in ["Ada", "Remove the letter from Ada of March 1, 2027", "Remove it"] {
      ruths.click(button)
    }

    expect envelopes(ruths).is_empty()
    wait(5s)
    expect adas.received_text() == received
    adas.click("Show the letter from you of March 1, 2027")
    expect adas.texts(css(".paper")) == [folded]
  })
}

test "on a phone, a letter keeps its lines, and a long one is shown whole" with test_tabs {
  set_time_limit(2m)
  play(() => {
    Family { ada, ruth, id, .. } = at_letters()
    longest = "{"w".repeat(500)}\n{"A line of a long letter. ".repeat(379)}"
    letters: List<Text> = ["One", "One\nTwo", "One\n\nThree", longest]
    for i, words in letters {
      write(if i % 2 == 0 { ruth } else { ada }, id, words)
      wait(24h)
    }

    tab = ada.open_tab("/connections/{id}")
    tab.resize(360, 740)
    tab.paste(box, longest)
    for day in [1, 3] { tab.click("Open the letter from Ruth of March {day}, 2027") }
    for day in [2, 4] { tab.click("Show the letter from you of March {day}, 2027") }

    // A line is 28.8 pixels high.
    heights = tab.bounding_boxes(css(".paper")).map(it => it.height)
    expect heights[1..].map(it => ((it - heights[3]) / 28.8).round()) == [2.0, 1.0, 0.0]
    expect heights[0] > 5_000.0 and tab.bounding_box(box).height > 5_000.0
    for part in ["html", ".paper", "textarea"] { expect not tab.overflows_horizontally(css(part)) }
  })
}

test "a send that's held up until after a step back is refused, and stays in the box"
    with test_tabs {
  play(() => {
    Family { ada, ruth, id, .. } = at_letters()
    tab = ada.open_tab("/connections/{id}")
    tab.type(box, "Dear Ruth,")
    tab.set_network(:offline)
    send_from(tab)
    ruth.send(Server.check_ins.step_back(id))
    tab.set_network(:ok)
    wait(20s)
    expect tab.texts(css(".letter-box .form-error")) == [quiet] and tab.value(box) == "Dear Ruth,"
    expect tab.texts(css(".letter-box button")) == ["Save draft"]

    choose(ruth, id, :letters)
    wait(1m)
    expect letters_of(ruth, id).is_empty() and tab.is_visible("Send")
  })
}

test "a send whose reply is lost makes one letter, even across a restart" with test_tabs {
  play(() => {
    Family { ada, ruth, id, .. } = at_letters()
    (tab, since) = (ada.open_tab("/connections/{id}"), from_now())
    tab.type(box, "Dear Ruth,")
    tab.set_network(:lost_reply(1))
    send_from(tab)
    expect letters_of(ruth, id) == ["sealed"] and not tab.is_visible("Your letter is sent.")
    kill()
    start([])
    expect becomes_true(30s, () => tab.is_visible("Your letter is sent."))
    expect tab.value(box) == "" and envelopes(tab) == ["From you", "March 1, 2027"]
    expect letters_of(ruth, id) == ["sealed"] and mails(since) == [0, 1, 0]
  })
}

test "a letter that's blank, too long or behind a newer draft stays in the box" with test_tabs {
  play(() => {
    Family { ada, ruth, id, .. } = at_letters()
    tab = ada.open_tab("/connections/{id}")
    for (words, refusal) in [
      (Text(" \n \n"), "Write something before you send it."),
      ("é".repeat(10_001), "Keep your letter to 10,000 characters."),
    ] {
      tab.type(box, "")
      tab.paste(box, words)
      tab.click("Send")
      expect tab.texts(css(".form-error")) == [refusal] and tab.value(box) == words
    }

    longest = " {"é".repeat(10_000)} "
    tab.type(box, "")
    tab.paste(box, longest)
    ada.send(saving(ada, id, "From the laptop"))
    wait(2s)
    send_from(tab)
    expect tab.texts(css(".newer-draft .paper")) == ["From the laptop"]
      and tab.value(box) == longest
    expect draft_of(ada, id) == "From the laptop" and letters_of(ada, id).is_empty()

    tab.click("Keep what's in the box")
    send_from(tab)
    expect letters_of(ada, id) == ["é".repeat(10_000)] and letters_of(ruth, id) == ["sealed"]
  })
}

test "a draft that changes while she's being asked isn't sent unseen, or erased" with test_tabs {
  play(() => {
    Family { ada, id, .. } = at_letters()
    ada.send(saving(ada, id, "Old"))
    tab = ada.open_tab("/connections/{id}")
    tab.click("Send")
    ada.send(saving(ada, id, "New"))
    wait(2s)
    tab.click("Send it")
    expect (tab.value(box), draft_of(ada, id)) == ("Old", "New") and letters_of(ada, id).is_empty()
  })
}

test "a box with nothing of its own in it follows the draft" with test_tabs {
  play(() => {
    Family { ada, id, .. } = at_letters()
    ada.send(saving(ada, id, "Old"))
    tab = ada.open_tab("/connections/{id}")
    for words in ["Older", "Old"] { tab.type(box, words) }
    for button in ["Send", "Cancel"] { tab.click(button) }
    write(ada, id, "Old")
    expect becomes_true(5s, () => tab.value(box) == "") and tab.count(css(".newer-draft")) == 0
  })
}

test "the questions before leaving and closing say that letters stay" with test_tabs {
  play(() => {
    Family { ines, ada, id, .. } = connected()
    (adas, office) = (ada.open_tab("/connections/{id}"), ines.open_tab("/caseload/{id}"))
    adas.click("Leave this connection")
    expect adas.has_text(css("dialog"), "Any letters stay, for both of you.")
    office.click("Close the connection")
    expect office.has_text(css("dialog"), "Any letters stay, for both of them.")
  })
}

test "a sealed letter still waits after a closing, and can be opened" with test_tabs {
  play(() => {
    family = at_letters()
    write(family.ruth, family.id, "Dear Ada")
    close_case(family.ines, family.id)
    tab = family.ada.open_tab("/")
    expect tab.is_visible("A letter is waiting")
    for button in ["Ruth", "Open the letter from Ruth of March 1, 2027"] { tab.click(button) }
    expect tab.texts(css(".paper")) == ["Dear Ada"] and tab.count(css(".letter-box")) == 0
  })
}

test "400 letters of the full length add little to a screen, and the oldest can be read"
    with test_tabs {
  set_time_limit(2m)
  play(() => {
    Family { ada, ruth, id, .. } = at_letters()
    addresses: List<Text> = ["/", "/connections/{id}"]
    with_none = addresses.map(address => downloaded(ruth, address, "before {address}"))
    for number in 1..=400 {
      writer = if number % 2 == 1 { ada } else { ruth }
      write(writer, id, "{number.zero_pad(3)}{"é".repeat(9_997)}")
      if number % 2 == 1 and number > 1 { ruth.send(Server.letters.open(id, number)) }
      if number == 1 { wait(24h) }
    }

    for i, address in addresses {
      expect downloaded(ruth, address, "after {address}") - with_none[i] < 20_000
    }

    tab = ruth.open_tab("/connections/{id}")
    expect tab.count(css(".envelope")) == 10 and tab.is_visible("An older letter is waiting")
    tab.type(box, "Unsaved")
    tab.click("Show all 400 letters")
    expect tab.count(css(".envelope")) == 400 and tab.value(box) == "Unsaved"
    expect envelopes(tab)[798..] == ["From Ada", "March 1, 2027 · Sealed"]
    tab.click("Open the letter from Ada of March 1, 2027")
    expect tab.texts(css(".paper")) == ["001{"é".repeat(9_997)}"]
    expect tab.address() == "/connections/{id}"
  })
}

fn downloaded(person: TestClient, address: Str, browser: Str) -> Int {
  tab = person.open_tab(address, browser: browser)
  wait(5s)
  size = tab.received_text().size
  tab.close()
  size
}

// ## Typing on while a call is on its way

fn type_on(tab: BrowserTab, words: Str) {
  tab.focus(box)
  tab.press("ctrl+end")
  for key in words.chars {
    tab.press(if key == ' ' { "space" } else { "{key}" })
  }
}

fn asks_before_leaving(tab: BrowserTab) -> Bool {
  (address, asked) = (tab.address(), tab.browser_messages().size)
  tab.click("Account")
  is_asked = tab.browser_messages().size > asked
  if not is_asked { tab.visit(address) }
  is_asked
}

test "words typed during a save stay in the box, unsaved" with test_tabs {
  delay = each(NetworkMode.late_request(2s), NetworkMode.late_reply(2s))
  play(() => {
    Family { ruth, id, .. } = connected()
    tab = ruth.open_tab("/connections/{id}")
    tab.type(box, "Dear Ada, ")
    tab.set_network(delay)
    tab.click("Save draft")
    type_on(tab, "I have wondered")
    expect tab.value(box) == "Dear Ada, I have wondered"
    expect consistently(4s, () => tab.count(css(".newer-draft")) == 0)
    expect (draft_of(ruth, id), tab.value(box)) == ("Dear Ada,", "Dear Ada, I have wondered")
    expect asks_before_leaving(tab)

    tab.click("Save draft")
    expect draft_of(ruth, id) == "Dear Ada, I have wondered" and not asks_before_leaving(tab)
  })
}

type Mishap = late_request | late_reply | lost_request | lost_reply | outage

test "however a save or a send ends, the box has what was typed meanwhile, and it isn't sent"
    with test_tabs {
  set_time_limit(3m)
  (is_sent, mishap) = (each(false, true), each(Mishap.all))

  // What the box is changed to, and what's left in it if "Dear Ada, " goes as a letter.
  (typed, unsent) =
    each(("Dear Ada, I do", "I do"), ("My dear Ada, ", "My dear Ada, "), ("Dear", "Dear"), ("", ""))
  play(() => {
    Family { ruth, id, .. } = at_letters()
    ruth.send(saving(ruth, id, "Dear"))
    tab = ruth.open_tab("/connections/{id}")
    tab.type(box, "Dear Ada, ")
    tab.set_network(match mishap {
      :late_request => :late_request(2s)
      :late_reply => :late_reply(2s)
      :lost_request => :lost_request(1)
      :lost_reply => :lost_reply(1)
      :outage => :offline
    })

    if is_sent { send_from(tab) } else { tab.click("Save draft") }
    tab.type(box, typed)
    expect consistently(5s, () => tab.count(css(".newer-draft")) == 0)
    if mishap is :outage { wait(1m) }
    tab.set_network(:ok)
    wait(20s)

    has_gone = is_sent and mishap is not :outage
    draft = if mishap is :outage { "Dear" } else if is_sent { "" } else { "Dear Ada," }
    in_box = if has_gone { unsent } else { typed }
    expect (tab.value(box), draft_of(ruth, id)) == (in_box, draft)
    expect letters_of(ruth, id).join("|") == if has_gone { "Dear Ada," } else { "" }
    expect asks_before_leaving(tab) == (in_box != draft)
    tab.click("Save draft")
    expect draft_of(ruth, id) == in_box.trim()
  })
}

test "a save goes on if its screen is left" with test_tabs {
  play(() => {
    Family { ruth, id, .. } = connected()
    tab = ruth.open_tab("/connections/{id}")
    tab.set_allowed(:dialogs, true)
    tab.type(box, "Dear Ada,")
    tab.set_network(:late_reply(2s))
    for button in ["Save draft", "Account"] { tab.click(button) }
    wait(3s)
    expect tab.is_visible("Your draft is saved.") and draft_of(ruth, id) == "Dear Ada,"
  })
}

test "a draft that's saved elsewhere just after mine is still shown to me as newer" with test_tabs {
  play(() => {
    Family { ruth, id, .. } = connected()
    tab = ruth.open_tab("/connections/{id}")
    tab.type(box, "Dear Ada, ")
    tab.set_network(each(NetworkMode.late_request(2s), NetworkMode.late_reply(2s)))
    tab.click("Save draft")
    type_on(tab, "I do")
    ruth.send(saving(ruth, id, "From the phone"))
    wait(5s)
    tab.click("Save draft")
    expect tab.texts(css(".newer-draft .paper")) == ["From the phone"]
    expect (tab.value(box), draft_of(ruth, id)) == ("Dear Ada, I do", "From the phone")
  })
}

// ## When room runs short

// A simulated server has no limit on its memory, so test/full_server.py fills a real one.

fn room_taken() -> Int { json.decode<TakenRoom>(stored_rows("room")[0].value).taken }

data TakenRoom { taken: Int, limit: Int? }
TakenRoom is json.Json

test "each copy and draft takes room until it's removed, and a restart counts the same" {
  play(() => {
    Family { ada, ruth, id, .. } = at_letters()
    for words in ["Dear Ada, hello", " Dear 🌱 "] { ruth.send(saving(ruth, id, words)) }
    ada.send(saving(ada, id, "Dear"))
    expect room_taken() == 13
    write(ada, id, "Dear Ruth")
    ruth.send(Server.letters.open(id, 1))
    expect room_taken() == 9 + 2 * 1_009
    kill()
    start([])
    expect room_taken() == 9 + 2 * 1_009

    ada.send(Server.letters.remove(id, 1))
    expect room_taken() == 9 + 1_009
    ruth.send(Server.letters.remove(id, 1))
    ruth.send(saving(ruth, id, ""))
    expect room_taken() == 0
  })
}

test "if other data has filled the server, a letter or a draft is refused, and stays in the box"
    with test_tabs {
  is_sent = each(true, false)
  play(() => {
    Family { ada, ruth, id, .. } = at_letters()
    ada.send(saving(ada, id, "Dear"))
    (tab, since) = (ada.open_tab("/connections/{id}"), from_now())
    tab.type(box, "Dear Ruth, ")
    runtime.simulate_memory_shortage(true)
    if is_sent { send_from(tab) } else { tab.click("Save draft") }
    wait(1m)
    expect tab.has_text(css(".form-error"), "no room") and tab.value(box) == "Dear Ruth, "
    expect letters_of(ada, id).is_empty() and letters_of(ruth, id).is_empty()
    expect draft_of(ada, id) == "Dear" and mails(since) == [0, 0, 0]

    runtime.simulate_memory_shortage(false)
    send_from(tab)
    expect letters_of(ada, id) == ["Dear Ruth,"]
  })
}

test "quiet, a wait and a newer draft are each refused as that, even with no room" {
  play(() => {
    Family { ada, ruth, id, .. } = at_letters()
    stale = sending(ruth, id, "Dear Ada")
    ruth.send(saving(ruth, id, "Dear"))
    write(ada, id, "Dear Ruth")
    runtime.simulate_memory_shortage(true)
    expect ruth.send(stale) fails e and e.code == "newer_draft"
    expect write(ada, id, "Again") fails e and e.code == "too_soon"
    runtime.simulate_memory_shortage(false)
    ruth.send(Server.check_ins.step_back(id))
    runtime.simulate_memory_shortage(true)
    expect write(ada, id, "Again") fails e and e.message == quiet
  })
}

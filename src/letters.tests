// Sending and reading letters. See drafts.tests, waits.tests, letter_box.tests and room.tests too.
import test_tabs { css }
import server/scenarios { TestClient, checkpoint, kill, last_as_reply, start, wait }
import ./check_ins
import ./connections
import ./helpers {
  Family, at_letters, box, choose, close_case, connected, draft_of, envelopes, from_now,
  introducing, letters_of, mails, quiet_refusal, saving, send_from, sending, set_account_disabled,
  signed_in, write,
}
import ./main { play }

with scenarios

test "a letter arrives sealed, with one email, and each person has a copy of their own" {
  play(() => {
    Family { ada, ruth, id, .. } = at_letters()
    since = from_now()
    ada.send(saving(ada, id, "Dear"))
    write(ada, id, " Dear Ruth,\n\nHello.\n")
    expect draft_of(ada, id) == "" and mails(since) == [0, 1, 0]
    expect letters_of(ada, id) == ["Dear Ruth,\n\nHello."] and letters_of(ruth, id) == ["sealed"]
    expect ruth.send(Server.letters.read(id, 1)) fails e and e.kind is :forbidden

    for _ in 0..2 { ruth.send(Server.letters.open(id, 1)) }
    for _ in 0..2 { ada.send(Server.letters.remove(id, 1)) }
    expect letters_of(ada, id).is_empty() and letters_of(ruth, id) == ["Dear Ruth,\n\nHello."]
    expect ada.send(Server.letters.open(id, 1)) fails e and e.kind is :not_found
    expect mails(since) == [0, 1, 0]
  })
}

test "a reader who has turned emails off gets the letter, and no email" {
  play(() => {
    Family { ada, ruth, id, .. } = at_letters()
    ruth.send(Server.nudges.set_wanted(false))
    since = from_now()
    write(ada, id, "Dear Ruth")
    expect letters_of(ruth, id) == ["sealed"] and mails(since) == [0, 0, 0]
  })
}

type Hush = chose_quiet | lapsed | never_answered | left | disabled | own_step_back

test "whatever made it quiet, a send gets the same refusal, and nothing goes by itself later" {
  hush = each(Hush.all)
  play(() => {
    Family { ada, ruth, id, .. } = connected()
    choose(ada, id, :calls)
    match hush {
      :never_answered => {}
      :lapsed => choose(ruth, id, :letters, :week)
      else => choose(ruth, id, :letters)
    }

    wait(24h * 8)
    match hush {
      :chose_quiet => choose(ruth, id, :quiet)
      :left => ruth.send(Server.connections.leave(id))
      :disabled => set_account_disabled("Ruth", true)
      :own_step_back => ada.send(Server.check_ins.step_back(id))
      :lapsed | :never_answered => {}
    }

    since = from_now()
    expect write(ada, id, "Hello") fails e
      and (e.kind, e.code) == (:forbidden, none)
      and e.message == quiet_refusal
    ada.send(saving(ada, id, "Hello"))
    expect mails(since) == [0, 0, 0] and letters_of(ada, id).is_empty()
    if hush is :left | :disabled | :own_step_back { return }

    choose(ruth, id, :letters)
    wait(24h)
    expect mails(since) == [0, 0, 0] and letters_of(ruth, id).is_empty()
    write(ada, id, draft_of(ada, id))
    expect mails(since) == [0, 1, 0] and letters_of(ruth, id) == ["sealed"]
  })
}

test "a letter has 1 to 10,000 characters, and one that's refused leaves the draft alone" {
  play(() => {
    Family { ada, ruth, id, .. } = at_letters()
    stale = sending(ada, id, "Hello")
    ada.send(saving(ada, id, "Dear Ruth,"))
    expect ada.send(stale) fails e and e.code == "newer_draft"
    for blank in ["", " \n\r\n\t\u{a0} "] {
      expect write(ada, id, blank) fails e and e.message == "Write something before you send it."
    }

    expect write(ada, id, "é".repeat(10_001)) fails e
      and e.message == "Keep your letter to 10,000 characters."
    expect draft_of(ada, id) == "Dear Ruth," and letters_of(ruth, id).is_empty()

    write(ada, id, " {"é".repeat(10_000)} ")
    write(ruth, id, "x")
    ruth.send(Server.letters.open(id, 1))
    expect letters_of(ruth, id) == ["x", "é".repeat(10_000)]
  })
}

test "letters and drafts outlast every ending, and a new connection starts without them" {
  play(() => {
    Family { ines, ada, ruth, id } = at_letters()
    write(ada, id, "Dear Ruth")
    write(ruth, id, "Dear Ada")
    ruth.send(saving(ruth, id, "Ruth's draft"))
    ruth.send(Server.connections.leave(id))
    expect write(ruth, id, "One more") fails e and e.message == quiet_refusal
    ada.send(Server.letters.open(id, 2))
    ada.send(saving(ada, id, "Ada's draft"))
    close_case(ines, id)
    expect write(ada, id, "Ada's draft") fails e and e.message == quiet_refusal

    for is_disabled in [true, false] { set_account_disabled("Ruth", is_disabled) }
    kill()
    start([])
    returned = signed_in("Ruth")
    returned.send(Server.letters.open(id, 1))
    for person in [copy ada, copy returned] {
      expect letters_of(person, id) == ["Dear Ada", "Dear Ruth"]
    }

    expect (draft_of(ada, id), draft_of(returned, id)) == ("Ada's draft", "Ruth's draft")

    again = ines.send(introducing("Ada", "Ruth"))
    returned.send(Server.connections.agree(again))
    for person in [copy ada, copy returned] {
      choose(person, again, :letters)
      expect letters_of(person, again).is_empty() and draft_of(person, again) == ""
    }

    write(returned, again, "Hello again")
    expect letters_of(ada, again) == ["sealed"]
  })
}

test "nobody else reads, opens or removes a letter, or writes in that connection" {
  play(() => {
    family = at_letters()
    Family { ines, ada, ruth, id } = family
    (sam, sams_id) = family.add_relative("Sam")
    write(ada, id, "Dear Ruth")
    for outsider in [copy sam, ines, signed_in("admin")] {
      expect outsider.send(Server.letters.list(id, true)) fails e and e.kind is :not_found
      expect outsider.send(Server.letters.read(id, 1)) fails e and e.kind is :not_found
      expect outsider.send(Server.letters.draft(id)) fails e and e.kind is :not_found
      for call in [
        Server.letters.open(id, 1),
        Server.letters.remove(id, 1),
        sending(ruth, id, "Hi"),
      ] {
        expect outsider.send(call) fails e and e.kind is :not_found
      }
    }

    sam.send(Server.letters.remove(sams_id, 1))
    expect letters_of(ada, id) == ["Dear Ruth"] and letters_of(ruth, id) == ["sealed"]
  })
}

test "a send that's repeated after a crash or a failed disk makes one letter" {
  play(() => {
    Family { ada, ruth, id, .. } = at_letters()
    ada.send(saving(ada, id, "Dear"))
    (same_call, call) = (ada.with_header("idempotency-key", "letter"), sending(ada, id, "Hello"))
    _ = simulate(() => same_call.post_call(call))
    same_call.send(call)
    expect letters_of(ada, id) == ["Hello"] and letters_of(ruth, id) == ["sealed"]
    expect draft_of(ada, id) == ""
  })
}

test "no words reach the log or an email, even from a call that's refused or malformed" {
  play(() => {
    Family { ines, ada, ruth, id } = at_letters()
    (since, words) = (checkpoint(), "Marmalade")
    stale = saving(ada, id, words)
    ada.send(stale)
    write(ada, id, words)
    ruth.send(Server.letters.open(id, 1))
    expect letters_of(ruth, id) == [words]
    for call in [stale, sending(ada, id, words), saving(ada, id, words.repeat(2_000))] {
      for person in [copy ada, copy ines] { expect person.send(call) fails _ }
    }

    for body in ["\{\"id\":\"{id}\",\"writing\":\"{words}\"}", words] {
      expect ada.with_header("idempotency-key", "k{body.size}")
          .post("/_calls/letters/send", body)
          .status()
        == 400
    }

    wait(1m)
    expect since.places_reached(words).is_empty() and since.places_reached(id) == [:log]
  })
}

// ## Through the page

test "a letter is written, sent, opened and removed, and its writer learns none of that"
    with test_tabs {
  play(() => {
    Family { ada, ruth, id, .. } = at_letters()
    (words, since) = ("Dear Ruth,\n\nI have <b>your</b> eyes.", from_now())
    ada.send(saving(ada, id, "Dear Ruth,"))
    (adas, ruths) = (ada.open_tab("/connections/{id}"), ruth.open_tab("/"))
    adas.type(box, words)
    for button in ["Send", "Cancel"] { adas.click(button) }
    expect adas.value(box) == words and letters_of(ruth, id).is_empty()
    wait(1s)
    send_from(adas)
    expect adas.value(box) == "" and draft_of(ada, id) == ""
    expect envelopes(adas) == ["From you", "March 1, 2027"]
    expect mails(since) == [0, 1, 0] and ruths.is_visible("A letter is waiting")
    expect last_as_reply(since.outgoing_calls("MAIL ruth@example.com")).body.lines()[0]
      == "There's something for you to look at, whenever you're ready."

    received = adas.received_text()
    ruths.click("Ada")
    expect envelopes(ruths) == ["From Ada", "March 1, 2027 · Sealed"]
    expect not ruths.received_text().contains("eyes")
    ruths.click("Open the letter from Ada of March 1, 2027")

    // `texts` folds line breaks, so the next test measures those.
    folded = "Dear Ruth, I have <b>your</b> eyes."
    expect ruths.texts(css(".paper")) == [folded] and ruths.count(css(".paper b")) == 0
    expect letters_of(ruth, id) == [words]
    ruths.click("Connections")
    expect not ruths.is_visible("A letter is waiting")
    for button in ["Ada", "Remove the letter from Ada of March 1, 2027", "Remove it"] {
      ruths.click(button)
    }

    expect envelopes(ruths).is_empty()
    wait(5s)
    expect adas.received_text() == received
    adas.click("Show the letter from you of March 1, 2027")
    expect adas.texts(css(".paper")) == [folded]
  })
}

test "on a phone, a letter keeps its lines, and a long one is shown whole" with test_tabs {
  set_time_limit(2m)
  play(() => {
    Family { ada, ruth, id, .. } = at_letters()
    longest = "{"w".repeat(500)}\n{"A line of a long letter. ".repeat(379)}"
    letters: List<Text> = ["One", "One\nTwo", "One\n\nThree", longest]
    for i, words in letters {
      write(if i % 2 == 0 { ruth } else { ada }, id, words)
      wait(24h)
    }

    tab = ada.open_tab("/connections/{id}")
    tab.resize(360, 740)
    tab.paste(box, longest)
    for day in [1, 3] { tab.click("Open the letter from Ruth of March {day}, 2027") }
    for day in [2, 4] { tab.click("Show the letter from you of March {day}, 2027") }

    // A line is 28.8 pixels high.
    heights = tab.bounding_boxes(css(".paper")).map(it => it.height)
    expect heights[1..].map(it => ((it - heights[3]) / 28.8).round()) == [2.0, 1.0, 0.0]
    expect heights[0] > 5_000.0 and tab.bounding_box(box).height > 5_000.0
    for part in ["html", ".paper", "textarea"] { expect not tab.overflows_horizontally(css(part)) }
  })
}

test "the questions before leaving and closing say that letters stay" with test_tabs {
  play(() => {
    Family { ines, ada, id, .. } = connected()
    (adas, office) = (ada.open_tab("/connections/{id}"), ines.open_tab("/caseload/{id}"))
    adas.click("Leave this connection")
    expect adas.has_text(css("dialog"), "Any letters stay, for both of you.")
    office.click("Close the connection")
    expect office.has_text(css("dialog"), "Any letters stay, for both of them.")
  })
}

test "a sealed letter still waits after a closing, and can be opened" with test_tabs {
  play(() => {
    family = at_letters()
    write(family.ruth, family.id, "Dear Ada")
    close_case(family.ines, family.id)
    tab = family.ada.open_tab("/")
    expect tab.is_visible("A letter is waiting")
    for button in ["Ruth", "Open the letter from Ruth of March 1, 2027"] { tab.click(button) }
    expect tab.texts(css(".paper")) == ["Dear Ada"] and tab.count(css(".letter-box")) == 0
  })
}

test "400 letters of the full length add little to a screen, and the oldest can be read"
    with test_tabs {
  set_time_limit(2m)
  play(() => {
    Family { ada, ruth, id, .. } = at_letters()
    addresses: List<Text> = ["/", "/connections/{id}"]
    with_none = addresses.map(address => downloaded(ruth, address, "before {address}"))
    for number in 1..=400 {
      writer = if number % 2 == 1 { ada } else { ruth }
      write(writer, id, "{number.zero_pad(3)}{"é".repeat(9_997)}")
      if number % 2 == 1 and number > 1 { ruth.send(Server.letters.open(id, number)) }
      if number == 1 { wait(24h) }
    }

    for i, address in addresses {
      expect downloaded(ruth, address, "after {address}") - with_none[i] < 20_000
    }

    tab = ruth.open_tab("/connections/{id}")
    expect tab.count(css(".envelope")) == 10 and tab.is_visible("An older letter is waiting")
    tab.type(box, "Unsaved")
    tab.click("Show all 400 letters")
    expect tab.count(css(".envelope")) == 400 and tab.value(box) == "Unsaved"
    expect envelopes(tab)[798..] == ["From Ada", "March 1, 2027 · Sealed"]
    tab.click("Open the letter from Ada of March 1, 2027")
    expect tab.texts(css(".paper")) == ["001{"é".repeat(9_997)}"]
    expect tab.address() == "/connections/{id}"
  })
}

fn downloaded(person: TestClient, address: Str, browser: Str) -> Int {
  tab = person.open_tab(address, browser: browser)
  wait(5s)
  size = tab.received_text().size
  tab.close()
  size
}

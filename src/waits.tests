// The wait before a second letter.
import test_tabs { css }
import server/scenarios { becomes_true, wait }
import ./check_ins
import ./connections
import ./helpers {
  Family, at_letters, box, choose, close_case, from_now, introducing, letters_of, mails,
  quiet_refusal, sending, signed_in, write,
}
import ./letters
import ./main { play }

with scenarios

fn wait_for_ruth(until: Str) -> Text {
  "You can send another letter on {until}, or sooner if Ruth writes."
}

test "a second letter waits seven days or for a reply, and no answer or reminder moves" {
  (is_opened, is_removed) = (each(false, true), each(false, true))
  play(() => {
    Family { ada, ruth, id, .. } = at_letters()
    answers = [ada, ruth].map(it => it.send(Server.connections.one(id)).my_answer)
    wait(1h)
    write(ada, id, "First")
    if is_opened { ruth.send(Server.letters.open(id, 1)) }
    if is_removed {
      for person in [copy ada, copy ruth] { person.send(Server.letters.remove(id, 1)) }
    }

    wait(24h * 7 - 1m)
    expect write(ada, id, "Second") fails e
      and e.message == "This hasn't been sent. {wait_for_ruth("March 8, 2027 at 10:00 UTC")}"
    wait(1m)
    write(ada, id, "Second")
    wait(24h)
    write(ruth, id, "Reply")
    ada.send(Server.letters.remove(id, 3))
    write(ada, id, "Third")
    expect [ada, ruth].map(it => it.send(Server.connections.one(id)).my_answer) == answers

    since = from_now()
    wait(24h * 20 - 2h)
    expect mails(since) == [0, 0, 0]
    wait(1h)
    expect mails(since) == [1, 1, 0]
    wait(24h * 2)
    for person in [signed_in("Ada"), signed_in("Ruth")] {
      expect person.send(Server.connections.one(id)).my_answer?.freshness == :lapsed
    }
  })
}

test "quiet is refused before a wait, and doesn't end it" {
  play(() => {
    Family { ada, ruth, id, .. } = at_letters()
    write(ada, id, "First")
    ruth.send(Server.check_ins.step_back(id))
    expect write(ada, id, "Second") fails e and e.message == quiet_refusal
    choose(ruth, id, :letters)
    expect write(ada, id, "Second") fails e and e.code == "too_soon"
  })
}

test "a send that's repeated as a new call makes no second letter, even once the wait is over" {
  play(() => {
    Family { ada, ruth, id, .. } = at_letters()
    call = sending(ada, id, "Hello")
    ada.send(call)
    write(ruth, id, "Reply")
    expect ada.send(call) fails e and e.code == "newer_draft"
    expect letters_of(ruth, id) == ["Reply", "sealed"]
  })
}

test "each connection has its own wait, even a new one for the same two people" {
  play(() => {
    family = at_letters()
    Family { ines, ada, ruth, id } = family
    (sam, sams_id) = family.add_relative("Sam")
    for person in [copy ada, copy sam] { choose(person, sams_id, :letters) }
    write(ada, id, "Dear Ruth")
    write(ada, sams_id, "Dear Sam")
    write(sam, sams_id, "Dear Ada")
    expect write(ada, id, "Again") fails e and e.code == "too_soon"
    expect sam.send(Server.letters.list(sams_id, true)).envelopes.map(it => it.number) == [2, 1]

    close_case(ines, id)
    again = ines.send(introducing("Ada", "Ruth"))
    ruth.send(Server.connections.agree(again))
    for person in [copy ada, copy ruth] { choose(person, again, :letters) }
    write(ada, again, "Again")
  })
}

test "the page and its refusal say until when, in her own time zone" with test_tabs {
  is_answered = each(false, true)
  play(() => {
    Family { ada, ruth, id, .. } = at_letters()
    ada.open_tab("/", browser: "laptop").close()
    var tab = test_tabs.open_blank_tab("laptop")
    tab.set_time_zone("America/New_York")
    tab.visit("/connections/{id}")
    tab.type(box, "Second")
    tab.click("Send")
    write(ada, id, "First")
    tab.click("Send it")
    notice = wait_for_ruth("March 8, 2027 at 4:00 AM")
    expect tab.texts(css(".form-error")) == ["This hasn't been sent. {notice}"]
    expect tab.count(css("p.muted", text: notice)) == 1
      and not tab.is_visible("Send")
      and tab.value(box) == "Second"

    if is_answered {
      write(ruth, id, "Reply")
    } else {
      tab.close()
      wait(24h * 7 - 1m)
      tab = ada.open_tab("/connections/{id}")
      wait(5s)
      expect not tab.is_visible("Send")
    }

    expect becomes_true(1m, () => tab.is_visible("Send"))
      and tab.count(css("p.muted", text: notice)) == 0
  })
}

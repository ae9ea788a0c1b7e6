// Two calls about one connection at the same moment.
import calls { ExportCall }
import tasks
import server/scenarios { TestClient, wait }
import ./caseload
import ./check_ins
import ./connections
import ./helpers {
  Family, at_letters, choose, choosing, closing, connected, draft_of, from_now, id_of, intermediary,
  introduced, introducing, invited, letters_of, mails, saving, sending, shared_by, signed_in,
}
import ./main { play }
import ./people

with scenarios

// Starting the server takes most of a run, so one `simulate` only gets about ten orders of tasks.
// Each head start gets its own ten, and they're as short as the delays between a call's steps.
fn each_head_start() -> Duration { 1ms * each(-8..=8) }

// Returns "ok", or why the call was refused.
fn send_after<T: Owned>(delay: Duration, person: TestClient, call: ExportCall<T>) -> Text {
  wait(max(delay, 0ms))
  _ = person.send(call) catch refusal { return refusal.code else refusal.kind.name }
  "ok"
}

// With a head start that's negative, `second` is sent first.
fn race<A: Owned, B: Owned>(
  head_start: Duration,
  first: (TestClient, ExportCall<A>),
  second: (TestClient, ExportCall<B>),
) -> (Text, Text) {
  simulate(
    only: [],
    () => tasks.all(
      () => send_after(0ms - head_start, first.0, first.1),
      () => send_after(head_start, second.0, second.1),
    ),
  )
}

test "two people who check in at once are both heard" {
  head_start = each_head_start()
  play(() => {
    family = connected()
    Family { ada, ruth, id, .. } = family
    (adas, ruths) = (choosing(ada, id, :meeting), choosing(ruth, id, :calls))
    expect race(head_start, (ada, adas), (ruth, ruths)) == ("ok", "ok")
    expect shared_by(family) == :calls
    expect ada.send(Server.check_ins.latest(id)).level == :meeting
  })
}

test "of a check-in and a closing at the same moment, just one goes through" {
  head_start = each_head_start()
  play(() => {
    Family { ines, ruth, id, .. } = connected()
    outcomes = race(head_start, (ines, closing(ines, id)), (ruth, choosing(ruth, id, :meeting)))
    seen = ruth.send(Server.connections.one(id))
    if seen.stage is :closed {
      expect outcomes == ("ok", "forbidden") and seen.my_answer is none
    } else {
      expect outcomes == ("changed_elsewhere", "ok") and seen.my_answer?.choice.level == :meeting
    }
  })
}

test "a step back wins over a check-in from another device at the same moment" {
  head_start = each_head_start()
  play(() => {
    family = connected()
    Family { ada, ruth, id, .. } = family
    for person in [copy ada, copy ruth] { choose(person, id, :calls) }
    checking_in = choosing(ruth, id, :meeting, :year)
    outcomes = race(head_start, (ruth, Server.check_ins.step_back(id)), (ruth, checking_in))
    if ruth.send(Server.check_ins.latest(id)).ask_again == :year {
      expect outcomes == ("ok", "ok")
    } else {
      expect outcomes == ("ok", "changed_elsewhere")
    }

    expect shared_by(family) == :quiet
  })
}

test "a step back wins over a first check-in at the same moment" {
  head_start = each_head_start()
  play(() => {
    family = connected()
    Family { ada, ruth, id, .. } = family
    choose(ruth, id, :meeting)
    checking_in = choosing(ada, id, :meeting)
    outcomes = race(head_start, (ada, Server.check_ins.step_back(id)), (ada, checking_in))
    has_answer = ada.send(Server.connections.one(id)).my_answer is not none
    expect outcomes == ("ok", if has_answer { "ok" } else { "changed_elsewhere" })
    expect shared_by(family) == :quiet
  })
}

test "two step backs at the same moment make one fall, and one email" {
  (head_start, is_from_both) = (each_head_start(), each(false, true))
  play(() => {
    Family { ada, ruth, id, .. } = connected()
    for person in [copy ada, copy ruth] { choose(person, id, :calls) }
    (since, stepping_back) = (from_now(), Server.check_ins.step_back(id))
    second = if is_from_both { ada } else { copy ruth }
    expect race(head_start, (ruth, stepping_back), (second, stepping_back)) == ("ok", "ok")
    counts = mails(since)
    expect counts == [1, 0, 0] or (is_from_both and counts == [0, 1, 0])
  })
}

test "a leaving wins over a check-in from another device at the same moment" {
  head_start = each_head_start()
  play(() => {
    Family { ada, ruth, id, .. } = connected()
    choose(ada, id, :meeting)
    checking_in = choosing(ruth, id, :meeting, :year, "Hello")
    outcomes = race(head_start, (ruth, Server.connections.leave(id)), (ruth, checking_in))
    expect outcomes == ("ok", "ok") or outcomes == ("ok", "forbidden")
    seen = ada.send(Server.connections.one(id))
    expect seen.shared_level == :quiet and seen.their_reassurance == ""
  })
}

test "of a yes and a closing at the same moment, just one goes through" {
  head_start = each_head_start()
  play(() => {
    Family { ines, ada, ruth, id } = introduced()
    outcomes = race(head_start, (ines, closing(ines, id)), (ruth, Server.connections.agree(id)))
    stages = ada.send(Server.connections.mine()).map(it => it.stage)
    if stages.is_empty() {
      expect outcomes == ("ok", "not_found")
    } else {
      expect outcomes == ("changed_elsewhere", "ok") and stages == [:open]
    }
  })
}

test "two intermediaries who connect the same two people at once make one connection" {
  head_start = each_head_start()
  play(() => {
    (ines, omar) = (intermediary("Ines"), intermediary("Omar"))
    outcomes =
      race(head_start, (ines, introducing("Ada", "Ruth")), (omar, introducing("Ruth", "Ada")))
    counts = (ines.send(Server.caseload.list()).size, omar.send(Server.caseload.list()).size)
    if counts.0 == 1 {
      expect outcomes == ("ok", "invalid") and counts.1 == 0
    } else {
      expect outcomes == ("invalid", "ok") and counts == (0, 1)
    }
  })
}

test "a connection that's set up as its intermediary is removed is refused or taken over" {
  (head_start, is_disabled) = (each_head_start(), each(false, true))
  play(() => {
    ((ines, ines_id), admin) = (invited("Ines", :intermediary), signed_in("admin"))
    removing = if is_disabled {
      Server.people.set_disabled(ines_id, true)
    } else {
      Server.people.set_role(ines_id, :member)
    }

    outcomes = race(head_start, (admin, removing), (ines, introducing("Ada", "Ruth")))
    if admin.send(Server.caseload.list()).size == 1 {
      expect outcomes == ("ok", "ok")
    } else if is_disabled {
      expect outcomes == ("ok", "signed_out")
    } else {
      // The second is for a call that had begun when she was demoted.
      expect outcomes == ("ok", "forbidden") or outcomes == ("ok", "right_ended")
    }
  })
}

test "of two admins who disable each other at once, one is left, with the connections" {
  head_start = each_head_start()
  play(() => {
    ((ann, ann_id), first) = (invited("Ann", :admin), signed_in("admin"))
    _ = ann.send(introducing("Ada", "Ruth"))
    outcomes = race(
      head_start,
      (first, Server.people.set_disabled(ann_id, true)),
      (ann, Server.people.set_disabled(id_of(ann, "admin"), true)),
    )
    expect outcomes == ("ok", "signed_out") or outcomes == ("signed_out", "ok")
    left = if outcomes.0 == "ok" { first } else { ann }
    expect left.send(Server.caseload.list()).size == 1
  })
}

test "a connection isn't closed for a disabled account that's enabled at the same moment" {
  head_start = each_head_start()
  play(() => {
    (Family { ines, id, .. }, admin) = (connected(), signed_in("admin"))
    ruth_id = id_of(admin, "Ruth")
    admin.send(Server.people.set_disabled(ruth_id, true))
    enabling = Server.people.set_disabled(ruth_id, false)
    outcomes = race(head_start, (ines, closing(ines, id)), (admin, enabling))
    standing = ines.send(Server.caseload.one(id)).relative.standing
    if standing is :closed {
      expect outcomes == ("ok", "ok")
    } else {
      expect outcomes == ("changed_elsewhere", "ok") and standing is :no_answer(_)
    }
  })
}

test "a letter that meets a step back either goes before it or not at all" {
  head_start = each_head_start()
  play(() => {
    Family { ada, ruth, id, .. } = at_letters()
    ada.send(saving(ada, id, "Hello"))
    stepping_back = Server.check_ins.step_back(id)
    outcomes = race(head_start, (ruth, stepping_back), (ada, sending(ada, id, "Hello")))
    if letters_of(ruth, id).is_empty() {
      expect outcomes == ("ok", "forbidden") and draft_of(ada, id) == "Hello"
    } else {
      expect outcomes == ("ok", "ok") and draft_of(ada, id) == ""
    }
  })
}

test "of two letters from one person at the same moment, just one goes" {
  head_start = each_head_start()
  play(() => {
    Family { ada, ruth, id, .. } = at_letters()
    outcomes = race(head_start, (ada, sending(ada, id, "One")), (ada, sending(ada, id, "Two")))
    expect letters_of(ruth, id) == ["sealed"]
    if letters_of(ada, id) == ["One"] {
      expect outcomes == ("ok", "too_soon")
    } else {
      expect outcomes == ("too_soon", "ok") and letters_of(ada, id) == ["Two"]
    }
  })
}

test "letters that cross both arrive, and only the later one's writer waits" {
  head_start = each_head_start()
  play(() => {
    Family { ada, ruth, id, .. } = at_letters()
    (adas, ruths) = (sending(ada, id, "Ada's"), sending(ruth, id, "Ruth's"))
    expect race(head_start, (ada, adas), (ruth, ruths)) == ("ok", "ok")
    waiting = [ada, ruth].map(it => it.send(Server.connections.one(id)).waits_until is not none)
    if letters_of(ada, id) == ["Ada's", "sealed"] {
      expect letters_of(ruth, id) == ["sealed", "Ruth's"] and waiting == [true, false]
    } else {
      expect letters_of(ada, id) == ["sealed", "Ada's"]
      expect letters_of(ruth, id) == ["Ruth's", "sealed"] and waiting == [false, true]
    }
  })
}

test "a send doesn't erase a draft that another device saves at the same moment" {
  head_start = each_head_start()
  play(() => {
    Family { ada, id, .. } = at_letters()
    outcomes = race(head_start, (ada, saving(ada, id, "Draft")), (ada, sending(ada, id, "Letter")))
    if letters_of(ada, id).is_empty() {
      expect outcomes == ("ok", "newer_draft") and draft_of(ada, id) == "Draft"
    } else {
      expect outcomes == ("newer_draft", "ok") and draft_of(ada, id) == ""
    }
  })
}

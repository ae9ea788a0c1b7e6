// The secrets of secrets.stet, tried on the whole server. Each scene is played in two worlds, and
// fails if any route sends an outsider something different, before or after a write of theirs. So
// these also cover an export that's added later, and one that copies a secret.
import calls { Seen }
import test_tabs
import server/scenarios { Reply, TestClient, wait }
import server/two_worlds
import ./account
import ./helpers {
  Family, at_letters, changing_names, choose, choosing, close_case, connected, id_of, intermediary,
  introduced, introducing, invited, saving, sending, signed_in, try_unguessed_calls, write,
}
import ./main { play }

// The person on this side of the connection, and then the other.
fn from_side(family: Family, side: Side) -> (TestClient, TestClient) {
  if side is :adoptee { (family.ada, family.ruth) } else { (family.ruth, family.ada) }
}

// two_worlds wouldn't think of the draft's revision.
fn try_writing(person: TestClient, id: Str) {
  _ = person.post_call(saving(person, id, "Dear you,"))
  _ = person.post_call(sending(person, id, "Dear you, hello."))
}

type Silence = never_answered | lapsed | stepped_back | left

fn fall_silent(person: TestClient, id: Str, silence: Silence) -> Reply {
  match silence {
    :never_answered => person.post_call(Server.connections.one(id))
    :lapsed => person.post_call(choosing(person, id, :meeting, :week))
    :stepped_back => {
      choose(person, id, :meeting, :month)
      person.post_call(Server.check_ins.step_back(id))
    }
    :left => {
      choose(person, id, :meeting, :month, "Thinking of you.")
      person.post_call(Server.connections.leave(id))
    }
  }
}

test "choosing quiet looks the same as never answering, lapsing, stepping back or leaving"
    with scenarios {
  set_time_limit(5m)
  (side, silence) = (each(Side.adoptee, Side.relative), each(Silence.all))
  two_worlds.run(play, worlds => {
    family = connected()
    ((keeper, other), id) = (from_side(family, side), family.id)
    choose(other, id, :calls, :year)
    _ = worlds.secretly_either(
      owner: keeper,
      outsiders: [other],
      () => keeper.post_call(choosing(keeper, id, :quiet, :year)),
      () => fall_silent(keeper, id, silence),
    )
    wait(24h * 8)
    try_writing(other, id)
    try_unguessed_calls([other], id)
  })
}

test "being disabled looks the same as leaving, even once it's undone" with scenarios {
  set_time_limit(5m)
  (side, is_enabled_again) = (each(Side.adoptee, Side.relative), each(false, true))
  two_worlds.run(play, worlds => {
    (family, admin) = (connected(), signed_in("admin"))
    ((keeper, other), id) = (from_side(family, side), family.id)
    keeper_id = id_of(admin, if side is :adoptee { "Ada" } else { "Ruth" })
    for person in [copy keeper, copy other] { choose(person, id, :calls, :month, "I'm here.") }

    // Everyone starts with one password, and signing in as someone does show that they're disabled.
    changing = Server.account.change_password("a-password", "a-secret-password")
    leaver = keeper.with_login(keeper.post_call(changing))
    _ = worlds.secretly_either(
      owner: family.ines,
      outsiders: [other],
      () => leaver.post_call(Server.connections.leave(id)),
      () => {
        admin.send(Server.people.set_disabled(keeper_id, true))
        admin.post_call(Server.people.set_disabled(keeper_id, not is_enabled_again))
      },
    )
    try_writing(other, id)
    try_unguessed_calls([other], id)
  })
}

test "the adoptee can't tell that a relative has said no" with scenarios {
  set_time_limit(5m)
  two_worlds.run(play, worlds => {
    Family { ada, ruth, id, .. } = introduced()
    _ = worlds.secretly(
      owner: ruth,
      outsiders: [ada],
      () => ruth.post_call(Server.connections.leave(id)),
    )
    try_unguessed_calls([ada], id)
  })
}

test "neither can tell that the other has asked to talk, or been talked to" with scenarios {
  set_time_limit(5m)
  (side, is_answered) = (each(Side.adoptee, Side.relative), each(false, true))
  two_worlds.run(play, worlds => {
    family = connected()
    ((keeper, other), id) = (from_side(family, side), family.id)
    for person in [copy keeper, copy other] { choose(person, id, :calls) }
    _ = worlds.secretly(owner: family.ines, outsiders: [other], () => if is_answered {
      family.ines.post_call(Server.caseload.note_conversation(id, side, Seen.of([])))
    } else {
      keeper.post_call(Server.connections.ask_to_talk(id))
    })

    try_unguessed_calls([other], id)
  })
}

test "neither can tell that the other has turned their emails off" with scenarios {
  set_time_limit(5m)
  (side, is_agreed) = (each(Side.adoptee, Side.relative), each(false, true))
  two_worlds.run(play, worlds => {
    family = if is_agreed { connected() } else { introduced() }
    ((keeper, other), id) = (from_side(family, side), family.id)
    if is_agreed {
      for person in [copy keeper, copy other] { choose(person, id, :calls) }
    }

    _ = worlds.secretly(
      owner: keeper,
      outsiders: [other],
      () => keeper.post_call(Server.nudges.set_wanted(false)),
    )
    if is_agreed { try_writing(other, id) }
    try_unguessed_calls([other], id)
  })
}

// Connects Ada, on `side`, to someone she knows as Sam, who is really this account.
fn connect_to_sam(
  ines: TestClient,
  ada: TestClient,
  side: Side,
  sam: TestClient,
  account: Str,
) -> Reply {
  id = ines.send(
    if side is :adoptee {
      introducing("Ada", account, "Sibling", relative_name: "Sam")
    } else {
      introducing(account, "Ada", "Sibling", adoptee_name: "Sam")
    }
  )

  agreeing = Server.connections.agree(id)
  if side is :adoptee { sam.send(agreeing) } else { ada.send(agreeing) }
  choose(sam, id, :letters, reassurance: "Hello")
  ines.post_call(Server.caseload.one(id))
}

test "neither can tell the other's address, or which account is theirs" with scenarios {
  set_time_limit(5m)
  side = each(Side.adoptee, Side.relative)
  two_worlds.run(play, worlds => {
    (ines, ada, lee, kim) =
      (intermediary("Ines"), invited("Ada").0, invited("Lee").0, invited("Kimberly").0)
    _ = worlds.secretly_either(
      owner: ines,
      outsiders: [ada],
      () => connect_to_sam(ines, ada, side, lee, "Lee"),
      () => connect_to_sam(ines, ada, side, kim, "Kimberly"),
    )
    choose(ada, ada.send(Server.connections.mine())[0].id, :calls)
    try_unguessed_calls([ada], "none")
  })
}

test "a relative can't tell what their relationship is given as, at any stage" with scenarios {
  set_time_limit(5m)
  stage = each(Stage.all)
  two_worlds.run(play, worlds => {
    Family { ines, ruth, id, .. } = if stage is :invited { introduced() } else { connected() }
    _ = worlds.secretly_either(
      owner: ines,
      outsiders: [ruth],
      () => ines.post_call(changing_names(ines, id, relationship: "Mother")),
      () => ines.post_call(changing_names(ines, id, relationship: "Birth mother (and Sam's)")),
    )

    match stage {
      :invited | :open => {}
      :left => ruth.send(Server.connections.leave(id))
      :closed => close_case(ines, id)
    }

    try_unguessed_calls([ruth], id)
  })
}

test "an intermediary can't tell what anyone chose or wrote, or that they stepped back"
    with scenarios {
  set_time_limit(5m)
  two_worlds.run(play, worlds => {
    Family { ines, ada, ruth, id } = connected()
    choose(ada, id, :meeting)
    _ = worlds.secretly_either(
      owner: ruth,
      outsiders: [ines, signed_in("admin")],
      () => ruth.post_call(choosing(ruth, id, :calls, :month, "Thinking of you.")),
      () => fall_silent(ruth, id, :stepped_back),
    )
    try_unguessed_calls([ines], id)
  })
}

// two_worlds doesn't follow a page. If its stream stirred at each save, that would give away when
// the other person, or another relative, did something.
test "an open screen is sent nothing when only a secret changes" with scenarios, test_tabs {
  play(() => {
    family = connected()
    Family { ada, ruth, id, .. } = family
    (sam, sams_id) = family.add_relative("Sam")
    for person in [copy ada, copy ruth] { choose(person, id, :letters) }
    tab = ruth.open_tab(each("/", "/connections/{id}"))
    wait(2s)
    received = tab.received_text()

    choose(ada, id, :meeting, :year)
    ada.send(Server.connections.ask_to_talk(id))
    ada.send(Server.nudges.set_wanted(false))
    for person in [copy ada, sam] { choose(person, sams_id, :calls) }
    wait(2s)
    expect tab.received_text() == received

    ada.send(Server.check_ins.step_back(id))
    wait(2s)
    expect tab.received_text() != received
  })
}

// ## Letters

type Unseen = opening | removing_unopened | removing_their_own | drafting

test "neither can tell that the other has opened or removed a letter, or has a draft"
    with scenarios {
  set_time_limit(5m)
  (side, unseen) = (each(Side.adoptee, Side.relative), each(Unseen.all))
  two_worlds.run(play, worlds => {
    family = at_letters()
    ((keeper, other), id) = (from_side(family, side), family.id)
    write(other, id, "Hello")
    write(keeper, id, "Hello to you")
    _ = worlds.secretly(owner: keeper, outsiders: [other], () => keeper.post_call(match unseen {
      :opening => Server.letters.open(id, 1)
      :removing_unopened => Server.letters.remove(id, 1)
      :removing_their_own => Server.letters.remove(id, 2)
      :drafting => saving(keeper, id, "Perhaps")
    }))

    other.send(Server.letters.open(id, 2))
    for _ in 0..2 { try_writing(other, id) }
    try_unguessed_calls([other], id)
  })
}

test "another relative, the intermediary and an admin can't tell of a letter or a draft"
    with scenarios {
  set_time_limit(5m)
  two_worlds.run(play, worlds => {
    (family, admin) = (at_letters(), signed_in("admin"))
    Family { ines, ada, ruth, id } = family
    (sam, sams_id) = family.add_relative("Sam")
    for person in [copy ada, copy sam] { choose(person, sams_id, :letters) }
    _ = worlds.secretly(owner: ada, outsiders: [sam, ines, admin], () => {
      write(ada, id, "Dear Ruth")
      ruth.post_call(saving(ruth, id, "Dear Ada"))
    })

    write(ada, sams_id, "Dear Sam")
    try_writing(sam, sams_id)
    for outsider in [copy sam, copy ines, copy admin] {
      _ = outsider.post_call(Server.letters.open(id, 1))
      _ = outsider.post_call(Server.letters.remove(id, 1))
    }

    _ = invited("Lee")
    try_unguessed_calls([sam, ines, admin], id)
  })
}

test "after letters, a leaving still looks the same as a step back" with scenarios {
  set_time_limit(5m)
  two_worlds.run(play, worlds => {
    Family { ada, ruth, id, .. } = at_letters()
    write(ada, id, "Dear Ruth")
    write(ruth, id, "Dear Ada")
    _ = worlds.secretly_either(
      owner: ruth,
      outsiders: [ada],
      () => ruth.post_call(Server.check_ins.step_back(id)),
      () => ruth.post_call(Server.connections.leave(id)),
    )
    ada.send(Server.letters.open(id, 2))
    try_writing(ada, id)
    try_unguessed_calls([ada], id)
  })
}

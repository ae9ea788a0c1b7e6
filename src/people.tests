import test_tabs { css }
import server/scenarios { TestClient, anonymous, checkpoint, wait }
import ./caseload
import ./connections
import ./helpers {
  Family, address_of, choose, connected, id_of, introducing, invited, join, mailed_code, shared_by,
  signed_in,
}
import ./main { play }
import ./reset
import ./roles { Role }

test "an admin invites an intermediary, demotes them, and disables them" with scenarios, test_tabs {
  play(() => {
    (office, since) = (signed_in("admin").open_tab("/account"), checkpoint())
    office.click("People")
    office.click("Invite a colleague")
    office.type("Their name", "ann")
    office.type("Their email", "ann@example.com")
    office.click("Invite")

    ann = join("ann", since)
    expect ann.send(Server.caseload.list()).is_empty()
    for button in ["Change ann@example.com", "Make member"] { office.click(button) }
    expect ann.send(Server.caseload.list()) fails e and e.kind is :forbidden
    for button in ["Change ann@example.com", "Disable"] { office.click(button) }
    expect office.has_text(css("dialog"), "we'll email the other person to come and look")
    office.click("Disable them")
    expect ann.send(Server.caseload.list()) fails e and e.kind is :signed_out
  })
}

test "an invitation that's withdrawn can't be used, and its address can be invited again"
    with scenarios, test_tabs {
  play(() => {
    (admin, since) = (signed_in("admin"), checkpoint())
    admin.send(Server.people.invite("Pia", address_of("Pia"), :intermediary))
    (code, office) = (mailed_code("Pia", since), admin.open_tab("/people"))
    for button in ["Change pia@example.com", "Withdraw the invitation"] { office.click(button) }
    expect office.texts(css("tbody tr > :first-child")) == ["Admin"]
    expect anonymous().send(Server.reset.set_password(code, "a-password")) fails e
      and e.message == "This link has been used or has expired."

    wait(11m)
    pia = invited("Pia", :intermediary).0
    expect pia.send(Server.account.is_staff()) and not pia.send(Server.account.is_admin())
  })
}

test "an intermediary can't list accounts, give a role or change anyone" with scenarios {
  play(() => {
    ((ann, ann_id), _, _) =
      (invited("ann", :intermediary), invited("bo", :intermediary), invited("di"))
    inviting = Server.people.invite("cy", "cy@example.com", :intermediary)
    expect ann.send(inviting) fails e and e.kind is :forbidden
    expect ann.send(Server.people.list()) fails e and e.kind is :forbidden
    for person in signed_in("admin").send(Server.people.list()) {
      expect ann.send(Server.people.set_disabled(person.id, true)) fails e and e.kind is :forbidden
      expect ann.send(Server.people.hand_over(person.id, ann_id)) fails e and e.kind is :forbidden
    }
  })
}

test "an admin can disable another, even the first, but not themselves" with scenarios {
  play(() => {
    ((ann, ann_id), first) = (invited("ann", :admin), signed_in("admin"))
    ann.send(Server.people.set_disabled(id_of(ann, "admin"), true))
    expect first.send(Server.people.list()) fails e and e.kind is :signed_out
    expect ann.send(Server.people.set_disabled(ann_id, true)) fails e and e.kind is :forbidden
  })
}

test "an admin hands connections over, and the answers in them stand" with scenarios, test_tabs {
  play(() => {
    family = connected()
    Family { ines, ada, ruth, id } = family
    _ = family.add_relative("Sam")
    for person in [copy ada, copy ruth] { choose(person, id, :calls) }
    ((omar, omar_id), admin) = (invited("Omar", :intermediary), signed_in("admin"))
    to_ruth = Server.people.hand_over(id_of(admin, "Ines"), id_of(admin, "Ruth"))
    expect admin.send(to_ruth) fails e and e.message == "Choose an intermediary who can sign in."

    office = admin.open_tab("/people")
    for button in ["Change ines@example.com", "Hand over their connections"] {
      office.click(button)
    }

    office.type("New intermediary", omar_id)
    office.click("Hand over")
    expect office.has_text(css("tr", showing: "omar@example.com"), "2 connections")
    expect omar.send(Server.caseload.list()).size == 2
      and ines.send(Server.caseload.list()).is_empty()
    expect ada.send(Server.connections.one(id)).intermediary == "Omar"
      and shared_by(family) == :calls
  })
}

test "someone who is disabled counts as quiet" with scenarios {
  play(() => {
    (Family { ada, ruth, id, .. }, admin) = (connected(), signed_in("admin"))
    for person in [copy ada, copy ruth] { choose(person, id, :meeting) }
    admin.send(Server.people.set_disabled(id_of(admin, "Ruth"), true))
    expect ada.send(Server.connections.one(id)).shared_level == :quiet
  })
}

test "someone in a connection can't be made an intermediary, or be removed" with scenarios {
  play(() => {
    admin = signed_in("admin")
    _ = admin.send(introducing("Ada", "Ruth"))
    ruth_id = id_of(admin, "Ruth")
    expect admin.send(Server.people.set_role(ruth_id, :intermediary)) fails e
      and e.message.contains("take part")
    expect admin.send(Server.people.invite("Ruth", "ruth@example.com", :admin)) fails e
      and e.message.contains("take part")
    expect admin.send(Server.people.withdraw(ruth_id)) fails e
      and e.message.contains("disable their account")
  })
}

// ## Someone always looks after a connection

test "a lapse is still seen after its intermediary is disabled" with scenarios {
  play(() => {
    (Family { ruth, id, .. }, admin) = (connected(), signed_in("admin"))
    choose(ruth, id, :calls, :week)
    admin.send(Server.people.set_disabled(id_of(admin, "Ines"), true))
    wait(24h * 8)
    cases = admin.send(Server.caseload.list())
    expect cases.size == 1 and cases[0].relative.standing is :lapsed(_)
    expect ruth.send(Server.connections.one(id)).intermediary == "Admin"
  })
}

test "an admin is warned before they take over someone's connections" with scenarios, test_tabs {
  (item, accept) = each(("Make member", "Make them a member"), ("Disable", "Disable them"))
  play(() => {
    (_, office) = (connected(), signed_in("admin").open_tab("/people"))
    for button in ["Change ines@example.com", item] { office.click(button) }
    expect office.has_text(css("dialog"), "You'll look after their connections.")
    office.click(accept)
    expect office.has_text(css("tr", showing: "admin@example.com"), "1 connection")
  })
}

// Ines looks after the connection at first. Pia has been invited, and hasn't accepted.
type Colleague = admin | ines | omar | pia

type AdminStep =
  | set_role(Colleague, Role)
  | invite_again(Colleague, Role)
  | set_disabled(Colleague, Bool)
  | withdraw(Colleague)
  | hand_over(Colleague, Colleague)

type AdminSteps = List<AdminStep> where it.size <= 8

fn take_step(admin: TestClient, ids: [Text], step: AdminStep) {
  reply = match step {
    :set_role(who, role) => admin.post_call(Server.people.set_role(ids[Int(who)], role))
    :invite_again(who, role) =>
      admin.post_call(Server.people.invite(who.name, address_of(who.name), role))
    :set_disabled(who, is_disabled) =>
      admin.post_call(Server.people.set_disabled(ids[Int(who)], is_disabled))
    :withdraw(who) => admin.post_call(Server.people.withdraw(ids[Int(who)]))
    :hand_over(giver, taker) =>
      admin.post_call(Server.people.hand_over(ids[Int(giver)], ids[Int(taker)]))
  }

  expect reply.status() < 500  // It may be refused.
}

// The names of those who can sign in and find this connection on their list.
fn who_looks_after(id: Str) -> List<Text> {
  Colleague.all.filter_map(who => {
    anonymous().send(Server.account.sign_in(address_of(who.name), "a-password")) catch _ {
      return none
    }

    colleague = signed_in(who.name)
    if not colleague.send(Server.account.is_staff()) { return none }
    if not colleague.send(Server.caseload.list()).any(it => it.id == id) { return none }
    colleague.send(Server.account.my_name()).map(name => Text(name))
  })
}

fn check_looked_after(steps: [AdminStep]) {
  play(() => {
    (Family { ada, id, .. }, admin) = (connected(), signed_in("admin"))
    _ = invited("Omar", :intermediary)
    admin.send(Server.people.invite("Pia", address_of("Pia"), :intermediary))
    ids = Colleague.all.map(who => id_of(admin, who.name))
    for step in steps {
      take_step(admin, ids, step)
      expect who_looks_after(id) == [ada.send(Server.connections.one(id)).intermediary]
    }
  })
}

test "whatever an admin does, the intermediary that Ada is shown can open her connection" (
  steps: AdminSteps,
) with scenarios {
  check_looked_after(steps)
}

test "a connection is looked after following a demotion, or a handover to an invitee"
    with scenarios {
  check_looked_after([each(AdminStep.set_role(:ines, :member), AdminStep.hand_over(:ines, :pia))])
}

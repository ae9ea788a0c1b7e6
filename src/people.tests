import test_tabs { css }
import server/scenarios { TestClient, anonymous, checkpoint, wait }
import ./account { address_of, mailed_code, signed_in }
import ./check_ins { choose, shared_by }
import ./connections { Family, connected }
import ./introductions { introducing }
import ./main { play }
import ./people
import ./reset
import ./roles { Role }
import ./caseload

// Returns someone whom the admin has invited, and their account's id.
pub fn invited(name: Str, role: Role = :member) -> (TestClient, Text) {
  (admin, since) = (signed_in("admin"), checkpoint())
  admin.send(Server.people.invite(name, address_of(name), role))
  anonymous().send(Server.reset.set_password(mailed_code(name, since), "a-password"))
  (signed_in(name), id_of(admin, name))
}

fn id_of(staff: TestClient, name: Str) -> Text {
  everyone = staff.send(Server.people.list())
  copy (everyone.first_where(it => it.email == address_of(name)) else panic("not listed")).id
}

test "an admin invites an intermediary, demotes them, and disables them" with scenarios, test_tabs {
  play(() => {
    (office, since) = (signed_in("admin").open_tab("/account"), checkpoint())
    office.click("People")
    office.click("Invite a colleague")
    office.type("Their name", "ann")
    office.type("Their email", "ann@example.com")
    office.click("Invite")
    anonymous().send(Server.reset.set_password(mailed_code("ann", since), "a-password"))

    ann = signed_in("ann")
    expect ann.send(Server.caseload.list()).is_empty()
    for button in ["Change ann@example.com", "Make member"] { office.click(button) }
    expect ann.send(Server.caseload.list()) fails e and e.kind is :forbidden
    for button in ["Change ann@example.com", "Disable", "Disable them"] { office.click(button) }
    expect ann.send(Server.caseload.list()) fails e and e.kind is :signed_out
  })
}

test "an intermediary can't list accounts, give a role or change anyone" with scenarios {
  play(() => {
    ((ann, ann_id), _, _) =
      (invited("ann", :intermediary), invited("bo", :intermediary), invited("di"))
    inviting = Server.people.invite("cy", "cy@example.com", :intermediary)
    expect ann.send(inviting) fails e and e.kind is :forbidden
    expect ann.send(Server.people.list()) fails e and e.kind is :forbidden
    for person in signed_in("admin").send(Server.people.list()) {
      expect ann.send(Server.people.set_disabled(person.id, true)) fails e and e.kind is :forbidden
      expect ann.send(Server.people.hand_over(person.id, ann_id)) fails e and e.kind is :forbidden
    }
  })
}

test "an admin can disable another, even the first, but not themselves" with scenarios {
  play(() => {
    ((ann, ann_id), first) = (invited("ann", :admin), signed_in("admin"))
    ann.send(Server.people.set_disabled(id_of(ann, "admin"), true))
    expect first.send(Server.people.list()) fails e and e.kind is :signed_out
    expect ann.send(Server.people.set_disabled(ann_id, true)) fails e and e.kind is :forbidden
  })
}

test "an admin hands connections over, and the answers in them stand" with scenarios, test_tabs {
  play(() => {
    family = connected()
    Family { ines, ada, ruth, id } = family
    _ = family.add_relative("Sam")
    for person in [copy ada, copy ruth] { choose(person, id, :calls) }
    ((omar, omar_id), admin) = (invited("Omar", :intermediary), signed_in("admin"))
    to_ruth = Server.people.hand_over(id_of(admin, "Ines"), id_of(admin, "Ruth"))
    expect admin.send(to_ruth) fails e and e.message == "Choose an intermediary who can sign in."

    office = admin.open_tab("/people")
    for button in ["Change ines@example.com", "Hand over their connections"] {
      office.click(button)
    }

    office.type("New intermediary", omar_id)
    office.click("Hand over")
    expect office.has_text(css("tr", showing: "omar@example.com"), "2 connections")
    expect omar.send(Server.caseload.list()).size == 2
      and ines.send(Server.caseload.list()).is_empty()
    expect ada.send(Server.connections.one(id)).intermediary == "Omar"
      and shared_by(family) == :calls
  })
}

test "someone who is disabled counts as quiet" with scenarios {
  play(() => {
    (Family { ada, ruth, id, .. }, admin) = (connected(), signed_in("admin"))
    for person in [copy ada, copy ruth] { choose(person, id, :meeting) }
    admin.send(Server.people.set_disabled(id_of(admin, "Ruth"), true))
    expect ada.send(Server.connections.one(id)).shared_level == :quiet
  })
}

test "someone in a connection can't be made an intermediary, or be removed" with scenarios {
  play(() => {
    admin = signed_in("admin")
    _ = admin.send(introducing("Ada", "Ruth"))
    ruth_id = id_of(admin, "Ruth")
    expect admin.send(Server.people.set_role(ruth_id, :intermediary)) fails e
      and e.message.contains("take part")
    expect admin.send(Server.people.invite("Ruth", "ruth@example.com", :admin)) fails e
      and e.message.contains("take part")
    expect admin.send(Server.people.withdraw(ruth_id)) fails e
      and e.message.contains("disable their account")
  })
}

// ## Someone always looks after a connection

test "a lapse is still seen after its intermediary is disabled" with scenarios {
  play(() => {
    (Family { ruth, id, .. }, admin) = (connected(), signed_in("admin"))
    choose(ruth, id, :calls, :week)
    admin.send(Server.people.set_disabled(id_of(admin, "Ines"), true))
    wait(24h * 8)
    cases = admin.send(Server.caseload.list())
    expect cases.size == 1 and cases[0].relative.standing is :lapsed(_)
    expect ruth.send(Server.connections.one(id)).intermediary == "Admin"
  })
}

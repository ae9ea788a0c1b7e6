// What admins do to other people's accounts. They can also demote or disable each other. Nobody can
// change their own, so an admin is always left. An intermediary has none of this, since the list
// would show who their colleagues' people are.
//
// Someone has to be watching each connection for lapses and requests to talk. So an admin who
// demotes or disables an intermediary takes theirs over. Refusing would let them put that off by
// adding more.
//
// Nothing here sets a password or an address, since whoever can do that can sign in as anyone, and
// read what's private to them. People choose their own passwords, by a link that's mailed to them.
import calls
import server/backend { After, Staff, Tx }
import server/members
import server/password_reset
import ./account { UserName }
import ./account_mail
import ./roles
import ./roles { Role }
import ./state { database, State }

// If the role went to whoever joined first, a stranger could take over a new server. If no admin
// can sign in, a new ADMIN_EMAIL adds another, who can then disable the old ones.
pub fn add_first_admin() {
  members.add_admin_from_env_with(
    "ADMIN_EMAIL",
    "ADMIN_PASSWORD",
    database,
    Role.admin.rank(),
    (draft, admin) => { draft.state.names.insert(admin.id, "Admin") },
  )
}

pub data Person {
  key id: Text,
  name: Text,  // Their address, if they have none.
  email: Text,
  role: Role,
  is_invited: Bool,
  is_disabled: Bool,
  is_me: Bool,
  takes_part: Bool,
  looks_after: Int,  // How many connections.
}

export query list(staff: Staff) -> List<Person> {
  roles.check_at_least(staff.role, :admin)
  database.members().list().items.map(member => Person {
    id: member.id,
    name: database.state().account_name(member.id) else member.name,
    email: member.name,
    role: roles.with_rank(member.role),
    is_invited: member.invited,
    is_disabled: member.disabled,
    is_me: member.id == staff.id,
    takes_part: database.state().takes_part(member.id),
    looks_after: database.state().count_looked_after(member.id),
  })
}

// Adds a member, and mails them a link. Until they've used it, inviting them again sends a new one.
// Checking the mail settings needs a port, which a transaction can't use. So this returns `After`,
// and Invitation's `save` is the transaction.
export mutation invite(
  staff: Staff,
  name: UserName,
  email: Text,
  role: Role,
) -> After<Invitation, ()> {
  roles.check_at_least(staff.role, :admin)
  account_mail.check_can_send()
  After(Invitation { name, email, role })
}

data Invitation { name: UserName, email: Text, role: Role }

Invitation is backend.Change {
  fn save(self, staff: Staff, edit db: State, edit tx: Tx) {
    member = password_reset.invite(edit tx, @email, members.as_staff(staff), database)
    check_may_have(db, member.id, @role)
    members.set_role(edit tx, member.id, @role.rank(), members.as_staff(staff), database)
    db.names.put(member.id, @name)
  }
}

fn check_may_have(db: State, id: Str, role: Role) {
  if role is not :member and db.takes_part(id) {
    fail calls.invalid(
      "They take part in a connection, so they'd need another account for that role."
    )
  }
}

// Removes someone who hasn't accepted, which ends their link and frees their address.
export mutation withdraw(staff: Staff, edit db: State, edit tx: Tx, id: Text) {
  roles.check_at_least(staff.role, :admin)
  if db.takes_part(id) or db.looks_after_any(id) {
    fail calls.invalid("A connection names them, so disable their account instead.")
  }

  members.withdraw_invitation(edit tx, id, members.as_staff(staff), database)
  db.names.remove(id)
  db.record_account_change(tx, id)
}

export mutation set_role(staff: Staff, edit db: State, edit tx: Tx, id: Text, role: Role) {
  roles.check_at_least(staff.role, :admin)
  check_may_have(db, id, role)
  members.set_role(edit tx, id, role.rank(), members.as_staff(staff), database)
  if role is :member { db.hand_over(tx, id, staff.id) }
}

// They're signed out and can't sign in. They then have no way to step back, so their answers go.
export mutation set_disabled(
  staff: Staff,
  edit db: State,
  edit tx: Tx,
  id: Text,
  is_disabled: Bool,
) {
  roles.check_at_least(staff.role, :admin)
  if is_disabled {
    members.disable(edit tx, id, members.as_staff(staff), database)

    // allow(slow-guard): It only looks up this one account by its id.
    db.erase_answers_of(edit tx, id)
    db.hand_over(tx, id, staff.id)
  } else {
    members.enable(edit tx, id, members.as_staff(staff), database)
  }

  db.record_account_change(tx, id)
}

// For an intermediary who is leaving or away.
export mutation hand_over(staff: Staff, edit db: State, edit tx: Tx, from_id: Text, to_id: Text) {
  roles.check_at_least(staff.role, :admin)
  is_able = tx.members.get(to_id) is some(colleague)
    and colleague.role >= Role.intermediary.rank()
    and not (colleague.disabled or colleague.invited)
  if not is_able {
    fail calls.invalid("Choose an intermediary who can sign in.", field: "to_id")
  }

  db.hand_over(tx, from_id, to_id)
}

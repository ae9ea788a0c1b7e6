// An intermediary introduces an adoptee and a relative, by setting up a connection between them.
import calls { Edit }
import codec
import server/account as accounts
import server/backend { After, Staff, Tx }
import server/members
import server/password_reset
import ./account_mail
import ./connection { Connection, Party }
import ./nudges
import ./roles { Role }
import ./state { database, State }

pub type KnownAs = connection.KnownAs
pub type Relationship = connection.Relationship
pub type Side = connection.Side

pub data Person { name: KnownAs, email: Text }
pub data Introduction { adoptee: Person, relative: Person, relationship: Relationship }

// Returns the connection's id. That's random, since a relative could tell from the gaps between
// counted ids that the adoptee may have others.
export mutation set_up(_: Staff, introduction: Introduction) -> After<NewConnection, Text> {
  account_mail.check_can_send()
  After(NewConnection { id: codec.hex(Random.bytes(16)), introduction })
}

data NewConnection { id: Text, introduction: Introduction }

NewConnection is backend.Change {
  fn save(self, staff: Staff, edit db: State, edit tx: Tx) -> Text {
    asked = @introduction
    relative_had_account = tx.members.by_name(asked.relative.email.trim()) is not none
    adoptee = find_or_invite(staff, db, edit tx, asked.adoptee, "adoptee.email")
    relative = find_or_invite(staff, db, edit tx, asked.relative, "relative.email")
    if adoptee.id == relative.id {
      fail calls.invalid("Each person needs an address of their own.", field: "relative.email")
    }

    // Someone who has only just been invited gets that email instead.
    if relative_had_account { nudges.queue(db, edit tx, relative.id) }
    db.add_connection(tx, @id, Connection {
      adoptee,
      relative,
      relationship: asked.relationship,
      intermediary_id: tx.user_id,
      set_up_at: tx.now,
    })

    @id
  }
}

// A refusal is shown at `field`.
fn find_or_invite(staff: Staff, db: State, edit tx: Tx, person: Person, field: Str) -> Party {
  email = person.email.trim()
  if not accounts.is_email(email) { fail calls.invalid("Enter an email address.", field: field) }

  member = tx.members.by_name(email)
    else password_reset.invite(edit tx, email, members.as_staff(staff), database)
  if member.role >= Role.intermediary.rank() or db.looks_after_any(member.id) {
    fail calls.invalid("That's an intermediary's address. Use a personal one.", field: field)
  }

  if member.disabled {
    fail calls.invalid("That account is disabled. An admin can enable it.", field: field)
  }

  Party { id: member.id, name: person.name, email: member.name }
}

// ## Putting things right

pub data Names { adoptee: KnownAs, relative: KnownAs, relationship: Relationship }

fn names_in(saved: Connection) -> Names {
  Names {
    adoptee: saved.adoptee.name,
    relative: saved.relative.name,
    relationship: saved.relationship,
  }
}

export query names(staff: Staff, db: State, id: Text) -> Names {
  names_in(db.case_file(staff, id).saved)
}

export mutation rename(
  staff: Staff,
  edit db: State,
  edit tx: Tx,
  id: Text,
  change: Edit<Names>,
) -> Names {
  file = db.case_file_to_change(staff, tx, id)
  renamed = change.over(names_in(file.saved))
  db.rename(file, renamed.adoptee, renamed.relative, renamed.relationship)
  renamed
}

// An invitation's link lasts a week, so someone who hasn't used theirs gets a new one. Anyone else
// gets the usual email.
export mutation remind(staff: Staff, edit db: State, edit tx: Tx, id: Text, side: Side) {
  saved = db.case_file_to_change(staff, tx, id).saved
  party = saved.party(side)
  if saved.closed_at is not none or party.left_at is not none {
    fail calls.invalid("They're no longer taking part, so they aren't sent reminders.")
  }

  member = tx.members.get(party.id) else panic("an account that takes part is never removed")
  if member.disabled {
    fail calls.invalid("That account is disabled. An admin can enable it.")
  }

  if member.invited {
    _ = password_reset.invite(edit tx, member.name, members.as_staff(staff), database)
  } else if side is :adoptee and saved.agreed_at is none {
    fail calls.invalid("They have nothing to look at until the relative agrees.")
  } else if db.wants_no_mail.has(member.id) {
    fail calls.invalid("They've turned these emails off, so please get in touch yourself.")
  } else {
    nudges.queue(db, edit tx, member.id)
  }
}

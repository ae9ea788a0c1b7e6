// The connections that an intermediary looks after.
import calls { Seen }
import server/backend { Now, Staff, Tx }
import ./concerns
import ./connection
import ./state { CaseFile, State }

pub type Concern = concerns.Concern
pub type Reason = concerns.Reason
pub type Side = connection.Side
pub type Standing = concerns.Standing

pub data CasePerson {
  key side: Side,
  name: Text,
  email: Text,
  standing: Standing,
  concerns: List<Concern>,
  talked_at: Moment?,
}

// All that an intermediary is sent about a connection.
pub data Case {
  key id: Text,
  adoptee: CasePerson,
  relative: CasePerson,
  relationship: Text,
  set_up_at: Moment,
  closed_at: Moment?,
}

fn describe(db: State, file: CaseFile, now: Moment) -> Case {
  Case {
    id: file.id,
    adoptee: describe_person(db, file, :adoptee, now),
    relative: describe_person(db, file, :relative, now),
    relationship: file.saved.relationship,
    set_up_at: file.saved.set_up_at,
    closed_at: file.saved.closed_at,
  }
}

fn describe_person(db: State, file: CaseFile, side: Side, now: Moment) -> CasePerson {
  (party, lapses_at) = (file.saved.party(side), db.lapses_at(file, side))
  account = db.account_change(file, side)
  CasePerson {
    side,
    name: party.name,
    email: party.email,
    standing: concerns.standing(file.saved, side, lapses_at, account, now),
    concerns: concerns.raised(file.saved, side, lapses_at, account, now),
    talked_at: party.talked_at,
  }
}

// The oldest comes first.
export query list(staff: Staff, db: State, now: Now) -> List<Case> {
  db.case_files(staff).map(file => describe(db, file, now)).sorted_by(it => it.set_up_at)
}

export query one(staff: Staff, db: State, now: Now, id: Text) -> Case {
  describe(db, db.case_file(staff, id), now)
}

// This takes the concerns that were on the screen, so that it can't settle a newer one unread.
export mutation note_conversation(
  staff: Staff,
  edit db: State,
  edit tx: Tx,
  id: Text,
  side: Side,
  seen: Seen<List<Concern>>,
) {
  file = db.case_file_to_change(staff, tx, id)
  seen.check_unchanged(describe_person(db, file, side, tx.now).concerns)
  db.note_conversation(file, side, tx.now)
}

// This can't be undone, so it's refused if anything has happened since the screen was drawn, such
// as the relative agreeing.
export mutation close(staff: Staff, edit db: State, edit tx: Tx, seen: Seen<Case>) {
  file = db.case_file_to_change(staff, tx, seen.value.id)
  seen.check_unchanged(describe(db, file, tx.now))
  db.close(file, tx.now)
}

// Proofs about what an intermediary is sent. They work as those in promises.stet do.
part of state

// What someone chose and wrote makes no difference to what an intermediary is sent.
pub fn hides_choices_from_staff(
  edit db: State,
  staff: Staff,
  now: Now,
  asked_id: Text,
  id: Text,
  person_id: Text,
  given: OpenedAnswer,
  other_choice: Choice,
) -> ProofOnly<Bool> fails nothing {
  claim result

  db.suppose(id, person_id, given)
  before = (
    reply(() => caseload.one(staff, db, now, asked_id)),
    reply(() => caseload.list(staff, db, now)),
  )
  db.suppose(id, person_id, OpenedAnswer { ..given, choice: other_choice })
  after = (
    reply(() => caseload.one(staff, db, now, asked_id)),
    reply(() => caseload.list(staff, db, now)),
  )
  proof_only(identical(before, after))
}

// What the proofs share. The server's code works these things out in its own way, and mustn't call
// them, or one slip would change both a promise and the code that keeps it.
part of state

// ## Reading the saved data

spec fn State.answer_of(self, id: Str, person_id: Str) -> OpenedAnswer? {
  saved = @answers.row((id, person_id)) else return none
  choice = saved.choice.read(private_rows.read_as(person_id)) else return none
  OpenedAnswer { choice, lapses_at: saved.lapses_at }
}

spec fn State.revision_of(self, id: Str, person_id: Str) -> u64 {
  given = @answer_of(id, person_id) else return @blank_revisions.row((id, person_id)) else 0
  given.choice.revision
}

spec fn State.draft_revision(self, id: Str, person_id: Str) -> u64 {
  saved = @drafts.row((id, person_id)) else return 0
  saved.read(private_rows.read_as(person_id))?.revision else 0
}

fn level_at(given: OpenedAnswer?, now: Moment) -> Level {
  if given is some(it) and now < it.lapses_at { it.choice.level } else { :quiet }
}

fn reassurance_in(given: OpenedAnswer?) -> Text { given?.choice.reassurance else "" }

fn other_than(user: User, saved: Connection) -> Text {
  if saved.adoptee.id == user.id { saved.relative.id } else { saved.adoptee.id }
}

fn may_know_of(user: User, saved: Connection) -> Bool {
  saved.relative.id == user.id or (saved.adoptee.id == user.id and saved.agreed_at is not none)
}

// ## Supposing that it were different

// Gives this person an answer in connection `id`, or takes theirs away.
fn State.suppose(edit self, id: Str, person_id: Str, given: OpenedAnswer?) {
  claim identical(@answer_of(id, person_id), given)
  claim every key: (Text, Text) {
    (key.0 == id and key.1 == person_id) or identical(@answers.row(key), (old @answers).row(key))
  }

  claim identical(self, State { ..old self, answers: @answers })

  if given is some(it) {
    supposed = Answer { choice: Private(person_id, it.choice), lapses_at: it.lapses_at }
    @answers.put((id, person_id), supposed)
  } else {
    @answers.remove((id, person_id))
  }
}

fn State.with_answer(self, id: Str, person_id: Str, given: OpenedAnswer?) -> State {
  var supposed = copy self
  supposed.suppose(id, person_id, given)
  supposed
}

fn State.with_connection(self, id: Str, saved: Connection) -> State {
  var supposed = copy self
  supposed.connections.put(id, saved)
  supposed
}

fn State.with_emails_off(self, person_id: Str) -> State {
  var supposed = copy self
  supposed.wants_no_mail.put(person_id, true)
  supposed
}

fn State.with_account_change(self, person_id: Str, change: AccountChange) -> State {
  var supposed = copy self
  supposed.account_changes.put(person_id, change)
  supposed
}

// ## Comparing replies

fn reads_agree<T, E>(one: State, other: State, ask: fn(State) -> T fails E) -> ProofOnly<Bool> {
  (ones, others) = (reply(() => ask(one)), reply(() => ask(other)))
  proof_only(identical(ones, others))
}

// Returns the reply to a write, and the data as it would be afterward.
fn tried_on<T, E>(
  db: State,
  tx: Tx,
  write: fn(edit State, edit Tx) -> T fails E,
) -> (Reply<T, E>, State) {
  var own_db = copy db, own_tx = copy tx

  // allow(lost-edit): nothing here is meant to be saved.
  sent = reply(() => write(edit own_db, edit own_tx))
  (sent, own_db)
}

// A refusal can give a secret away too, so it's compared like any other reply.
type Reply<T, E> = sent(T) | refused(E)

fn reply<T, E>(ask: fn() -> T fails E) -> Reply<T, E> {
  :sent(ask() catch refusal { return :refused(refusal) })
}

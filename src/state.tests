// These tests break each rule in `State.rules` on purpose. The mutations never do, so nothing else
// would notice if a rule were weakened or removed.
import ./connection { Party }

fn party(id: Str) -> Party { Party { id, name: "Someone", email: "{id}@example.com" } }

fn between(adoptee_id: Str, relative_id: Str, intermediary_id: Str) -> Connection {
  Connection {
    adoptee: party(adoptee_id),
    relative: party(relative_id),
    relationship: "Sister",
    intermediary_id,
    set_up_at: Moment.epoch(),
  }
}

fn agreed() -> Connection {
  Connection { ..between("ada", "sue", "ines"), agreed_at: Moment.epoch() }
}

fn ended() -> Connection {
  var saved = between("bea", "tom", "ines")
  (saved.adoptee.left_at, saved.relative.left_at) = (Moment.epoch(), Moment.epoch())
  Connection { ..saved, agreed_at: Moment.epoch(), closed_at: Moment.epoch() }
}

fn answer_by(owner: Str, lasts: Duration = 24h) -> Answer {
  Answer { choice: Private(owner, answer.first_choice()), lapses_at: Moment.epoch() + lasts }
}

// Ines looks after Ada's two connections. Ruth hasn't agreed to hers. Sue has, and has answered.
fn sample_state() -> State {
  var sample = State {}
  sample.connections.insert("1", between("ada", "ruth", "ines"))
  sample.connections.insert("open", agreed())
  sample.answers.insert(("open", "sue"), answer_by("sue"))
  sample.connections.insert("ended", ended())
  sample
}

// Returns the name of the rule that stops `user_id` from making this edit, if one does. Ines and
// Omar are intermediaries.
fn broken_by(user_id: Str, make_edit: fn(edit State)) -> Text? {
  role: Role = match user_id {
    "admin" => :admin
    "ines" | "omar" => :intermediary
    else => :member
  }

  before = sample_state()
  var after = copy before, tx = saved_state.fake_tx(user_id, Moment.epoch(), role.rank())
  make_edit(edit after)
  saved_state.run_rules(before, after, edit tx)
  tx.broken_rule.map(broken => "{broken.text()}")
}

test "only staff can set someone else's name" {
  expect broken_by(each("ada", "ines"), it => it.names.put("ada", "Ada")) is none
  expect broken_by("ruth", it => it.names.put("ada", "Ada"))
    == "only staff can set someone else's name"
}

test "only an intermediary sets up a connection" {
  rule = "only an intermediary sets up a connection"
  expect broken_by("ines", it => it.connections.put("2", between("ada", "sam", "ines"))) is none
  expect broken_by("omar", it => it.connections.put("2", between("ada", "sam", "ines"))) == rule
  expect broken_by("mal", it => it.connections.put("2", between("ada", "sam", "mal"))) == rule
}

test "the two people in a connection never change" {
  rule = "the two people in a connection never change"
  expect broken_by("ines", it => it.connections.put("1", between("ada", "sam", "ines"))) == rule
  expect broken_by("ines", it => it.connections.put("1", between("sam", "ruth", "ines"))) == rule
  expect broken_by("ines", it => it.connections.remove("1")) == rule
}

test "nobody both looks after connections and takes part in one" {
  added = each(
    between("ines", "sam", "omar"),
    between("sam", "ines", "omar"),
    between("sam", "omar", "omar"),
  )
  expect broken_by("omar", it => it.connections.put("2", added))
    == "nobody both looks after connections and takes part in one"
}

test "only the relative can agree to take part" {
  accepted = Connection { ..between("ada", "ruth", "ines"), agreed_at: Moment.epoch() }
  expect broken_by("ruth", it => it.connections.put("1", accepted)) is none
  expect broken_by(each("ada", "ines"), it => it.connections.put("1", accepted))
    == "only the relative can agree to take part"
}

test "nobody answers for someone else" {
  rule = "nobody answers for someone else"
  expect broken_by("ada", it => it.answers.put(("open", "ada"), answer_by("ada"))) is none
  expect broken_by(each("sue", "ines"), it => it.answers.put(("open", "ada"), answer_by("ada")))
    == rule
  expect broken_by("ada", it => it.answers.put(("open", "ada"), answer_by("sue"))) == rule
  expect broken_by("ada", it => it.answers.remove(("open", "sue"))) == rule
}

test "only those who are taking part can answer" {
  (id, person) =
    each(("1", "ada"), ("1", "ruth"), ("open", "ruth"), ("missing", "ada"), ("ended", "bea"))
  expect broken_by(person, it => it.answers.put((id, person), answer_by(person)))
    == "only those who are taking part can answer"
}

test "no answer lasts more than a year" {
  expect broken_by("ada", it => it.answers.put(("open", "ada"), answer_by("ada", 24h * 365)))
    is none
  expect broken_by("ada", it => it.answers.put(("open", "ada"), answer_by("ada", 24h * 367)))
    == "no answer lasts more than a year"
}

test "no outsider changes a connection" {
  edited = Connection { ..agreed(), relationship: "Aunt" }
  expect broken_by("ines", it => it.connections.put("open", edited)) is none
  expect broken_by(each("omar", "ruth", "admin"), it => it.connections.put("open", edited))
    == "no outsider changes a connection"

  moved = Connection { ..agreed(), intermediary_id: "omar" }
  expect broken_by("admin", it => it.connections.put("open", moved)) is none
  expect broken_by(each("omar", "ines", "sue"), it => it.connections.put("open", moved))
    == "no outsider changes a connection"
}

test "leaving and closing can't be undone" {
  var undone = ended()
  match each(0..3) {
    0 => undone.closed_at = none
    1 => undone.adoptee.left_at = none
    else => undone.relative.left_at = none
  }

  expect broken_by("ines", it => it.connections.put("ended", undone))
    == "leaving and closing can't be undone"
}

test "leaving and closing erase answers" {
  var over = agreed()
  if each(true, false) {
    over.closed_at = Moment.epoch()
  } else {
    over.relative.left_at = Moment.epoch()
  }

  expect broken_by("sue", it => it.connections.put("open", over))
    == "leaving and closing erase answers"
}

test "nobody turns someone else's emails on or off" {
  expect broken_by("ada", it => it.wants_no_mail.put("ada", true)) is none
  expect broken_by("ines", it => it.wants_no_mail.put("ada", true))
    == "nobody turns someone else's emails on or off"
}

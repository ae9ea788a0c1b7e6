// These tests break each rule in `State.rules` on purpose. The mutations never do, so nothing else
// would notice if a rule were weakened or removed.

fn party(id: Str) -> Party { Party { id, name: "Someone", email: "{id}@example.com" } }

fn between(adoptee_id: Str, relative_id: Str, intermediary_id: Str) -> Connection {
  Connection {
    adoptee: party(adoptee_id),
    relative: party(relative_id),
    relationship: "Sister",
    intermediary_id,
    set_up_at: Moment.epoch(),
  }
}

fn agreed() -> Connection {
  Connection { ..between("ada", "sue", "ines"), agreed_at: Moment.epoch() }
}

fn ended() -> Connection {
  var saved = between("bea", "tom", "ines")
  (saved.adoptee.left_at, saved.relative.left_at) = (Moment.epoch(), Moment.epoch())
  Connection { ..saved, agreed_at: Moment.epoch(), closed_at: Moment.epoch() }
}

fn answer_by(owner: Str, lasts: Duration = 24h) -> Answer {
  Answer { choice: Private(owner, answer.first_choice()), lapses_at: Moment.epoch() + lasts }
}

fn letter_by(writer_id: Str, holder_id: Str) -> Letter {
  Letter {
    writer_id,
    sent_at: Moment.epoch(),
    is_sealed: true,
    words: Private(holder_id, Words("Hello")),
  }
}

// Ines looks after Ada's connections. Ruth hasn't agreed to hers. Sue has, and has answered. Una
// said no and asked to talk, and Val's invitation was closed. Sue is due to be asked again about
// Ada, and will be about Bea in a moment.
fn sample_state() -> State {
  var sample = State {}
  sample.connections.insert("1", between("ada", "ruth", "ines"))
  sample.connections.insert("open", agreed())
  sample.answers.insert(("open", "sue"), answer_by("sue"))
  sample.reminders.insert(("open", "sue"), Moment.epoch())
  sample.drafts.insert(("open", "ada"), Private("ada", SavedDraft { words: "Dear" }))
  sample.letters.insert(("open", "sue", 1), letter_by("ada", "sue"))
  sample.connections.insert("later", Connection { ..agreed(), adoptee: party("bea") })
  sample.answers.insert(("later", "sue"), answer_by("sue"))
  sample.reminders.insert(("later", "sue"), Moment.epoch() + 1ms)
  sample.connections.insert("ended", ended())

  var declined = between("ada", "una", "ines")
  (declined.relative.left_at, declined.relative.asked_to_talk_at) = (Moment.epoch(), Moment.epoch())
  sample.connections.insert("declined", declined)
  withdrawn = Connection { ..between("ada", "val", "ines"), closed_at: Moment.epoch() }
  sample.connections.insert("withdrawn", withdrawn)
  sample.connections.insert("orphaned", between("cy", "dee", "demoted"))
  sample
}

// Returns the name of the rule that stops `user_id` from making this edit, if one does. Ines and
// Omar are intermediaries.
fn broken_by(user_id: Str, make_edit: fn(edit State)) -> Text? {
  broken_in(sample_state(), user_id, make_edit)
}

fn broken_in(before: State, user_id: Str, make_edit: fn(edit State)) -> Text? {
  role: Role = match user_id {
    "admin" => :admin
    "ines" | "omar" => :intermediary
    else => :member
  }

  var after = copy before, tx = saved_state.fake_tx(user_id, Moment.epoch(), role.rank())
  make_edit(edit after)
  saved_state.run_rules(before, after, edit tx)
  tx.broken_rule.map(broken => "{broken.text()}")
}

test "only staff set someone else's name, and only before they join" {
  rule = "only staff set someone else's name, and only before they join"
  expect broken_by(each("ada", "ines"), it => it.names.put("ada", "Ada")) is none
  expect broken_by(each("", "ruth"), it => it.names.put("ada", "Ada")) == rule
  expect broken_by("ada", it => it.joined_unnamed.put("ada", true)) is none
  expect broken_by("ines", it => it.joined_unnamed.put("ada", true)) == rule
}

test "only an intermediary sets up a connection" {
  rule = "only an intermediary sets up a connection"
  expect broken_by("ines", it => it.connections.put("2", between("ada", "sam", "ines"))) is none
  expect broken_by("omar", it => it.connections.put("2", between("ada", "sam", "ines"))) == rule
  expect broken_by("mal", it => it.connections.put("2", between("ada", "sam", "mal"))) == rule
}

test "the two people in a connection never change" {
  rule = "the two people in a connection never change"
  expect broken_by("ines", it => it.connections.put("1", between("ada", "sam", "ines"))) == rule
  expect broken_by("ines", it => it.connections.put("1", between("sam", "ruth", "ines"))) == rule
  expect broken_by("ines", it => it.connections.remove("1")) == rule
}

test "nobody both looks after connections and takes part in one" {
  added = each(
    between("ines", "sam", "omar"),
    between("sam", "ines", "omar"),
    between("sam", "omar", "omar"),
  )
  expect broken_by("omar", it => it.connections.put("2", added))
    == "nobody both looks after connections and takes part in one"
}

test "only the relative can agree to take part" {
  accepted = Connection { ..between("ada", "ruth", "ines"), agreed_at: Moment.epoch() }
  expect broken_by("ruth", it => it.connections.put("1", accepted)) is none
  expect broken_by(each("ada", "ines"), it => it.connections.put("1", accepted))
    == "only the relative can agree to take part"
}

test "nobody answers for someone else" {
  rule = "nobody answers for someone else"
  expect broken_by("ada", it => it.answers.put(("open", "ada"), answer_by("ada"))) is none
  expect broken_by(each("sue", "ines"), it => it.answers.put(("open", "ada"), answer_by("ada")))
    == rule
  expect broken_by("ada", it => it.answers.put(("open", "ada"), answer_by("sue"))) == rule
}

// That an admin can erase the answers of an account that they disable is in people.tests.
test "someone else's answer is only erased by closing or disabling" {
  expect broken_by("sue", it => it.answers.remove(("open", "sue"))) is none
  expect broken_by(each("ada", "ines", "omar", "admin"), it => it.answers.remove(("open", "sue")))
    == "someone else's answer is only erased by closing or disabling"
  expect broken_by("ines", it => {
    it.connections.put("open", Connection { ..agreed(), closed_at: Moment.epoch() })
    it.answers.remove(("open", "sue"))
  }) is none
}

test "nobody sets when someone else is asked again" {
  expect broken_by("sue", it => it.reminders.put(("open", "sue"), Moment.epoch() + 1h)) is none
  expect broken_by(
    each("ada", "ines"),
    it => it.reminders.put(("open", "sue"), Moment.epoch() + 1h),
  ) == "nobody sets when someone else is asked again"
}

test "nobody stops someone else being asked again" {
  rule = "nobody stops someone else being asked again"
  due: (Text, Text) = ("open", "sue")
  not_due: (Text, Text) = ("later", "sue")
  expect broken_by("sue", it => it.reminders.remove(not_due)) is none
  expect broken_by("", it => it.reminders.remove(due)) is none
  expect broken_by("", it => it.reminders.remove(not_due)) == rule
  expect broken_by(
    each("ada", "bea", "ines", "admin"),
    it => it.reminders.remove(each(due, not_due)),
  ) == rule
}

test "someone else's form is only put out of date by erasing their answer" {
  rule = "someone else's form is only put out of date by erasing their answer"
  key: (Text, Text) = ("open", "ada")
  expect broken_by("ada", it => it.blank_revisions.put(key, 1)) is none
  expect broken_by(each("", "sue", "ines", "admin"), it => it.blank_revisions.put(key, 1)) == rule

  var stepped_back = sample_state()
  stepped_back.blank_revisions.put(key, 1)
  expect broken_in(stepped_back, "ada", it => it.blank_revisions.remove(key)) == rule
}

test "a lapse is noticed when it comes" {
  (rule, user_id) = ("a lapse is noticed when it comes", each("", "ada", "sue"))
  key: (Text, Text) = ("open", "sue")
  lapses_at = answer_by("sue").lapses_at
  expect broken_by(user_id, it => it.lapses.put(key, lapses_at)) is none
  expect broken_by(user_id, it => it.lapses.put(key, lapses_at + 1ms * each(-1, 1))) == rule

  var before = sample_state()
  before.lapses.put(key, Moment.epoch())
  expect broken_in(before, user_id, it => it.lapses.remove(key)) is none
  before.lapses.put(key, Moment.epoch() + 1ms)
  expect broken_in(before, user_id, it => it.lapses.remove(key)) == rule
}

test "only those who are taking part can answer" {
  (id, person) =
    each(("1", "ada"), ("1", "ruth"), ("open", "ruth"), ("missing", "ada"), ("ended", "bea"))
  expect broken_by(person, it => it.answers.put((id, person), answer_by(person)))
    == "only those who are taking part can answer"
}

test "no answer lasts more than a year" {
  expect broken_by("ada", it => it.answers.put(("open", "ada"), answer_by("ada", 24h * 365)))
    is none
  expect broken_by("ada", it => it.answers.put(("open", "ada"), answer_by("ada", 24h * 367)))
    == "no answer lasts more than a year"
}

test "no outsider changes a connection" {
  edited = Connection { ..agreed(), relationship: "Aunt" }
  expect broken_by("ines", it => it.connections.put("open", edited)) is none
  expect broken_by(each("omar", "ruth", "admin"), it => it.connections.put("open", edited))
    == "no outsider changes a connection"

  moved = Connection { ..agreed(), intermediary_id: "omar" }
  expect broken_by("admin", it => it.connections.put("open", moved)) is none
  expect broken_by(each("omar", "ines", "sue"), it => it.connections.put("open", moved))
    == "no outsider changes a connection"
}

test "leaving and closing can't be undone" {
  var undone = ended()
  match each(0..3) {
    0 => undone.closed_at = none
    1 => undone.adoptee.left_at = none
    else => undone.relative.left_at = none
  }

  expect broken_by("ines", it => it.connections.put("ended", undone))
    == "leaving and closing can't be undone"
}

test "leaving and closing erase answers" {
  var over = agreed()
  ender = each("ines", "sue")
  if ender == "ines" {
    over.closed_at = Moment.epoch()
  } else {
    over.relative.left_at = Moment.epoch()
  }

  expect broken_by(ender, it => it.connections.put("open", over))
    == "leaving and closing erase answers"
}

// The rule that stops `user_id` from editing a connection in this way, if one does.
fn edit_broken_by(user_id: Str, id: Str, make_edit: fn(edit Connection)) -> Text? {
  broken_by(user_id, it => { expect it.connections.update(id, make_edit) })
}

test "nobody agrees after a no or a closing" {
  (relative, id) = each(("una", "declined"), ("val", "withdrawn"))
  expect edit_broken_by(relative, id, it => { it.agreed_at = Moment.epoch() })
    == "nobody agrees after a no or a closing"
}

test "nobody leaves or asks to talk for someone else" {
  rule = "nobody leaves or asks to talk for someone else"
  (side, person, other) = each((Side.adoptee, "ada", "ruth"), (Side.relative, "ruth", "ada"))
  var spoken = between("ada", "ruth", "ines")
  if each(true, false) {
    spoken.party(side).left_at = Moment.epoch()
  } else {
    spoken.party(side).asked_to_talk_at = Moment.epoch()
  }

  expect broken_by(person, it => it.connections.put("1", spoken)) is none
  expect broken_by(each(other, "ines"), it => it.connections.put("1", spoken)) == rule

  spoken.party(side).id = "sam"
  expect broken_by("ines", it => it.connections.put("2", spoken)) == rule
}

test "only its intermediary notes a conversation, at the time" {
  rule = "only its intermediary notes a conversation, at the time"
  (side, now) = (each(Side.adoptee, Side.relative), Moment.epoch())
  expect edit_broken_by("ines", "open", it => { it.party(side).talked_at = now }) is none
  expect edit_broken_by(each("ada", "sue"), "open", it => { it.party(side).talked_at = now })
    == rule
  expect edit_broken_by("ines", "open", it => { it.party(side).talked_at = now + 1ms }) == rule
}

test "only a conversation settles a request to talk" {
  expect edit_broken_by(each("ada", "una", "ines"), "declined", it => {
    it.relative.asked_to_talk_at = none
  }) == "only its intermediary notes a conversation, at the time"

  expect edit_broken_by("ines", "declined", it => {
    (it.relative.asked_to_talk_at, it.relative.talked_at) = (none, Moment.epoch())
  }) is none
}

test "only its intermediary closes a connection" {
  rule = "only its intermediary closes a connection"
  expect edit_broken_by("ines", "1", it => { it.closed_at = Moment.epoch() }) is none
  expect edit_broken_by(each("ada", "ruth"), "1", it => { it.closed_at = Moment.epoch() }) == rule
  expect edit_broken_by("demoted", "orphaned", it => { it.closed_at = Moment.epoch() }) == rule
}

test "only its intermediary changes a connection's details" {
  var edited = agreed()
  match each(0..6) {
    0 => edited.adoptee.name = "Ada Lee"
    1 => edited.relative.name = "Sue Lee"
    2 => edited.adoptee.email = "lee@example.com"
    3 => edited.relative.email = "lee@example.com"
    4 => edited.relationship = "Aunt"
    else => edited.set_up_at = Moment.epoch() + 1h
  }

  expect broken_by("ines", it => it.connections.put("open", edited)) is none
  expect broken_by(each("ada", "sue"), it => it.connections.put("open", edited))
    == "only its intermediary changes a connection's details"
}

test "nobody turns someone else's emails on or off" {
  expect broken_by("ada", it => it.wants_no_mail.put("ada", true)) is none
  expect broken_by("ines", it => it.wants_no_mail.put("ada", true))
    == "nobody turns someone else's emails on or off"
}

// These accounts don't exist. That real ones are recorded is in concerns.tests.
test "an account is only recorded as disabled or enabled when it is" {
  change = each(AccountChange.disabled(Moment.epoch()), AccountChange.enabled(Moment.epoch()))
  expect broken_by(each("admin", "ada", ""), it => it.account_changes.put("sue", change))
    == "an account is only recorded as disabled or enabled when it is"
}

// ## Letters

test "nobody changes someone else's draft" {
  rule = "nobody changes someone else's draft"
  changed = SavedDraft { words: "Dear Sue," }
  expect broken_by("ada", it => it.drafts.put(("open", "ada"), Private("ada", changed))) is none
  expect broken_by("ada", it => it.drafts.put(("open", "ada"), Private("sue", changed))) == rule

  other = each("sue", "ines", "admin", "")
  expect broken_by(other, it => it.drafts.put(("open", "ada"), Private("ada", changed))) == rule
  expect broken_by(other, it => it.drafts.remove(("open", "ada"))) == rule
}

fn at_levels(adas: Level, sues: Level) -> State {
  var sample = sample_state()
  for (person_id, level) in [("ada", adas), ("sue", sues)] {
    choice = Private(person_id, Choice { ..answer.first_choice(), level })
    sample.answers.put(("open", person_id), Answer { ..answer_by(person_id), choice })
  }

  sample
}

// Makes `sent` the second letter between Ada and Sue, in the hands of its words' owner.
fn post(edit db: State, sent: Letter) {
  db.letters.put(("open", sent.words.owner, 2), sent)
  db.last_letters.put("open", LastLetter {
    number: 2,
    writer_id: sent.writer_id,
    sent_at: sent.sent_at,
  })
}

test "a letter only goes while both people welcome letters" {
  rule = "a letter only goes while both people welcome letters"
  (adas, sues) = (each(Level.all), each(Level.all))
  broken = broken_in(at_levels(adas, sues), "ada", it => post(edit it, letter_by("ada", "sue")))
  expect if adas is :quiet or sues is :quiet { broken == rule } else { broken is none }

  var before = at_levels(:calls, :calls)
  expect broken_in(before, "ines", it => post(edit it, letter_by("ines", "sue"))) == rule
  expect broken_in(before, "ada", it => post(edit it, letter_by("ada", "ines"))) == rule

  silent: (Text, Text) = ("open", each("ada", "sue"))
  expect before.answers.update(silent, it => { it.lapses_at = Moment.epoch() })
  expect broken_in(before, "ada", it => post(edit it, letter_by("ada", "sue"))) == rule
  before.answers.remove(silent)
  expect broken_in(before, "ada", it => post(edit it, letter_by("ada", "sue"))) == rule
}

test "nobody writes in someone else's name" {
  forged = each(letter_by("sue", "sue"), letter_by("sue", "ada"), Letter {
    ..letter_by("ada", "sue"),
    sent_at: Moment.epoch() - 1h,
  })

  expect broken_in(at_levels(:letters, :letters), "ada", it => post(edit it, forged))
    == "nobody writes in someone else's name"
}

test "a copy of a letter is only opened or removed, and by its holder" {
  rule = "a copy of a letter is only opened or removed, and by its holder"
  key: LetterKey = ("open", "sue", 1)
  opened = Letter { ..letter_by("ada", "sue"), is_sealed: false }
  expect broken_by("sue", it => it.letters.put(key, opened)) is none
  expect broken_by("sue", it => it.letters.remove(key)) is none

  reworded = Letter { ..opened, words: Private("sue", Words("Goodbye")) }
  expect broken_by("sue", it => it.letters.put(key, reworded)) == rule
  other = each("ada", "ines", "admin", "")
  expect broken_by(other, it => it.letters.put(key, opened)) == rule
  expect broken_by(other, it => it.letters.remove(key)) == rule
}

fn after_a_letter(writer_id: Str, ago: Duration, number: Int = 1) -> State {
  var sample = at_levels(:letters, :letters)
  sample.last_letters.put("open", LastLetter { number, writer_id, sent_at: Moment.epoch() - ago })
  sample
}

test "a second letter waits for a reply, or for seven days" {
  rule = "a second letter waits for a reply, or for seven days"
  (sent, week) = (letter_by("ada", "sue"), 24h * 7)
  expect broken_in(after_a_letter("sue", 0s), "ada", it => post(edit it, sent)) is none
  expect broken_in(after_a_letter("ada", week), "ada", it => post(edit it, sent)) is none
  expect broken_in(after_a_letter("ada", week - 1ms), "ada", it => post(edit it, sent)) == rule

  // Nor does a letter reuse a number, or go without starting a wait.
  expect broken_in(after_a_letter("sue", 0s, number: 2), "ada", it => post(edit it, sent)) == rule
  expect broken_in(after_a_letter("sue", 0s), "ada", it => it.letters.put(("open", "sue", 2), sent))
    == rule
}

test "only a letter changes a wait" {
  (rule, before) = ("only a letter changes a wait", after_a_letter("ada", 1h))
  user_id = each("ada", "sue", "ines")
  replied = LastLetter { number: each(1, 2), writer_id: "sue", sent_at: Moment.epoch() }
  expect broken_in(before, user_id, it => it.last_letters.remove("open")) == rule
  expect broken_in(before, user_id, it => it.last_letters.put("open", replied)) == rule
}

test "a letter or a draft is only saved while there's room" {
  (rule, taken) = ("a letter or a draft is only saved while there's room", each(99, 100, 101))
  var before = at_levels(:letters, :letters)
  before.room = Room { taken, limit: 100 }
  expected: Text? = if taken < 100 { none } else { rule }
  (draft, blank) = (Private("ada", SavedDraft { words: "D" }), Private("ada", SavedDraft {}))
  expect broken_in(before, "ada", it => post(edit it, letter_by("ada", "sue"))) == expected
  expect broken_in(before, "ada", it => it.drafts.put(("open", "ada"), draft)) == expected
  expect broken_in(before, "ada", it => it.drafts.put(("open", "ada"), blank)) is none
  expect broken_in(before, "sue", it => it.letters.remove(("open", "sue", 1))) is none
}

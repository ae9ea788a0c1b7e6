// What the scenes share. A helper whose name ends in "ing" only builds the call that the page would
// make just now, so that a test can send it late, twice or as someone else.
import calls { Edit, ExportCall, Seen }
import test_tabs { BrowserTab, css }
import server/scenarios {
  Checkpoint, TestClient, anonymous, as_user, becomes_true, checkpoint, last_as_reply, wait,
}
import ../share/levels { Interval, Level }
import ./account { UserName }
import ./answer { Choice, Reassurance }
import ./caseload
import ./check_ins
import ./concerns { Reason }
import ./connections
import ./introductions { Introduction, KnownAs, Names, Person, Relationship }
import ./letters { Writing }
import ./people
import ./reset
import ./roles { Role }

// ## Accounts

pub fn address_of(name: Str) -> Text { "{name.lower_ascii()}@example.com" }

// The settings in `play` add an admin, who is `signed_in("admin")`.
pub fn signed_in(name: Str) -> TestClient {
  signing_in = Server.account.sign_in("{name}@example.com", "a-password")
  as_user(name).with_login(anonymous().post_call(signing_in))
}

pub fn sign_in_by_form(tab: BrowserTab, name: Str, password: Str) {
  tab.type("Email", "{name}@example.com")
  tab.type("Password", password)
  tab.click("Sign in")
}

// Chooses a password by the newest mail that they've been sent, and signs in.
pub fn join(name: Str, since: Checkpoint) -> TestClient {
  anonymous().send(Server.reset.set_password(mailed_code(name, since), "a-password"))
  signed_in(name)
}

// Returns someone whom the admin has invited, and their account's id.
pub fn invited(name: Str, role: Role = :member) -> (TestClient, Text) {
  (admin, since) = (signed_in("admin"), checkpoint())
  admin.send(Server.people.invite(name, address_of(name), role))
  (join(name, since), id_of(admin, name))
}

pub fn intermediary(name: Str) -> TestClient { invited(name, :intermediary).0 }

pub fn id_of(staff: TestClient, name: Str) -> Text {
  everyone = staff.send(Server.people.list())
  copy (everyone.first_where(it => it.email == address_of(name)) else panic("not listed")).id
}

pub fn set_account_disabled(name: Str, is_disabled: Bool) {
  admin = signed_in("admin")
  admin.send(Server.people.set_disabled(id_of(admin, name), is_disabled))
}

pub fn renaming(person: TestClient, name: UserName) -> ExportCall<UserName?> {
  shown = person.send(Server.account.my_name()) catch _ { none }
  Server.account.rename(Edit.of(shown, name))
}

// ## Emails

// Returns the code in the newest mail to them, which starts with a link that ends in it.
pub fn mailed_code(name: Str, since: Checkpoint) -> Text {
  to_them: Text = "MAIL {address_of(name)}"
  expect becomes_true(20s, () => not since.outgoing_calls(to_them).is_empty())
  line = copy last_as_reply(since.outgoing_calls(to_them)).body.lines()[0]
  Text(line.cut('#').1 else line)
}

// Starts counting emails, once those that are on their way have gone.
pub fn from_now() -> Checkpoint {
  wait(1m)
  checkpoint()
}

// How many emails each of Ada, Ruth and Ines has been sent.
pub fn mails(since: Checkpoint) -> List<Int> {
  wait(1m)
  ["Ada", "Ruth", "Ines"].map(name => Int(since.outgoing_calls("MAIL {address_of(name)}").size))
}

// ## A family

// The people in most scenes. Ines looks after connection `id`, between Ada and her mother Ruth.
pub data Family { ines: TestClient, ada: TestClient, ruth: TestClient, id: Text }

// Ruth hasn't agreed yet.
pub fn introduced() -> Family {
  (ines, ada, ruth) = (intermediary("Ines"), invited("Ada").0, invited("Ruth").0)
  id = ines.send(introducing("Ada", "Ruth"))
  Family { ines, ada, ruth, id }
}

pub fn connected() -> Family {
  family = introduced()
  family.ruth.send(Server.connections.agree(family.id))
  family
}

// Ruth has chosen letters for a month, and Ada calls.
pub fn at_letters() -> Family {
  family = connected()
  choose(family.ruth, family.id, :letters)
  choose(family.ada, family.id, :calls)
  family
}

// Connects another relative to Ada, and returns them and that connection's id.
pub fn Family.add_relative(self, name: Str) -> (TestClient, Text) {
  (relative, id) = (invited(name).0, @ines.send(introducing("Ada", name)))
  relative.send(Server.connections.agree(id))
  (relative, id)
}

// ## What an intermediary does

// `adoptee` and `relative` say whose addresses are given. Each is known by that name too, unless
// another is given.
pub fn introducing(
  adoptee: Str,
  relative: Str,
  relationship: Relationship = "Birth mother",
  adoptee_name: KnownAs? = none,
  relative_name: KnownAs? = none,
) -> ExportCall<Text> {
  Server.introductions.set_up(Introduction {
    adoptee: Person { name: adoptee_name else KnownAs(adoptee), email: address_of(adoptee) },
    relative: Person { name: relative_name else KnownAs(relative), email: address_of(relative) },
    relationship,
  })
}

// Whatever isn't given stays as it is.
pub fn changing_names(
  ines: TestClient,
  id: Str,
  adoptee: KnownAs? = none,
  relative: KnownAs? = none,
  relationship: Relationship? = none,
) -> ExportCall<Names> {
  shown = ines.send(Server.introductions.names(id))
  Server.introductions.rename(id, Edit.of(shown, Names {
    adoptee: adoptee else shown.adoptee,
    relative: relative else shown.relative,
    relationship: relationship else shown.relationship,
  }))
}

pub fn closing(ines: TestClient, id: Str) -> ExportCall<()> {
  Server.caseload.close(Seen.of(ines.send(Server.caseload.one(id))))
}

pub fn close_case(ines: TestClient, id: Str) { ines.send(closing(ines, id)) }

// Why Ines should talk to Ada, and to Ruth, in a scene where each has one reason at most.
pub fn reasons(family: Family) -> (Reason?, Reason?) {
  shown = family.ines.send(Server.caseload.one(family.id))
  expect shown.adoptee.concerns.size <= 1 and shown.relative.concerns.size <= 1
  (shown.adoptee.concerns.first()?.reason, shown.relative.concerns.first()?.reason)
}

pub fn talk_to_ruth(family: Family) {
  seen = Seen.of(family.ines.send(Server.caseload.one(family.id)).relative.concerns)
  family.ines.send(Server.caseload.note_conversation(family.id, :relative, seen))
}

// ## Checking in

pub fn choosing(
  person: TestClient,
  id: Str,
  level: Level,
  ask_again: Interval = :month,
  reassurance: Reassurance = "",
) -> ExportCall<Choice> {
  began_from = person.send(Server.check_ins.latest(id))
  Server.check_ins.check_in(id, Edit.of(began_from, Choice { level, ask_again, reassurance }))
}

pub fn choose(
  person: TestClient,
  id: Str,
  level: Level,
  ask_again: Interval = :month,
  reassurance: Reassurance = "",
) {
  _ = person.send(choosing(person, id, level, ask_again, reassurance))
}

// The level that Ada is shown, which has to be the one that Ruth is.
pub fn shared_by(family: Family) -> Level {
  level = family.ada.send(Server.connections.one(family.id)).shared_level
  expect family.ruth.send(Server.connections.one(family.id)).shared_level == level
  level
}

// ## Letters

// What this person's screen would send if they opened it now, and typed these words.
fn typing(person: TestClient, id: Str, words: Str) -> Writing {
  Writing { words, revision: person.send(Server.letters.draft(id)).revision }
}

pub fn saving(person: TestClient, id: Str, words: Str) -> ExportCall<()> {
  Server.letters.save_draft(id, typing(person, id, words))
}

pub fn draft_of(person: TestClient, id: Str) -> Text { person.send(Server.letters.draft(id)).words }

pub fn sending(person: TestClient, id: Str, words: Str) -> ExportCall<()> {
  Server.letters.send(id, typing(person, id, words))
}

pub fn write(person: TestClient, id: Str, words: Str) { person.send(sending(person, id, words)) }

// The words of each letter that they have, newest first, or "sealed".
pub fn letters_of(person: TestClient, id: Str) -> List<Text> {
  person.send(Server.letters.list(id, true)).envelopes.map(it => {
    if it.is_sealed { "sealed" } else { person.send(Server.letters.read(id, it.number)) }
  })
}

pub const quiet_refusal = "It's quiet for now, so this hasn't been sent."

// The label of the box in which a letter is written.
pub const box = "Your letter"

pub fn send_from(tab: BrowserTab) {
  for button in ["Send", "Send it"] { tab.click(button) }
}

pub fn envelopes(tab: BrowserTab) -> List<Text> { tab.texts(css(".envelope :is(strong, small)")) }

// ## Comparing two worlds

// two_worlds can't make up the arguments for these by itself.
pub fn try_unguessed_calls(outsiders: [TestClient], id: Str) {
  for outsider in outsiders {
    _ = outsider.post_call(Server.caseload.note_conversation(id, :relative, Seen.of([])))
    _ = outsider.post_call(renaming(outsider, "Someone"))
  }
}

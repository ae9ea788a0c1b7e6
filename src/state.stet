// What the server saves, and the rules that every change follows.

// Who may see and do what.
part access
part letter_access
part staff_access

part falls    // Who is emailed when an answer changes.
part forms    // When a check-in form goes out of date.
part names    // What an account is called.
part room     // How much room letters may take.
part rules    // The tests behind `State.rules`.
part upgrade  // Mending older data.

// These hold only proofs.
part check_in_promises
part fall_promises
part letter_promises
part promises
part proof_helpers
part proof_writes
part reserve_promises
part secrets
part sight
part staff_promises

import calls { Edit, Seen }
import runtime
import unicode
import server/backend { Now, Staff, User }
import server/jobs
import server/members
import server/private_rows { Private }
import server/rules
import server/saved_state { Tx }
import server/store
import ../share/letter_text { Words }
import ../share/levels { Interval, Level }
import ./account_change { AccountChange }
import ./answer { Answer, Choice }
import ./pace { Welcome }
import ./caseload { Case, CasePerson }
import ./check_ins
import ./concerns
import ./connections { MyConnection }
import ./connection { Connection, KnownAs, Party, Relationship, Side }
import ./letter { LastLetter, Letter, SavedDraft }
import ./letters { Letters, Writing }
import ./nudges
import ./people
import ./roles { Role }

// A form shows the message that follows the `where`.
pub type UserName = Text
  where not it.is_blank() and it.char_count() <= 100, "Enter a name of up to 100 characters."

pub data ConnectionIndexes {
  person: store.Index<Text>,
  intermediary: store.Index<Text>,
  pair: store.Index<(Text, Text)>,
}

pub ConnectionIndexes is store.Indexes<Text, Connection> {
  fn add_keys(edit self, _id: Text, saved: Connection) {
    @person.add(saved.adoptee.id)
    @person.add(saved.relative.id)
    @intermediary.add(saved.intermediary_id)
    if saved.closed_at is none {
      @pair.add_unique(connection.pair(saved.adoptee.id, saved.relative.id))
    }
  }
}

pub data ReminderIndexes { due: store.Due }

pub ReminderIndexes is store.Indexes<(Text, Text), Moment> {
  fn add_keys(edit self, _key: (Text, Text), at: Moment) { @due.add(at) }
}

pub data LapseIndexes { due: store.Due }

pub LapseIndexes is store.Indexes<(Text, Text), Moment> {
  fn add_keys(edit self, _key: (Text, Text), at: Moment) { @due.add(at) }
}

// A connection, the person whose copy it is, and the letter's number.
pub type LetterKey = (Text, Text, Int)

pub data LetterIndexes { sealed: store.Index<(Text, Text)> }

pub LetterIndexes is store.Indexes<LetterKey, Letter> {
  fn add_keys(edit self, key: LetterKey, saved: Letter) {
    if saved.is_sealed { @sealed.add((key.0, key.1)) }
  }
}

// A table that isn't `pub` can only be reached through this module.
pub type State {
  pub names: store.Table<Text, UserName> = store.Table(),      // by account id
  joined_unnamed: store.Table<Text, Bool> = store.Table(),     // by account id
  pub wants_no_mail: store.Table<Text, Bool> = store.Table(),  // by account id
  connections: store.Table<Text, Connection, store.InMemory, ConnectionIndexes> = store.Table(),
  answers: store.Table<(Text, Text), Answer> = store.Table(),  // by connection and person

  // The revision of the check-in form while someone has no answer, under the same key (forms.stet).
  blank_revisions: store.Table<(Text, Text), u64> = store.Table(),

  // When to ask again, under the same key as the answer. It's removed when that time comes.
  reminders: store.Table<(Text, Text), Moment, store.InMemory, ReminderIndexes> = store.Table(),

  // When each answer lapses, under the same key. It's removed once that has been noticed.
  lapses: store.Table<(Text, Text), Moment, store.InMemory, LapseIndexes> = store.Table(),

  // By account id. One that has never been disabled has no row.
  account_changes: store.Table<Text, AccountChange> = store.Table(),

  drafts: store.Table<(Text, Text), Private<SavedDraft>> = store.Table(),  // as answers are
  letters: store.Table<LetterKey, Letter, store.InMemory, LetterIndexes> = store.Table(),
  last_letters: store.Table<Text, LastLetter> = store.Table(),  // by connection

  room: Room = Room {},
  version: Int = 0,  // See upgrade.stet.
}

pub State is store.Tables

pub const database = saved_state.Database<State>.new()

// Users sign in with an email address that they've shown is theirs. Their session is in a cookie.
pub const store_options: saved_state.Options = saved_state.Options {
  members: members.Options {
    token_transport: :cookie,
    names: :confirmed_emails,
    top_role: Role.admin.rank(),  // So that an admin who leaves can be removed by another.
  },
}

pub State is saved_state.Stored {
  keeps_members = true
  keeps_jobs = true
  staff_role = Role.intermediary.rank()  // The lowest rank for an export that takes `Staff`.

  fn add_to_change(before: State, edit after: State, edit _tx: Tx) {
    after.count_room_taken_since(before)
  }

  // This runs after every change, whichever mutation or job made it. If a rule is broken, nothing
  // is saved. Each `proved require` has `stet prove` show that no change can break that rule.
  // rules.stet has each rule's test, under the same headings.
  fn rules(before: State, after: State, edit tx: Tx) {
    // A new table won't compile until it's listed here. Give it a rule, or write `name: _`.
    State {
      names: _,
      joined_unnamed: _,
      wants_no_mail: _,
      connections: _,
      answers: _,
      blank_revisions: _,
      reminders: _,
      lapses: _,
      account_changes: _,
      drafts: _,
      letters: _,
      last_letters: _,
      room: _,
      version: _,
    } = after

    // ## Accounts

    tx.guard_rule(
      "only staff set someone else's name, and only before they join",
      is_own_name(before, after, tx),
    )

    tx.guard_rule(
      "nobody turns someone else's emails on or off",
      is_own_mail_setting(before, after, tx),
    )

    kept_accounts = tx.keeps_rule(
      "an account is only recorded as disabled or enabled when it is",
      is_true_of_account(before, after, tx),
    )
    proved require kept_accounts

    // ## Connections

    kept_set_up = tx.keeps_rule(
      "only an intermediary sets up a connection",
      is_set_up_by_staff(before, after, tx),
    )
    proved require kept_set_up

    kept_people =
      tx.keeps_rule("the two people in a connection never change", keeps_its_people(before, after))
    proved require kept_people

    kept_outsiders =
      tx.keeps_rule("no outsider changes a connection", is_changed_from_within(before, after, tx))
    proved require kept_outsiders

    kept_consent = tx.keeps_rule(
      "only the relative can agree to take part",
      is_agreed_by_relative(before, after, tx),
    )
    proved require kept_consent

    kept_refusal =
      tx.keeps_rule("nobody agrees after a no or a closing", is_agreed_while_invited(before, after))
    proved require kept_refusal

    kept_endings =
      tx.keeps_rule("leaving and closing can't be undone", keeps_endings(before, after))
    proved require kept_endings

    kept_own_voice = tx.keeps_rule(
      "nobody leaves or asks to talk for someone else",
      speaks_for_themselves(before, after, tx),
    )
    proved require kept_own_voice

    kept_talks = tx.keeps_rule(
      "only its intermediary notes a conversation, at the time",
      is_talk_noted_by_intermediary(before, after, tx),
    )
    proved require kept_talks

    kept_closing = tx.keeps_rule(
      "only its intermediary closes a connection",
      is_closed_by_intermediary(before, after, tx),
    )
    proved require kept_closing

    kept_details = tx.keeps_rule(
      "only its intermediary changes a connection's details",
      is_described_by_intermediary(before, after, tx),
    )
    proved require kept_details

    tx.guard_rule(
      "nobody both looks after connections and takes part in one",
      keeps_roles_apart(before, after),
    )

    // ## Answers and forms

    kept_erased = tx.keeps_rule("leaving and closing erase answers", erases_answers(before, after))
    proved require kept_erased

    kept_answers =
      tx.keeps_rule("nobody answers for someone else", is_own_answer(before, after, tx))
    proved require kept_answers

    kept_from_erasing = tx.keeps_rule(
      "someone else's answer is only erased by closing or disabling",
      is_erased_with_cause(before, after, tx),
    )
    proved require kept_from_erasing

    kept_forms = tx.keeps_rule(
      "someone else's form is only put out of date by erasing their answer",
      is_own_blank_form(before, after, tx),
    )
    proved require kept_forms

    kept_waiting =
      tx.keeps_rule("only those who are taking part can answer", is_answer_invited(before, after))
    proved require kept_waiting

    kept_year =
      tx.keeps_rule("no answer lasts more than a year", lapses_within_a_year(before, after, tx))
    proved require kept_year

    // ## Reminders and lapses

    kept_reminders = tx.keeps_rule(
      "nobody sets when someone else is asked again",
      is_own_reminder(before, after, tx),
    )
    proved require kept_reminders

    kept_from_removing = tx.keeps_rule(
      "nobody stops someone else being asked again",
      is_reminder_removed_with_cause(before, after, tx),
    )
    proved require kept_from_removing

    kept_lapses =
      tx.keeps_rule("a lapse is noticed when it comes", is_lapse_kept_to_time(before, after, tx))
    proved require kept_lapses

    // ## Letters and drafts

    kept_drafts =
      tx.keeps_rule("nobody changes someone else's draft", is_own_draft(before, after, tx))
    proved require kept_drafts

    kept_welcome = tx.keeps_rule(
      "a letter only goes while both people welcome letters",
      is_letter_welcome(before, after, tx),
    )
    proved require kept_welcome

    kept_room = tx.keeps_rule(
      "a letter or a draft is only saved while there's room",
      is_saved_with_room(before, after),
    )
    proved require kept_room

    kept_signatures =
      tx.keeps_rule("nobody writes in someone else's name", is_in_own_name(before, after, tx))
    proved require kept_signatures

    kept_copies = tx.keeps_rule(
      "a copy of a letter is only opened or removed, and by its holder",
      is_own_copy(before, after, tx),
    )
    proved require kept_copies

    kept_wait = tx.keeps_rule(
      "a second letter waits for a reply, or for seven days",
      is_sent_in_turn(before, after, tx),
    )
    proved require kept_wait

    kept_turns =
      tx.keeps_rule("only a letter changes a wait", is_turn_taken_by_letter(before, after, tx))
    proved require kept_turns
  }
}

// The one email that tells someone to come and look. It's the same whatever has happened, and has
// no names in it, since a mailbox may be shared with family who don't know.
import error
import smtp
import server/backend { Tx, User }
import server/jobs
import server/mail
import server/password_reset
import ./mail_settings
import ./roles { Role }
import ./state { database, State }

// A job holds only the id of the person to write to.
data Nudges {}
Nudges is jobs.Queue { name = "nudges" }

pub fn queue(db: State, edit tx: Tx, person_id: Str) {
  claim if not db.wants_no_mail.has(person_id) { jobs.Queue.add(owner: person_id) called }
  claim jobs.Queue.add.calls.size == if db.wants_no_mail.has(person_id) { 0 } else { 1 }

  if not db.wants_no_mail.has(person_id) { Nudges {}.add(edit tx, person_id, person_id) }
}

export query are_wanted(user: User, db: State) -> Bool { not db.wants_no_mail.has(user.id) }

export mutation set_wanted(user: User, edit db: State, edit tx: Tx, is_wanted: Bool) {
  claim before jobs.Queue.remove_for(_, _, owner) { owner == user.id }

  if is_wanted {
    db.wants_no_mail.remove(user.id)
  } else {
    tx.allow_when_full()
    db.wants_no_mail.put(user.id, true)
    Nudges {}.remove_for(edit tx, user.id)  // One can wait for days if the relay is down.
  }
}

pub fn add_jobs(edit router: backend.Router) {
  router.background(() => jobs.when_due(database, db => db.reminder_times(), remind))
  router.background(() => jobs.when_due(database, db => db.lapse_times(), State.notice_lapse))
  router.background(() => Nudges {}.run(database, :one_peer, send, follow_up))
}

// `key` is a connection's id and a person's.
fn remind(edit db: State, edit tx: Tx, key: (Text, Text)) {
  claim after State.use_up_reminder(_, _, _) returned true { queue(person_id: key.1) called }

  // allow(slow-guard): It only looks up this one reminder by its key, and each is used up once.
  if db.use_up_reminder(tx, key) { queue(db, edit tx, key.1) }
}

type Outcome = done | needs_a_link

// If this fails, it's called again later.
fn send(job: jobs.Job<Text>) -> Outcome {
  // Only the site's address goes into the words, so they can't name anyone or say what happened.
  claim before mail.try_send_smtp(_, _, sent) {
    sent.sender.name == ""
      and sent.to.all(it => it.name == "")
      and sent.subject == "For when you have a moment"
      and last mail_settings.site_url() returned url
      and sent.text
        == "There's something for you to look at, whenever you're ready.\n\n{url}\n\nYou can turn these emails off there, under Account.\n"
  }

  member = database.members().get(job.value) else return :done
  if member.disabled { return :done }
  if member.invited { return :needs_a_link }
  (mailer, site_url) = (mail_settings.mailer(), mail_settings.site_url())
  address = smtp.Address.parse_international(member.name)
    else fail jobs.give_up(error.other("the address can't be written to"))

  message = smtp.Mail {
    sender: smtp.Mailbox { name: "", address: mailer.sender },
    to: [smtp.Mailbox { name: "", address }],
    subject: "For when you have a moment",
    text: "There's something for you to look at, whenever you're ready.\n\n{site_url}\n\nYou can turn these emails off there, under Account.\n",
  }

  jobs.require_sent(mail.try_send_smtp(mailer.relay, job.idempotency_key, message))
  :done
}

// Someone who has no password yet couldn't come and look, and their link may have expired, so
// they're invited again. Only an admin renews an invitation that gives a role.
fn follow_up(edit _db: State, edit tx: Tx, person_id: Text, outcome: Outcome) {
  if outcome is :done { return }
  member = tx.members.get(person_id) else return
  if member.invited and member.role == Role.member.rank() {
    password_reset.queue_code(edit tx, person_id, database)
  }
}

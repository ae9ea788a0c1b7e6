// The one email that tells someone to come and look. It's the same whatever has happened, and has
// no names in it, since a mailbox may be shared with family who don't know.
import error
import smtp
import server/backend { Tx, User }
import server/jobs
import server/mail
import ./mail_settings
import ./state { database, State }

// A job holds only the id of the person to write to.
data Nudges {}
Nudges is jobs.Queue { name = "nudges" }

pub fn queue(db: State, edit tx: Tx, person_id: Str) {
  if not db.wants_no_mail.has(person_id) { Nudges {}.add(edit tx, person_id, person_id) }
}

export query are_wanted(user: User, db: State) -> Bool { not db.wants_no_mail.has(user.id) }

export mutation set_wanted(user: User, edit db: State, is_wanted: Bool) {
  if is_wanted { db.wants_no_mail.remove(user.id) } else { db.wants_no_mail.put(user.id, true) }
}

pub fn add_jobs(edit router: backend.Router) {
  router.background(() => jobs.when_due(database, db => db.reminder_times(), remind))
  router.background(() => Nudges {}.run_calls(database, :one_peer, send))
}

// `key` is a connection's id and a person's.
fn remind(edit db: State, edit tx: Tx, key: (Text, Text)) {
  if db.use_up_reminder(key) { queue(db, edit tx, key.1) }
}

// If this fails, it's called again later.
fn send(job: jobs.Job<Text>) {
  member = database.members().get(job.value) else return
  if member.disabled or member.invited { return }
  (mailer, site_url) = (mail_settings.mailer(), mail_settings.site_url())
  address = smtp.Address.parse_international(member.name)
    else fail jobs.give_up(error.other("the address can't be written to"))

  message = smtp.Mail {
    sender: smtp.Mailbox { name: "", address: mailer.sender },
    to: [smtp.Mailbox { name: "", address }],
    subject: "For when you have a moment",
    text: "There's something for you to look at, whenever you're ready.\n\n{site_url}\n\nYou can turn these emails off there, under Account.\n",
  }

  jobs.require_sent(mail.try_send_smtp(mailer.relay, job.idempotency_key, message))
}

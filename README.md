# At the Pace We Choose

A private check-in for an adoptee and their newly found relatives. An intermediary sets up a connection with each relative, who agrees to take part. Both people say what they'd welcome for now (quiet, letters, calls or meeting) and when to be asked again. Each sees only the gentler choice, and any reassurance that the other left. The intermediary sees whose answer has lapsed, and never what anyone chose or wrote.

NOTES.md has the rules in full, and the open questions.

## Starting it
    ADMIN_EMAIL=you@example.com ADMIN_PASSWORD=… stet run --watch    # at http://127.0.0.1:8081
    stet prove && stet test

Those need Node 22.15 or later. Sign in as that admin, who is also an intermediary, and set up a connection. Everyone else comes by invitation, and `stet run` prints each email in place of sending it. The server starts with no settings too, but then has no accounts. Admins invite intermediaries under People, and can demote or disable each other.

## What's proved
These hold for any saved data, of what the server sends for one connection (src/promises.stet, src/pace.stet):
- Someone who is taking part is sent the gentler of the two choices, where a lapsed or missing answer counts as quiet, and the other's reassurance.
- Given the same reassurance, they're sent the same reply whether the other chose their level or any higher one. The same goes for whether the other chose quiet, lapsed or hasn't answered.
- A connection that they aren't in makes no difference to that reply.
- What anyone chose or wrote makes no difference to an intermediary's list, or to their view of a connection.

These hold for every change that the server can save (src/state.stet, src/rules.stet):
- Only an intermediary sets up a connection, and its two people never change. Only they and its intermediary can change it, except that an admin can hand it over.
- Only the relative can agree, and nobody answers before that, or after leaving or closing.
- Nobody gives an answer for someone else, though staff can erase one.
- Leaving and closing erase answers, and can't be undone.

The function that picks out who may need a conversation is proved to raise someone whose answer has lapsed until there has been a conversation since (src/concerns.stet). The proofs trust Stet's store and sign-in, and say nothing of how long a reply takes.

## What's only tested
- Everything on the page, and all email.
- That a check-in or a step back saves what was asked for, including from a stale screen, at the same moment as another change, or across a crash.
- That a person's list of connections, and the replies to their writes, give away no more than the proved reply does. src/access.tests compares worlds that differ only in the secret.
- That intermediaries can't see each other's connections, and that lapses reach the right one's list.
- That no answer lasts more than a year, and that nobody both looks after connections and takes part in one. Those two are checked on every change.

Whoever can read the server's data folder can read everything in it, and its log keeps erased answers for a time.

## The code
src/ is the server. Start at pace.stet, and then state.stet and access.stet. site/src/ is the page, with a file for each screen, and share/ has the levels that both use.

The page uses Stet's look, data tables, dialogs, menus, toasts, avatars and icons. It leaves widgets/combobox, since the browser's own list is enough to suggest a relationship or pick from a few colleagues. It leaves widgets/relative_time, since a date presses less than a countdown does.

## Putting it online
Stet's pages are experimental, and `stet doc KNOWN.pages` lists their known bugs.

For a hosting service, run `stet release --verify --target x86_64-linux-gnu` and then `stet deploy docker`, which adds a Dockerfile and out/backup. Ship everything in out/, and give it these settings. `stet doc DEPLOY BACKUPS` has the rest.
- HOST=0.0.0.0 serves other machines, and PORT is 8080 by default. HOSTS lists the names that people call it by, separated by commas, such as notes.example.com or a router's nas.lan or nas.fritz.box. The server refuses any other, apart from an address or a local name such as localhost.
- STET_BEHIND_PROXY=https says that a proxy in front of it handles TLS. With no proxy, as on a local network, set it to `none`. Passwords and cookies then travel unencrypted.
- DATA is the folder that it saves in, which has to be on a disk that lasts. After the first start, set DATA_THERE=1, so that it won't start empty if that disk is missing. Back it up with `out/backup --from FOLDER --to NEW_FOLDER`, and never with cp.
- ADMIN_EMAIL and ADMIN_PASSWORD add an admin. Use an address that's yours, since its mail can reset the password. If no admin can sign in, a new address adds another.
- SMTP is the mail relay's HOST:PORT, and SMTP_LOGIN is user:password@HOST if it needs a login. MAIL_FROM is the sender's address, and SITE_URL is where a mail's links lead.

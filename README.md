# At the Pace We Choose

This is a web app for an adoptee and their newly found birth relatives, who may each be ready for a different amount of contact. An intermediary sets up a private connection between the adoptee and each relative, who agrees to take part. Both people then say what they'd welcome for now (quiet, letters, calls or meeting) and when they'd like to be asked again.

Each of them sees only the gentler of the two choices, and any short reassurance that the other left. While both welcome at least letters, they can write to each other here. When the level that they share falls with one person's answer, the other is emailed to come and look. The intermediary sees whose answer has lapsed or who may need a conversation, and never what anyone chose or wrote.

NOTES.md has the rules in full, and the known limits.

## Trying it
You need Stet, and Node 22.15 or later. Start the server from this folder:

    ADMIN_EMAIL=ines@example.com ADMIN_PASSWORD=a-long-password stet run

The first build takes a minute or two, and the server is up when it prints `ready 8080`. It prints each email in that terminal in place of sending it. Nobody can join without an invitation, so those two settings add an admin, who is also an intermediary.

1. **Connect two people.** Open http://127.0.0.1:8080, and sign in with that address and password. Choose "Set up a connection". Enter Ada and ada@example.com for the adoptee, Ruth and ruth@example.com for the relative, and "Birth mother" for the relationship. Press "Set up the connection".
2. **Follow Ruth's invitation.** The terminal now shows an email for each of them, which starts like this:

       mail: not sent, to "ruth@example.com": "You're invited"
       mail:   "http://127.0.0.1:8080/reset#…"

   Open Ruth's link, without its quotes. Enter a password, such as a-long-password, and press "Set password" and then "Sign in with it". Sign in as ruth@example.com.
3. **Agree, and check in as Ruth.** Choose "Ada", and press "I agree to take part". Press "Check in", choose "Letters" and press "Save my answer". The screen shows Quiet, since Ada hasn't answered yet.
4. **Follow Ada's invitation.** When Ruth agreed, Ada was sent a new link, which ended her first. So open the last one that was printed for ada@example.com, set a password as before, and sign in as her.
5. **Check in as Ada.** Choose "Ruth", press "Check in", choose "Meeting" and press "Save my answer".
6. **See the gentler level.** Under "What you both welcome for now", Ada's screen shows Letters. Sign out, and sign in as Ruth. Hers shows Letters too, and nothing tells her that Ada chose more.

Ctrl-C stops the server. It keeps everything in the folder data/, so delete that to start afresh. An admin can invite more intermediaries under People, and admins can demote or disable each other.

## What's proved, and what's only tested
`stet prove` shows that these hold of what the server answers and saves, for any saved data:
- Two people who are taking part are each sent the gentler of their two choices, and a lapsed or missing answer counts as quiet.
- Neither can tell from a reply that the other chose something higher, or whether the other chose quiet or let their answer lapse. Someone who raises their own choice does see the level rise, as far as the other welcomes.
- A connection that someone isn't in makes no difference to what they're sent about their own, apart from the room that its letters take. So a relative isn't shown the adoptee's others.
- Someone who is taking part is never refused a step back to quiet, and a form that they opened earlier can't undo it.
- A step back or a check-in that lowers the shared level queues one email for the other person, unless they've turned emails off.
- A letter only goes while both people welcome letters, and saving a draft never sends it.
- What anyone chose or wrote makes no difference to an intermediary's list, or to a connection that they open.

Everything on the page is only tested. So are sending email, noticing a lapse or a reminder on time, managing accounts, upgrading older data, and coping with a crash or a full server. The proofs trust Stet's store and sign-in, and assume that the store can save. They don't rule out a guess from the time at which something changes. The last section, [Proofs and tests in detail](#proofs-and-tests-in-detail), has the full account.

## Putting it online
Stet's support for web pages is experimental.

For a hosting service, run `stet release --verify --target x86_64-linux-gnu` and then `stet deploy docker`, which adds a Dockerfile and out/backup. Ship everything in out/, and give it the settings below. Take a backup before an upgrade, since an earlier release may not start on upgraded data.
- HOST=0.0.0.0 serves other machines, and PORT is 8080 by default. HOSTS lists the names that people call it by, separated by commas, such as notes.example.com or a router's nas.lan or nas.fritz.box. The server refuses any other, apart from an address or a local name such as localhost.
- STET_BEHIND_PROXY=https says that a proxy in front of it handles TLS. With no proxy, as on a local network, set it to `none`. Passwords and cookies then travel unencrypted.
- DATA is the folder that it saves in, which has to be on a disk that lasts. After the first start, set DATA_THERE=1, so that it won't start empty if that disk is missing. Back it up with `out/backup --from FOLDER --to NEW_FOLDER`, and never with cp.
- STET_MEMORY is how much memory it may use. Letters and drafts are kept there, and together may take a third of it. Each of a letter's two copies counts as its bytes and 1,000 more, so 100 MB holds about 430 letters of 10,000 emoji, or 5,800 of 2,000 plain characters. Raise it if people are told that there's no room.
- ADMIN_EMAIL and ADMIN_PASSWORD add an admin. Use an address that's yours, since its mail can reset the password. If no admin can sign in, a new address adds another.
- SMTP is the mail relay's HOST:PORT, and SMTP_LOGIN is user:password@HOST if it needs a login. MAIL_FROM is the sender's address, and SITE_URL is where a mail's links lead. With a relay but without both of those, setting up a connection, inviting a colleague and asking for a reset link are refused.

## For programmers
Read AGENTS.md before you change anything. `stet run --watch` follows your edits, at http://127.0.0.1:8081. A change has to pass `stet prove --thorough` and then `stet test --thorough --scripts`, which take several minutes each.

- src/ is the server. Start at pace.stet, which has the rule for the shared level, and then state.stet, which has what's saved and lists its parts.
- The proofs are in the files of src/ whose names end in "promises", and in sight.stet and secrets.stet. They share proof_helpers.stet and proof_writes.stet.
- Most tests are scenes, which play the real page against the real server. They're in src/*.tests, and share helpers.tests. The scripts in test/ run the built server.
- site/src/ is the page, with a file for each screen. share/ has the levels and a letter's limit, which both sides use.

The page uses Stet's look, data tables, dialogs, menus, toasts, avatars and icons. It leaves widgets/combobox, since the browser's own list is enough to suggest a relationship or pick from a few colleagues. It leaves widgets/relative_time, since a date presses less than a countdown does. The list of letters leaves extra/data_table, since it has one order and each row unfolds into a page of text. The letter box leaves `editing`'s form, which on a clash quotes only the start of the newer draft, and `drafts.Autosave` and `typing.saver`, which keep words on a device that may be shared.

## Proofs and tests in detail
### What's proved
These are about what the server answers and saves when the page calls it, and hold for any saved data. They assume that the store can save, which a full one can't (see the known limits in NOTES.md).

**What an adoptee or a relative is sent** (src/promises.stet)
- Their list has each of their connections once, and no other. Each entry is just what they get by opening it.
- Someone who is taking part is sent the gentler of the two choices, where a lapsed or missing answer counts as quiet, and the other's reassurance.
- The answer that they're shown as theirs is theirs. Their check-in form starts from it, or else from quiet.

**What's kept from them** (src/secrets.stet, src/sight.stet). None of these makes a difference to their list, to any connection, form, letter or draft that they open, or to the reply or the refusal when they agree, check in, step back, ask to talk, leave, save a draft, or send, open or remove a letter:
- Whether the other chose the same level as they did or a higher one, given the same reassurance.
- Whether the other chose quiet, lapsed or hasn't answered, given the same reassurance.
- Whether the other has left, or is quiet with no reassurance. Leaving does take a reassurance away, which shows.
- Whether the other's account is recorded as disabled or enabled. That a whole disabling looks just like a leaving is only tested.
- The other's email address, whether they've turned emails off, and whether they've asked to talk or been talked to.
- For a relative, the relationship that the intermediary gave.
- Whether anyone else has stepped back while they had no answer.
- Whether anyone else has saved a draft, or opened or removed a letter.
- A connection that they aren't in, or a letter that's sent in it.
- For an adoptee, an invitation that the relative hasn't agreed to, or has said no to.

Anyone who writes can tell whether the server has room for letters, which depends on everyone's letters and drafts. These proofs leave that out.

Nor does one of those writes copy a secret into what its writer sees next. The exception is the shared level, which rises when they choose higher. So someone who chooses meeting, even for a moment, sees just what the other welcomes.

**Checking in and stepping back** (src/check_in_promises.stet)
- Someone who is taking part can check in from an up-to-date form. That saves the level, the length and the trimmed reassurance that they asked for, sets their reminder for two days before it lapses, and changes no other answer, reminder, connection or letter.
- They're never refused a step back, and both people are then sent quiet. It changes only their own level, and not the day that their answer lapses.
- Once they've checked in or stepped back, a form that they opened earlier can't change their level. That holds if they had no answer, and whoever is disabled or enabled in between.
- Agreeing, asking to talk, stepping back and leaving never raise their answer, or make it last longer.

**The email when the level falls** (src/fall_promises.stet, src/nudges.stet). These are about what's queued to be sent. Sending it, to the right address, is only tested, and an email that the relay refuses is given up.
- A step back or a check-in that lowers the shared level queues one email, for the other person, unless they've turned emails off. One that doesn't lower it, as when it's repeated or refused, queues none.
- A leaving or a lapse queues one for the other person in the same way, just when the level was above quiet. A lapse is never emailed early or twice. That it's noticed on time, and that a disabling is emailed alike, are only tested.
- If a lapse hasn't been noticed yet, the next check-in, step back or leaving queues its email, even though it lowers nothing itself. That's only tested.
- The subject and the text of that email are fixed, apart from the site's address, and no name is put on its sender or its reader. It's the same one for a letter or a reminder. The wording of an invitation or a password reset isn't proved.

**Letters and drafts** (src/letter_promises.stet, src/proof_writes.stet, src/reserve_promises.stet)
- Someone who is taking part is refused a send at quiet, always in the same words, and otherwise for seven days after a letter of theirs that's the latest. Apart from that it goes, just when their screen's draft is up to date, it has 1 to 10,000 characters once trimmed, and there's room. If only room is lacking, it's refused as that.
- A letter that goes clears its writer's draft, and gives both people all of its trimmed words. It arrives sealed, so the reader has to open it to read it. That none of its words reach their page before then is only tested.
- Only a send makes a letter, so saving a draft never sends it.
- A letter that someone holds is in their full list, and can be opened and read, at any level and after any ending. The list's order, the sign on the home screen and the date that's shown for a wait are only tested.
- Someone who is taking part can save a draft at any level, and then finds it. After they leave, or it's closed, or while there's no room, only a blank one is accepted.
- Once someone has saved, discarded or sent, a screen from before that can't save or send. So a send that's repeated makes no second letter.
- A check-in, a step back, a request to talk, a leaving, turning emails off, opening or removing a letter and discarding a draft may each use the store's reserve.
- Nothing done with letters changes an answer or a reminder, or drops an email that's waiting. Agreeing, checking in, stepping back, asking to talk and leaving change no letter, draft or wait.

**An account's name** (src/names.stet)
- A name that's taken from a connection is one that it now gives that person, and never comes from one that was closed before the relative agreed. That it's the oldest, and is kept from when they join, is only tested.

**Being asked again** (src/check_in_promises.stet, src/nudges.stet)
- None of the other person's writes changes someone's reminder, or drops an email that's waiting for them.
- A reminder that's noticed as due queues an email, unless the answer has been erased or its giver has turned emails off. That it's noticed on time, and that the email is sent, are only tested.

**What an intermediary is sent** (src/staff_promises.stet)
- Their list has each connection that they look after once, and nobody else's. A colleague's makes no difference to it, or to any connection that they open.
- It shows someone who is taking part, and isn't disabled, as lapsed just when their answer has, and raises that until there has been a conversation since. It raises a leaving until the connection is closed. A request to talk is raised beside either, and hides neither.
- Once an admin disables someone, it raises them in each connection that isn't closed: as having left if they had, and otherwise as disabled. Whatever has been noted, that lasts for as long as the account is recorded as disabled, and only a request to talk is raised beside it.
- From when an account is recorded as enabled, its owner has two weeks to reply or answer. Their silence is then raised, whatever was noted before. That enabling is recorded, and that a start records the accounts that an earlier release disabled, are only tested.
- The level that anyone chose, their reassurance, a step back with no answer, and all letters, drafts and waits make no difference to that list, to a connection that they open, or to the reply when they close one or note a conversation.

**Every change that the server can save** (src/state.stet, src/rules.stet)
- Only an intermediary sets up a connection, and its two people never change. Only they and its intermediary can change it, except that an admin can hand it over.
- Only the relative can agree, and not after a no or a closing. Nobody answers before that, or after leaving or closing.
- Nobody answers, leaves, asks to talk or sets a reminder for someone else.
- Only its intermediary closes a connection, changes its names or addresses, or notes a conversation. A conversation is dated when it's noted, and nothing else clears a request to talk.
- Someone else's answer is only erased by their intermediary on closing the connection, or by an admin once their account is disabled.
- Nobody puts someone else's check-in form out of date, except by erasing their answer, or as the server upgrades its data.
- Nobody removes someone else's reminder while that person has an answer. The server removes it once it's due.
- The server only watches for a lapse at the time that the answer lapses, and never stops watching before then.
- An account is only recorded as disabled or enabled when it is, and at that time.
- Leaving erases the leaver's answer, and closing erases both. Neither can be undone.
- No answer lasts more than 366 days.
- A letter only goes between the two people in a connection, from one who is taking part, while both have an answer of letters or higher that hasn't lapsed. It's in its sender's name, and dated when it goes.
- Nobody sends a second letter until the other has written or seven days have passed, and only a letter changes that wait.
- No letter is added, and no draft with words is saved, while the count says that there's no room. The counting is only tested.
- Only its holder opens or removes a copy of a letter, and nothing else changes one. Only its owner changes a draft.

### Where the proofs stop
They trust Stet's store, sign-in and routing, and end at the value that an export returns. Each proof of a secret compares one moment, so it doesn't rule out a guess from when things change: a level that falls exactly a week after it rose has probably lapsed. Nor do they cover email, beyond what's said above, or the log. They say nothing of how long a reply takes, or of a call that panics, except that a step back never does unless the store fails one of its checks on itself. The rules on changes don't look back at rows that an earlier release saved. A new export has to follow those rules, but the proofs of secrets only cover it once it's added to `Call` in src/sight.stet.

### What's checked on every change, and not proved
- Nobody both looks after connections and takes part in one.
- Two people have at most one connection that isn't closed.
- Nobody changes the name on someone else's account once they've joined. Before that, only staff or an upgrade do. Nobody turns someone else's emails on or off.

### What's only tested
- Everything on the page, including what a suggested phrase does to typed words, that a refusal leaves a letter in its box, that words typed during a save or a send stay there (test/composing.py tries a composing keyboard), and that an open screen is sent nothing when only a secret changes.
- Sending email, including that a reminder arrives once and on time, whatever anyone else does, that a letter sends its reader one, and that someone who is disabled is sent none.
- That the other person's inbox is the same after a step back, a check-in at quiet, a lapse, a leaving or a disabling, and that answers from an earlier release are watched for their lapse. src/falls.tests compares the emails with a model, over drawn runs of events in which the job is often late.
- That removing a letter removes it, that an admin's list of people doesn't depend on letters, and that the log has none of their words.
- That no typed words are left in Chromium's profile (test/words_on_device.py).
- That signing in, resetting a password and asking for less all work once letters have used up their room. test/full_server.py fills the built server, with 100 MB and with 200 MB.
- Accounts' names, which src/names.tests compares with a model over drawn runs of events.
- Mending what an earlier release saved (src/upgrade.tests). Only the order of two of its steps is proved.
- That 400 letters of the full length add under 200 KB to a screen. test/longest_letters.py runs those through the built server.
- That setting up, agreeing, asking to talk, leaving, noting a conversation, renaming and closing are accepted, and save what was asked for. That two weeks of silence is raised, and that an out-of-date screen can't settle what it didn't show. src/concerns.tests compares the prompts with a model, over drawn runs of events.
- Accounts and what admins do, including handing over, that disabling someone erases their answers, and that every connection keeps an intermediary who can sign in.
- That no other route gives a secret away. src/secrets.tests and src/access.tests compare every route in two worlds, which differ in one of the secrets above or in what an intermediary mustn't see. They also try each route as a stranger and as a colleague.
- That a step back outlasts a crash, a failed disk or a bad network and sends one email, and that a send which is tried again after one makes one letter.
- Two calls at the same moment. src/races.tests tries seventeen pairs, each in 170 orders with `--thorough`.

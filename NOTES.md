# Notes

There's no open question about the spec.

## Rules that must always hold
**The pace**
- What we share is always the gentler of our two choices. A higher choice is a real offer, and takes effect for both of us at once.
- An answer that has lapsed, or was never given, counts as quiet. It lapses at the time that its giver chose, with no grace.
- Nobody can answer for me, and no answer lasts more than a year.
- Nothing that the other person does changes when I'm asked again. Nobody else can erase my answer or stop me being asked, except my intermediary by closing the connection, or an admin by disabling my account.
- I can always step back to quiet, at once, and a check-in that I sent earlier can't undo that, even if I had no answer, or have been disabled and enabled since.

**Who is emailed**
- When the level that we share falls with my answer, the other person is sent one email, at once, even if it then rises again. That's the same whether I step back, check in lower, lapse, leave or am disabled, so an email never shows which it was. Nobody else is emailed for the fall.
- A change to my answer that doesn't lower the shared level sends them nothing, so an email never shows that I'd chosen something higher.
- The same email goes to someone two days before their answer lapses, to a relative with an account who is invited, to the adoptee when a relative agrees, to a letter's reader when it arrives, and to the intermediary when someone asks to talk or leaves. An intermediary can also send it as a reminder. A closing sends none, since the intermediary talks with both people first, and nor does a handover.
- Anyone can turn that email off, which also stops any that are waiting to be sent. Turning it on again sends none that were missed. Someone who hasn't used their invitation gets a new one in its place, which ends the old.
- No email names anyone, or says what happened.

**What an adoptee or a relative sees**
- I see my own answer, the level that we share, the other person's reassurance, my own copies of our letters, my draft and my wait.
- I'm never shown that the other person chose something higher than I did.
- I'm never shown whether the other person chose quiet, let their answer lapse or hasn't answered.
- I'm never shown that the other person has left, said no, been disabled, asked to talk or been talked to. After a leaving or a no, I see quiet, or nothing, until the intermediary closes the connection.
- I see only the connections that I'm in. A relative can't tell whether the adoptee has others.
- The other person knows me by the name that the intermediary gave for this connection, and never sees my email address.
- Nothing that I'm sent depends on the other person's email preference or, if I'm the relative, on the relationship. The adoptee sees that once the relative has agreed.

**Letters**
- A letter only ever goes while both of us welcome at least letters, at the moment that the server receives it. A draft is never sent by itself.
- After I send a letter, I can't send another in that connection until the other person sends one or seven days have passed. Opening or removing a letter changes nobody's wait.
- Nobody else can write in my name, or change or remove my copy of a letter or my draft. Those outlast a lapse, a step back, a leaving, a disabling and a closing.
- I'm sent none of a letter's words until I open it, which I can do at any level.
- Nothing that I'm sent depends on whether the other person has opened or removed a letter, or has a draft. Nothing that anyone else is sent, even an intermediary or an admin, depends on our letters or drafts at all. The one exception to both is whether the server has room for more.
- An out-of-date screen can't replace or erase a newer draft unseen, and a send that's repeated makes one letter.
- Nothing done with letters changes an answer, or when anyone is asked again.
- The log never has a letter's or a draft's words.
- What I type as a letter or a reassurance isn't left on my device, whether it was saved, sent or neither.

**Room for letters**
- A connection keeps any number of letters, since people keep these for life, but all letters and drafts together have only the room that README.md gives under STET_MEMORY. While there's none left, every letter is refused, and so is every draft that isn't blank, even a shorter one. The refusal says that there's no room, and comes after any other. Removing letters and discarding drafts makes room again.
- Nobody's letters stop me asking for less. With no room left I can still sign in, reset my password, check in, step back, ask to talk, leave, turn emails off, open or remove a letter, and discard a draft.

**Taking part**
- Only an intermediary can set up a connection, and the two people in it never change.
- Only the relative can agree to take part. Until they do, nobody can check in, and the adoptee sees nothing of the connection.
- A relative who has said no can't agree to that invitation later.
- Either of us can leave or ask to talk, and nobody can do that for us. Leaving and closing erase answers, and can't be undone.
- Two people have at most one connection that isn't closed, even if a colleague looks after it.
- When I join, I'm never shown a name from a mistake that was already put right. From then on, only I change the name on my account.

**What an intermediary sees and does**
- I see only the connections that I look after: who has agreed, whose answer has lapsed, who has asked to talk, who has left and whose account is disabled.
- I never see what anyone chose or wrote, or the level that they share.
- Only I can close one of my connections, change its names or note a conversation in it.
- Nobody both looks after connections and takes part in one.

**What an admin does**
- An admin is an intermediary who also manages accounts, and can hand all of one intermediary's connections to another, or to themselves. They see everyone's name and email address, and no more of a connection than any intermediary would.
- Every connection is looked after by someone who can sign in and open it. An admin who disables an intermediary, or makes them a member, takes over their connections, and enabling them doesn't give those back. Nothing is handed to a colleague who hasn't accepted their invitation.

**Disabling an adoptee or a relative**
- It erases their answers, since they can no longer step back. Neither they nor the intermediary is emailed.
- They're raised with the intermediary of each connection that isn't closed, until it's closed or they're enabled. The intermediary sees "Account disabled" in place of a lapse, a missing answer or an unanswered invitation, with any request to talk beside it. Someone who had left still shows as left.
- Enabling them starts their two weeks to reply or answer afresh, whatever conversations were noted before.

## Other rules that a user would notice
**Invitations and names**
- Setting up a connection invites whichever of the two has no account, so a new adoptee is invited before the relative agrees. That link lasts a week.
- An admin can withdraw an invitation that hasn't been used, unless a connection names that person. Its link then ends, and the address can be invited again.
- A connection that's closed before the relative agreed disappears for both. In one that's closed later, either person can still ask to talk.
- A name or a relationship in a connection has up to 40 characters, and the name on an account up to 100.
- Until someone uses their invitation, their account has the name that their oldest connection now gives them, leaving out any that has disappeared. A name that an admin gave in an invitation stays instead. Someone who has no name is greeted without one, and is listed for admins by their address. If they join like that, they have none until they save one.

**Answers**
- A month is 30 days, three months 91 and six months 182. Stepping back doesn't move the day on which an answer lapses.
- A step back with no answer isn't an answer, and nobody else can tell that it happened.
- A reassurance may be in someone's own words, up to 160 characters, and is shown at every level. It stays after its answer lapses or steps back, until its writer changes it or the answer is erased.
- A suggested phrase fills a box that's blank or holds only one such phrase. Otherwise it goes at the end, after one space, which takes the place of any that were there. Nothing is cut to fit, so saving is refused if that makes more than 160 characters.
- The page says that the other person will be emailed if the level falls, and may not see it: beside the step back, on the check-in form, and when it asks about leaving or disabling. Beside the switch for emails, it says that someone who turns them off may not hear when the level falls.
- The intermediary is prompted to talk to someone who has asked to, has left, has let an answer lapse, or has gone two weeks without replying to an invitation or giving a first answer. Noting a conversation settles that, except that a leaving is only settled by closing.

**Letters and drafts**
- A letter is plain text of 1 to 10,000 characters, once the space at each end is trimmed. It keeps its line breaks, and is never cut to fit. A draft is trimmed and limited in the same way, and saving a blank one discards it.
- Someone who is taking part can save one draft in that connection, at any level. After they leave, or it's closed, they can only read or discard it. A new connection for the same two people starts with no letters, drafts or wait.
- If a draft is saved or sent on another screen while someone is typing, their page shows all of the newer one. They can't save or send until they've chosen to keep both, or one. The page asks before unsaved words in the letter box are left. It doesn't ask about a reassurance.
- Typing goes on while a draft is being saved or a letter sent, and counts as unsaved. Once a letter has gone, the box keeps only what was added after it. If the letter's own words were changed meanwhile, it keeps them all.
- The page asks before sending, and offers no sending at quiet or during a wait. A send is refused first for quiet, then for the wait, and then for a newer draft, and its words stay in the box. Quiet always gets "It's quiet for now, so this hasn't been sent.", even from someone who has left or whose connection is closed. Sending clears the draft.
- Each person's letters are listed newest first, with who wrote each and the day. The connection's screen shows the newest ten until all are asked for. While any is sealed, its card on the home screen says "A letter is waiting", even after a leaving or a closing. Either person can remove their own copy for good, sealed or not, after being asked.

## Known limits
**What someone can work out**
- Someone who chooses meeting sees just what the other welcomes, and can step back a second later. If that raised the level, the other is emailed, but won't know why unless their screen is open. Nothing limits how often someone can do that.
- An email shows when the level fell. Someone who knows when the other last checked in may guess a lapse from that.
- A reassurance shows that its writer has answered at some time. When it goes, the other person may guess that they've left or been disabled.
- A new adoptee can tell that someone has been asked, and may read a screen that stays empty as a no.
- The intermediary sees the day that an answer will lapse, which tells them the length that was chosen.
- An intermediary can learn of a colleague's connection by trying to connect the same two addresses.

**What people write**
- A reassurance can say that its writer would like more. The form asks them not to, and offers phrases that don't. Quiet doesn't stop them changing it, or hide it.
- People may say what they like in a letter, including what they chose, their address or who else they've found. Nobody checks it.
- A reassurance typed after its form was submitted isn't saved, and is only quoted in a notice.
- If someone's answer changes on another device, their check-in form may offer "Keep mine" and "Use theirs". Both are their own, though "theirs" can read as the other person's.
- Keeping typed words off the device has only been tried in Chromium. The page can't erase what a browser kept under an earlier release, or what a keyboard or an extension remembers.

**Mistakes and handovers**
- A connection that's closed after the relative agreed still names an adoptee who hasn't joined. So if the adoptee's address was wrong, and that's only noticed then, whoever has that address can join, be greeted by the adoptee's name and see the closed connection. Have an admin disable that account.
- A wrong name that someone joined with stays until they change it, under Account.
- Connections that an admin takes over are mixed with their own, and can only be handed on all together.

**The server**
- An email may not be seen. It's given up if the relay refuses it, or is down for three days, and whoever stepped back isn't told. It can arrive twice if the server stops just as the relay takes it.
- Two people who take turns can use up the room for letters, and so stop everyone's letters and drafts. While it's nearly used up, someone who keeps trying can tell when others' letters and drafts take more room or less, though not whose.
- Other data isn't counted against that room, such as connections, or the record that's kept of each write for a day, and nor is the disk. If those fill the server, only a small reserve is left for asking for less and making room. That can run out, and signing in or resetting a password may be refused.
- Whoever can read the data folder can read everything in it, including letters and drafts. An erased answer stays there for a time, and a removed letter can for a day.
- If the journal in that folder is cut short, a step back can be undone. The log warns of the cut.
- The log has the kind of each write, with the ids of the account and the connection. So whoever reads it can tell who stepped back or left, even after that answer is erased, and who saved a draft or sent, opened or removed a letter.

**Data from earlier releases**
- They didn't record when an account was disabled or enabled. One that they left disabled is ordered among the prompts by the day of the upgrade, and one that they enabled gets no fresh two weeks.
- No email is sent for an answer that lapsed before the upgrade.
- They kept no trace of a step back with no answer, and counted forms afresh after a disabling. So a form from before the upgrade may still be accepted after such a step back, or from someone who was disabled, enabled and answered again before it.
- They let letters fill the whole server. One that they filled stays full, so give it twice the memory when you upgrade.

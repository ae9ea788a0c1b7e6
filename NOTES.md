# Notes

## Open questions about the spec
- **Can someone find out the other's choice by trying a higher one?** Yes, and no design that always shows the lower choice can prevent it. Whoever chooses meeting sees just what the other welcomes. So a choice is treated as a real offer: it takes effect for both at once, and the form says so. But they can step back a second later, and the other won't know unless their screen is open. Having a raise wait a day would make that harder, and needn't delay a step back. Today nothing waits.
- **May a reassurance be in someone's own words?** We assume so, up to 160 characters, and it's shown at every level, including quiet. Its writer could use it to say that they'd like more. The form asks them not to, and offers phrases that don't. A fixed list of phrases would close that gap.
- **Should a reassurance go when its writer leaves?** We assume so, since leaving erases their answer. The other person sees it go, just as if its writer had removed it, and might guess why. The same happens when its writer is disabled. Keeping it until the connection is closed would hide both, but would show words that their writer can no longer take back. A reassurance also shows that its writer has answered at some time.
- **When does an answer lapse?** At the time that its giver chose to be asked again, with no grace after it. They're asked two days before, so that they can answer without a gap.
- **How much does the intermediary see?** The spec gives them only whose answer has lapsed. So they see no level, no reassurance, and not even the shared level. They do see the day that an answer will lapse, which tells them the length that was chosen.
- **Should a new adoptee be invited before the relative agrees?** Today they are, as the connection is set up. So they can tell that someone has been asked, and may read a screen that stays empty as a no. Their invitation could wait for the first yes.
- **May the server's log show a step back?** Today it has the kind of each write, with the ids of the account and the connection. So whoever reads it can tell who stepped back to quiet, even after that answer is erased. Turning off `audit_before_write` would stop that, but would also lose the record of what staff did, and of which step backs to repeat after restoring a backup.
- **May an intermediary learn of a colleague's connection?** Today, one who tries to connect the same two addresses is told that they already have one. Hiding that would let two people have two connections, with different levels.
- **Who should get a removed intermediary's connections?** We assume the admin who removes them, so that no lapse goes unseen. They're mixed with that admin's own, and can then only be handed on all together. The alternative is to refuse the removal until they've been handed over.

## Rules that must always hold
**The pace**
- What we share is always the gentler of our two choices.
- An answer that has lapsed, or was never given, counts as quiet.
- Nobody can answer for me, and no answer lasts more than a year.
- Nobody else erases my answer, except my intermediary by closing the connection, or an admin by disabling my account.
- Nothing that the other person does changes when I'm asked again. Nobody else can stop me being asked, except by closing the connection or disabling my account.
- I can always step back to quiet, at once, and a check-in that I sent earlier can't undo that.

**What an adoptee or a relative sees**
- I see my own answer, the level that we share, and the other person's reassurance.
- I'm never shown that the other person chose something higher than I did.
- I'm never shown whether the other person chose quiet, let their answer lapse or hasn't answered.
- I'm never shown that the other person has left, said no, been disabled, asked to talk or been talked to.
- I see only the connections that I'm in. A relative can't tell whether the adoptee has others.
- The other person knows me by the name that the intermediary gave for this connection, and never sees my email address.
- Nothing that I'm sent depends on the other person's email preference or, if I'm the relative, on the relationship. The adoptee sees that once the relative has agreed.

**Taking part**
- Only an intermediary can set up a connection, and the two people in it never change.
- Only the relative can agree to take part. Until they do, nobody can check in, and the adoptee sees nothing of the connection.
- A relative who has said no can't agree to that invitation later.
- Either of us can leave or ask to talk, and nobody can do that for us. Leaving and closing erase answers, and can't be undone.
- Two people have at most one connection that isn't closed.

**What an intermediary sees and does**
- I see only the connections that I look after: who has agreed, whose answer has lapsed, who has asked to talk, who has left and whose account is disabled.
- Someone whose account is disabled is raised with the intermediary of each connection that isn't closed, and never with the other person.
- I never see what anyone chose or wrote.
- Only I can close one of my connections, change its names or note a conversation in it.
- Nobody both looks after connections and takes part in one.

**What an admin does**
- An admin is an intermediary who also manages accounts, and can hand all of one intermediary's connections to another, or to themselves. They see everyone's name and email address, and no more of a connection than any intermediary would.
- Every connection is looked after by someone who can sign in and open it. An admin who disables an intermediary, or makes them a member, takes over their connections, and enabling them doesn't give those back. Nothing is handed to a colleague who hasn't accepted their invitation.

## Other rules that a user would notice
- Nobody joins by themselves. Setting up a connection invites whichever of the two has no account. That link lasts a week. Someone who hasn't used theirs gets a new one, which ends the old, in place of any email below or the intermediary's reminder.
- An intermediary who tries to connect two people who already have a connection is told so, even if a colleague looks after it.
- If someone leaves, or a relative says no, only the intermediary is told. The other person sees quiet, or nothing, until the intermediary closes the connection. One that's closed before the relative agreed disappears for both.
- A reassurance stays after its answer lapses or steps back, until its writer changes it or leaves.
- A suggested phrase fills a box that's blank or holds only one such phrase. Otherwise it goes at the end, after one space, which takes the place of any that were there. Nothing is cut to fit, so saving is refused if that makes more than 160 characters.
- Stepping back doesn't move the day on which an answer lapses. A month is 30 days, three months 91 and six months 182.
- The intermediary is prompted to talk to someone who has asked to, has left, is disabled, has let an answer lapse, or has gone two weeks without replying to an invitation or giving a first answer. Noting a conversation settles that, except that a leaving is only settled by closing, and a disabled account by closing or enabling it.
- One wording of email, with no names, goes to someone two days before their answer lapses, to a relative with an account who is invited, to the adoptee when a relative agrees, and to the intermediary when someone asks to talk or leaves. Anyone can turn it off, which also stops any that are waiting to be sent. No email says that the other person has checked in.
- Disabling an account erases its answers, since its owner can no longer step back. No email is sent. The intermediary sees "Account disabled" in place of a lapse, a missing answer or an unanswered invitation, with any request to talk beside it. Someone who had left still shows as left.
- Enabling a disabled account starts its two weeks to reply or answer afresh, whatever conversations were noted before. Earlier releases kept no such dates, so an account that one of them enabled gets no fresh start, and one that it left disabled takes its place among the prompts from the day of the upgrade.

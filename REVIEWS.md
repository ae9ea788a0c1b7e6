# Reviews

## 2027-01-09, a second look, at 2ebaaa8
Two bugs, both about privacy. I found no wrong level, no wrong email and no lost saved data. The review below still stands, since the code hasn't changed.

**Tried,** where that review didn't, on the built server with a mail relay and Chromium 156, and in one scene:
- What's left on a device after a sign-out, and whether a stranger can tell from a sign-in or a reset that an address has an account.
- The staff's screens: putting a mistake right, half-filled forms, a lost reply, Back during a question, searching, a lapse under an open screen, and disabling an intermediary who has 3,000 connections.
- The page before its script has come, on a narrow phone, and while the other person changes things. A step back with no network or an ended session, and a check-in form that's overtaken by another device.
- Upgrading from two earlier releases with their tabs open, and going back. A second server on the same data, a restart while full, and each data file cut short. A cut journal can undo a step back, and the log warns of the cut.

### Bug 1: a letter's words stay on the device after a sign-out
- **Input.** In an ordinary Chromium profile, Ruth types "I never told my husband" in the letter box and waits seven seconds. She presses Sign out, agrees to leave the unsaved letter, and quits the browser. Then search the profile's folder for those words, as UTF-16.
- **Right answer.** They aren't there. NOTES.md says "Unsaved words aren't kept on the device", and README.md's reason is that it may be shared. A page can do this: with `autocomplete="off"` put on the box by hand, the same steps left nothing.
- **What it did.** The sentence was in `Default/Sessions/Session_…`, unencrypted, and was still there after the browser had been run again. So were a draft that she'd saved, a letter that she'd sent and an unsaved reassurance, each in a run of its own.
- Reading it takes access to the browser's files, as someone who shares her login on the computer has. I found no way to see it on the page, and a letter that she'd only read wasn't there.

### Bug 2: a name from a mistaken connection stays on someone else's account
- **Input.** Ada has two relatives, who have no accounts yet. Ines sets up Ada with "Ruth", but gives Sam's address. She sees her mistake and closes the connection before anyone has signed in. She then sets up Ruth and Sam correctly, and Sam uses his invitation.
- **Right answer.** Sam is greeted as Sam, and is shown nothing of Ruth. NOTES.md says that a connection that's closed before the relative agreed "disappears for both", and SPEC.md that relatives can't see the adoptee's other connections.
- **What it did.** Sam's first screen says "Hello, Ruth", above his invitation from Ada, so he's given the name of her other relative. The admin's list has two Ruths and no Sam, and for his account it asks "Disable Ruth?". "Change names" doesn't mend it, and nothing on Ines's screen for the connection shows that it's wrong.

### For the owner to decide
README.md or NOTES.md names each of these gaps, and the review below doesn't have these cases. The worst comes first.
1. **A full server can keep a letter sealed, and refuse to let anyone make room.** With 200 MB of memory, 1,650 of the longest letters filled it. After a restart, another family couldn't open a letter that was waiting, and removing one of the long letters was refused too. So was asking for a password reset, which leaves someone who has forgotten theirs unable to step back. Signing in, stepping back and disabling all worked.
2. **An intermediary can test whether two addresses are a colleague's adoptee and relative.** Joe was told "These two people already have a connection", and nobody was emailed.
3. **A removed letter stays in the data folder,** though the page says that it "goes for good". After both people had removed theirs, its words were there in plain text until the server next started.

Two smaller things that an owner may have wanted: a reload drops a half-written reassurance without asking, and a handover doesn't email the new intermediary, even when someone is waiting to talk.

## 2027-01-09, at 6b81760
One small bug. I found no wrong level, no lost saved data, and no leak beyond those that NOTES.md lists.

**Tried,** on the built server with a mail relay and Chromium, and in scenes:
- Emails for a fall: their headers, a server that's down over a lapse, and a relay that defers another person's mail.
- A stranger, someone else's idempotency key, stale forms, a second person signing in on the same browser, and signing out while a step back is on its way.
- The letter box through a slow network, a restart, an outage, a sign-out and an ended session.
- Addresses that differ in case, space or script, odd names and letters, an invitation 400 days old, 1,500 connections for one intermediary, and a full server.

### Bug: words typed while a draft is saving are taken out of the letter
- **Input.** With two seconds of delay on the network, type "Dear Ruth," and press Save draft. Before the reply comes, go on with "I have wondered", using a keyboard that composes its words, as many phones' do (I used Chromium's `Input.imeSetComposition`). Wait for the save, and reload.
- **Right answer.** The new words stay in the box as unsaved, and the page asks before the reload. NOTES.md says "Unsaved words aren't kept on the device, so the page asks before they're left."
- **What it did.** The words appeared in the box, and went when the save finished. A notice quoted them: "This page has changed, and your text may not have been saved." The reload asked nothing, and they were then gone. After a few seconds offline, 60 words went the same way.
- **With an ordinary keyboard** it happens if the draft ended in a space or a line break, as "Dear Ruth, " does, or if the save fails. The words never reach the box, and the notice is "The form was busy, so it didn't take what you typed". Otherwise they're added after the save, as they should be.

### For the owner to decide
README.md, NOTES.md or a claim names each of these gaps. I tried each, and each could hurt someone. The worst comes first.
1. **Either person can flood the other with emails, and see their exact choice.** With Ruth at letters, Ada chose letters and stepped back 200 times in under a second, and Ruth got 200 emails. Ruth can only stop it by going quiet, or by turning off the emails that warn her of a real fall. And by choosing meeting for a moment, Ada sees just what Ruth chose, though SPEC.md says that neither is shown a higher choice.
2. **The email for a step back can be dropped, and only the log says so.** The relay answered "552 mailbox full" once, and Ada was never emailed. The same happened when it was down for four days. Ruth's step back succeeded as usual, so the ticket's Sunday call would go ahead.
3. **A closing sends no email.** Ines closed a connection that was at letters, and neither person was emailed. Someone who doesn't look may still get in touch.
4. **Quiet doesn't stop a reassurance.** After Ruth stepped back, Ada changed hers to "Please call me" and then "I'd love to meet". Ruth was shown each, and can't hide them except by leaving.
5. **Two people can fill the server for everyone.** With 200 MB of memory, 1,637 of the longest letters filled it in ten seconds. Another family was then refused a check-in at letters or at quiet, and a request to talk. Their step back and its email went through.
6. **A lapse or a leaving can be guessed.** Ada's email came one week, to the minute, after the level rose with Ruth's answer. When Ruth left, her reassurance vanished, which it doesn't on a step back or a lapse.
7. **A check-in that's held up can outlast a step back,** though NOTES.md says that it never can. A step back by someone with no answer is accepted and does nothing, and their earlier first check-in then raised the level to meeting. A first check-in that had been refused as out of date was also accepted once its sender had been disabled and enabled. I did both by direct calls. The page offers no step back to someone with no answer.
8. **The log shows which account stepped back or left,** to whoever can read it.

One matter of wording: if someone's own answer changes on another device, their check-in form offers "Keep mine" and "Use theirs". On a form about two people, "theirs" reads as the other person's choice.

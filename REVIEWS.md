# Reviews

Of the bugs below, the first review's 2 and 3 are still open, and the rest have been fixed. So have two of the points for the owner: the Hold that could go unseen, and the lot form's superseded Ship.

## 2027-01-08, at b7a0691

### What I tried
- **The built server:** calls by a stranger and by another company's inspector, readings at and past their limits, a technician taking over the lab's invitations, two managers demoting each other at once (60 times), ADMIN_EMAIL set to someone else's address, and a kill and restart. With 30,000 judged samples and 1,000 customers, no screen's query took over 0.4 s.
- **The page, in scenes:** odd readings in four languages, odd labels, the spreadsheet, sorting and searching, the three piles, stale forms, late, lost and repeated calls, going offline, Back after a sign-out, and typing while a form saves. An inspector's open page was sent nothing when a tolerance, a lot or a reading changed.
- **Not tried:** data from an older release, and a real spreadsheet program.

I found no wrong cutoff, no wrong answer for a lot, and no leak to an inspector.

### Bugs, worst first
**1. In a run of samples, starting the next code while one saves brings back an older shade and family.** Seen in Chromium, with the save held up for 0.3 s.
- **Input:** Open "Record samples". Record S1, 0.40, Navy, Blue. Change the shade to Scarlet and the family to Red, type S2 and 0.80, and press Enter. Press `S` before the reply comes. After it, type `3`, Tab, `1.2`, Enter.
- **Right answer:** S3 is Scarlet and Red, as it is when no key is pressed early. NOTES.md says that a run of samples keeps the last family.
- **What it did:** The form went back to Navy and Blue with no notice, and S3 was saved as Navy, Blue. So inspectors are given the wrong target, and their verdicts go into Blue's cutoff and not Red's. If the early key follows a run's first sample, the shade, fabric and family are emptied instead.
- **Also:** If `S3`, Tab, `1.2` are all typed before the reply, the reading, 1.2, ends up in "Code on the cloth". There's then a notice that the form was busy.
- **In a scene:** `tab.set_network(:late_request(300ms)); tab.press_in("Reading (ΔE)", "enter"); tab.press("S"); wait(5s)`.

**2. A shade that's corrected back can stay under "Look again", as "was Écru, now Écru".** This is small.
- **Input:** The shade is `E\u{301}cru`, with the accent as a character of its own, as pasted text can have it. P passes the sample. T corrects the shade to Ink, and then back by typing `Écru` (`\u{c9}cru`).
- **Right answer:** It returns to "Judged". It's the same word, and NOTES.md leaves out a change that can't be seen, so that no card reads "was Navy, now Navy".
- **What it did:** P's counts were 0, 1, 0, and the card said "Shade: was Écru, now Écru".

**3. The spreadsheet doesn't mark a date that has a time, or an amount in pounds.** This is small.
- **Input:** Samples whose code and shade are `Mar 12 3 PM` and `£5`. Choose "Download as CSV".
- **Right answer:** Each cell begins with an apostrophe, as NOTES.md says of whatever could be read as a number or an English date. `Mar 12, 2027` and `$5` do.
- **What it did:** Both were written bare.

### For the owner to decide
I saw each of these. Most are named in README.md or NOTES.md, and all may be deliberate.
- **A Hold can go unseen.** If a technician presses a key of the next lot's code while a check is on its way, the form is left with no answer in it. The Hold is saved, but is only in the list behind the dialog.
- **Retire can leave a looser tolerance than the form said.** Blue had 0.60, and its form said that retiring leaves 1.00. Another manager set all colors to 5.00 while the press was on its way. It was accepted, and a blue lot at 4.00 then shipped.
- **The lab can't tell that a verdict was given on another target.** P passed a blue sample and was disabled. Corrected to Scarlet and Red, it alone set Red's cutoff. P will never look again, and the sample's screen shows a plain Pass.
- **A corrected reading leaves no record on the lab's screens.** Changing a passed sample from 0.60 to 0.85 moved Blue's cutoff to 0.85. Its screen doesn't say that it was corrected, or by whom.
- **A held lot ships under another family.** L1 at 1.20 was held as Blue (0.60), and then shipped as Red (1.50). The form gives no warning, and the Hold is marked Superseded.
- **A leaver can keep a way in.** An inspector whom a technician had invited still gave verdicts after the technician was disabled. Also, a manager promoted a colleague's invitee and was then disabled. The invitee joined as a manager, and disabled the only other one. People named only the colleague.
- **A reading that's typed into a shade reaches inspectors,** as in "was Navy, now Navy 0.85".
- **Pressing the pile that's already open does nothing.** It doesn't clear a search, or the cards just pressed. So a sample that was judged from a search stayed under "Look again", though it had never been corrected.
- **A code or a customer's name can be invisible.** A lone U+200E is accepted as either.

## 2027-01-08, at 26b81ba

The code is as it was for the review above, so I looked elsewhere, and didn't try its three bugs again.

### What I tried
- **Older releases:** I built 20aa7a1, a0d6a17 and cb0ed0d, and opened the data of each in this one. I went back and forward again, once dropping earlier_labels, and left pages open through an upgrade. No verdict was lost.
- **Running it:** a mail relay that's down or refuses an address, odd email addresses, a restart with mail waiting, a demoted first manager, two servers on one folder, and a journal that's cut short or damaged.
- **The built page, in Chromium:** a session that ends under an open form, a shared browser, invitation links, cards that move under a finger or while a remark is typed, the slider with Back and reload, odd URLs, the lot form on a short phone screen, and a real download.
- **Size, in Chromium:** with 5,000 judged samples, nothing took over 2 s. With 20,000, the report took about 5 s to open, and as long to move the line from end to end.
- **Not tried:** out/backup and the Dockerfile, since `stet deploy docker` lacks one of its tools here. Nor is there a spreadsheet program.

I found no wrong cutoff, no lot answered against the tolerance in force, and no leak to an inspector.

### Bugs, worst first
**1. After signing in again, an old tolerance form overwrites another manager's change.** Seen in Chromium and in a scene.
- **Input:** Blue has 1.00, and all colors 1.50. Manager M opens Blue's form and types 1.20. M's session ends, because M changes their password on another device or because it expires. Manager A tightens Blue to 0.50. M signs in on the same page, and presses Adopt once.
- **Right answer:** The press is refused, and Blue stays at 0.50, as it does when the session hasn't ended. NOTES.md says that a manager's change is refused if that tolerance has changed since they opened its form.
- **What it did:** It saved 1.20 with no message, and a blue lot at 1.10 then shipped. Retire went through too, and left 1.50. The form's "In force now" did read 0.50, but nothing said that it had changed.
- **Also with no sign-in,** in a scene: M's press never reaches the server (`:lost_request(1000)`), A's change comes 10 s later, and the network is back 2 minutes after that. M is told only "This may or may not have been saved", and the next press overwrites A's change.
- **Also for an inspector:** an unjudged card's shade was corrected to Ink while their session had ended. After signing in, their first Pass was saved as given on Ink. With no sign-in between, that press is stopped once.
- **In a scene,** with Ann's form open in `tab`: `signed_in("ann").send(Server.account.change_password("a-password", "another-password")); north.set_tolerance(signed_in("admin"), none, 0.5); wait(5s); sign_in_by_form(tab, "ann", "another-password"); wait(5s); tab.click("Adopt")`.

**2. The lab's Shade filter leaves out a sample whose shade has a stray space.** This is small.
- **Input:** Record W1 and W3 with the shade `Ink`, and W2 with `Ink `, which ends in a space. In the table of samples, filter Shade by Ink.
- **Right answer:** Ink is offered once, and gives all three. They look the same on every screen, and the table's search and "Look again" both take them for one shade.
- **What it did:** It offered Ink twice, and the first gave only W1 and W3. Two spaces, a no-break space or a soft hyphen inside a shade each add another choice that looks the same.

### For the owner to decide
I saw each of these, and all may be deliberate.
- **The lot form keeps showing a Ship that has been superseded.** T checked L1 at 0.50, and a colleague then checked it at 3.00, which was held. T's form still had its large Ship. Only the list behind it said Superseded.
- **A weak cutoff is only flagged under Cutoffs and in the tolerance form.** One pass at 3.50 gave a card with "ΔE 3.50", and a row under Tolerances with "0 of 1" wrong. Neither said that nothing had failed. NOTES.md says that the lab is warned, but not where.
- **On a slow connection, the tolerance form can open for the previous family.** With a 1.5 s delay, a manager chose Red, opened the form and pressed Enter. That replaced the tolerance for all colors, as the form's heading said. If they wait, it turns into Red's form, and their typed 0.45 becomes 1.50, with a notice.
- **Older samples may be Blue by accident.** The first release's form started on Blue, so a Scarlet sample was saved as that. Such samples now count toward Blue's cutoff, and README.md doesn't say to look them over.
- **This release won't start on some of the first release's data,** if two codes or two customers' names differ only in the kind of space. It changes nothing, and its log gives the ids to mend in the old release. README.md doesn't mention that.
- **Every manager whom the settings add is named "Lab manager".** With two of them, a tolerance's history doesn't tell which one changed it. Nobody's name can be changed once they've joined.
- **An invitation whose mail is refused looks as if it was sent.** The relay refused the address, and People still said Invited. Only the server's log has the failure.

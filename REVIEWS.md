# Reviews

## 2027-01-08, at b7a0691

### What I tried
- **The built server:** calls by a stranger and by another company's inspector, readings at and past their limits, a technician taking over the lab's invitations, two managers demoting each other at once (60 times), ADMIN_EMAIL set to someone else's address, and a kill and restart. With 30,000 judged samples and 1,000 customers, no screen's query took over 0.4 s.
- **The page, in scenes:** odd readings in four languages, odd labels, the spreadsheet, sorting and searching, the three piles, stale forms, late, lost and repeated calls, going offline, Back after a sign-out, and typing while a form saves. An inspector's open page was sent nothing when a tolerance, a lot or a reading changed.
- **Not tried:** data from an older release, and a real spreadsheet program.

I found no wrong cutoff, no wrong answer for a lot, and no leak to an inspector.

### Bugs, worst first
**1. In a run of samples, starting the next code while one saves brings back an older shade and family.** Seen in Chromium, with the save held up for 0.3 s.
- **Input:** Open "Record samples". Record S1, 0.40, Navy, Blue. Change the shade to Scarlet and the family to Red, type S2 and 0.80, and press Enter. Press `S` before the reply comes. After it, type `3`, Tab, `1.2`, Enter.
- **Right answer:** S3 is Scarlet and Red, as it is when no key is pressed early. NOTES.md says that a run of samples keeps the last family.
- **What it did:** The form went back to Navy and Blue with no notice, and S3 was saved as Navy, Blue. So inspectors are given the wrong target, and their verdicts go into Blue's cutoff and not Red's. If the early key follows a run's first sample, the shade, fabric and family are emptied instead.
- **Also:** If `S3`, Tab, `1.2` are all typed before the reply, the reading, 1.2, ends up in "Code on the cloth". There's then a notice that the form was busy.
- **In a scene:** `tab.set_network(:late_request(300ms)); tab.press_in("Reading (ΔE)", "enter"); tab.press("S"); wait(5s)`.

**2. A shade that's corrected back can stay under "Look again", as "was Écru, now Écru".** This is small.
- **Input:** The shade is `E\u{301}cru`, with the accent as a character of its own, as pasted text can have it. P passes the sample. T corrects the shade to Ink, and then back by typing `Écru` (`\u{c9}cru`).
- **Right answer:** It returns to "Judged". It's the same word, and NOTES.md leaves out a change that can't be seen, so that no card reads "was Navy, now Navy".
- **What it did:** P's counts were 0, 1, 0, and the card said "Shade: was Écru, now Écru".

**3. The spreadsheet doesn't mark a date that has a time, or an amount in pounds.** This is small.
- **Input:** Samples whose code and shade are `Mar 12 3 PM` and `£5`. Choose "Download as CSV".
- **Right answer:** Each cell begins with an apostrophe, as NOTES.md says of whatever could be read as a number or an English date. `Mar 12, 2027` and `$5` do.
- **What it did:** Both were written bare.

### For the owner to decide
I saw each of these. Most are named in README.md or NOTES.md, and all may be deliberate.
- **A Hold can go unseen.** If a technician presses a key of the next lot's code while a check is on its way, the form is left with no answer in it. The Hold is saved, but is only in the list behind the dialog.
- **Retire can leave a looser tolerance than the form said.** Blue had 0.60, and its form said that retiring leaves 1.00. Another manager set all colors to 5.00 while the press was on its way. It was accepted, and a blue lot at 4.00 then shipped.
- **The lab can't tell that a verdict was given on another target.** P passed a blue sample and was disabled. Corrected to Scarlet and Red, it alone set Red's cutoff. P will never look again, and the sample's screen shows a plain Pass.
- **A corrected reading leaves no record on the lab's screens.** Changing a passed sample from 0.60 to 0.85 moved Blue's cutoff to 0.85. Its screen doesn't say that it was corrected, or by whom.
- **A held lot ships under another family.** L1 at 1.20 was held as Blue (0.60), and then shipped as Red (1.50). The form gives no warning, and the Hold is marked Superseded.
- **A leaver can keep a way in.** An inspector whom a technician had invited still gave verdicts after the technician was disabled. Also, a manager promoted a colleague's invitee and was then disabled. The invitee joined as a manager, and disabled the only other one. People named only the colleague.
- **A reading that's typed into a shade reaches inspectors,** as in "was Navy, now Navy 0.85".
- **Pressing the pile that's already open does nothing.** It doesn't clear a search, or the cards just pressed. So a sample that was judged from a search stayed under "Look again", though it had never been corrected.
- **A code or a customer's name can be invisible.** A lone U+200E is accepted as either.

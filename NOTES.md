# Notes

## Open questions
- Should a sample that's corrected and then corrected back stop a first press, even if the page didn't show both changes, as when its inspector was signed out? It doesn't, since the sample is then just as they saw it. Stopping it would take a saved revision on each sample, as a tolerance has.

## Rules that always hold
Who may see and do what:
- An **inspector** works for one customer. They see that company's samples and their own verdicts, and nothing of any other company.
- An inspector never sees a reading, a colleague's verdict, or who invited anyone. They learn nothing of any cutoff, tolerance or lot.
- A **technician** sees every customer, sample, reading, verdict, tolerance and lot. They add customers, record and correct samples, check lots, and invite, move and disable inspectors. People's "Invited by" column is the lab's check on that.
- A **manager** does all that, looks after the lab's own accounts, adopts and retires tolerances, and may delete a sample that has been judged. Any manager may demote or disable another.
- Anyone else sees only the sign-in form. Nobody joins without an invitation.
- Nobody's first press goes through on a tolerance or a sample that someone else has changed under their open form or card, whatever interrupted them, and however long ago. They're told, and may then press again.
- Nobody who has been in the lab becomes an inspector, since they have seen the readings. Nor does an inspector join the lab. That goes for a disabled account too.

Invitations:
- Nobody joins on an invitation once its known sender has been disabled, or has lost the right to send it.
- Disabling or demoting someone never removes a person who has joined, a verdict, or another sender's invitation.
- Invitations end together with the change to their sender's account, so none ends if that's refused. Someone who accepts at that moment either has joined and stays, or is refused.
- No invitation gives its sender more than 1,000 unaccepted ones, so that they can always be disabled. That never stops them sending one of their own again.

Samples and verdicts:
- Only the lab changes customers, samples, readings and whom an inspector works for.
- Every sample has one reading, and stays with the customer that it was recorded for.
- No two of a customer's samples have the same code.
- Only an inspector of the sample's own customer gives it a verdict, in their own name, and at most one.
- Nobody changes or removes another person's verdict, unless a manager deletes the whole sample.
- A sample keeps its code while it has verdicts, since the code says which cloth was judged.
- A correction never changes a verdict or its remark. The verdict counts while it waits for another look.
- One inspector's answer never clears another's "Look again".
- A run of samples keeps the shade, fabric and family of the last one saved, however fast the technician types.
- Correcting a reading never shows under "Look again", and puts nothing there, since inspectors learn nothing of readings.

The cutoff:
- A sample with tied verdicts, or with none, is left out. A majority is of the verdicts given so far, so one verdict is a majority.
- The verdicts of an inspector who has left or been moved still count.
- A reading on the cutoff passes. A cutoff is a reading, so 0.00 is the strictest, and "pass nothing" isn't one.
- No other cutoff disagrees with fewer majority verdicts.
- Of the cutoffs that disagree with equally few, it's the strictest.
- A color family's cutoff follows the same rules, from the samples that are in that family now.

Tolerances and lots:
- A tolerance changes only when a manager adopts or retires it, and never through a verdict, a correction or a deletion.
- Each such change is in the history, with who made it and when. The history is never edited.
- The tolerance in force for a family is its own, or else the one for all colors, or else none. The best cutoff never stands in.
- A lot's answer follows the tolerance in force when its check was saved: Ship at or under it, and Hold above it. With none in force, nothing is saved.
- A check is never edited or deleted, so its answer and its tolerance never change.
- The lot form shows the answer to its last saved check, with that lot's code, and says so if it's superseded.
- A lot isn't a sample. Nobody judges it, it affects no cutoff, and it may share a sample's code.

## Other rules
- A reading is a color difference (ΔE) from 0.00 to 99.99, with at most two decimals. It's never rounded.
- A customer has no cutoff until one of its samples has a majority.
- A customer's screen opens on all colors. Choosing a family narrows it, and clears any cutoff being tried. The first screen's cards and the spreadsheet always cover all colors.
- A sample's family has to be chosen, though a run of samples keeps the last one. A lot's is chosen afresh for each check, since it decides the answer.
- Typing during a sample's or a lot's save counts as the next one's, starting at its code. What's typed for the last field that they reach is entered after the save. The rest is left out with a notice, as is all of it if the save is refused.
- A tolerance is any valid reading, and needs no samples. Its form offers the cutoff that was on show when it opened, best or tried, with that one's warning.
- Adopting the same value again, or retiring nothing, adds no entry. Giving a family the value that it was borrowing does, since that's then its own.
- A form that has Retire says what that would leave in force, or that lots would be refused. It follows other managers' changes while it's open.
- A manager's change is refused if that tolerance has changed since they opened its form, even if it has changed back. They're shown the new value, and may then save. A change to the one for all colors doesn't stop a family's form.
- The table of tolerances has a row for all colors, and for each family with samples or its own tolerance. The row for all colors tries its tolerance on every sample, even in a family that has its own.
- A check is superseded by a later one of that customer's with the same code, whatever its family. Its answer then loses its color, in the list and in an open form. A refused check supersedes nothing.
- A lot's answer is large until the next lot is begun, even by typing that's then left out. It's then a line, such as "Last check: L1, Hold", until there's another answer or the form is closed. A refused check leaves that line.
- Searching the checks finds those whose code contains what's typed, compared as codes are.
- Codes, and customers' names, are compared without regard to case, extra spaces, the kind of space, or invisible characters.
- The lab's Shade filter has one choice for shades that differ only in spacing or invisible characters. A difference of case makes two, and a shade with nothing visible has none.
- An inspector may change or take back their verdict at any time. Their remark stays when they change it, and goes when they take it back.
- A remark that hasn't been saved stays on the device, for that inspector alone, until they save or discard it. A click outside a dialog doesn't close it.
- A judged sample's reading, shade, fabric and color family may still be corrected, and its verdicts stay.
- A sample is under an inspector's "Look again", and not "Judged", while its shade, fabric or color family differs from what it was at their last press of Pass or Fail. Its card has each difference, then and now, and nothing in between. One that they haven't judged gets no notice.
- Pass or Fail, even the same one again, moves it to "Judged" and keeps the remark. Taking the verdict back moves it to "To judge". Editing the remark moves nothing.
- A change of spacing or of invisible characters isn't a difference, since the card would read "was Navy, now Navy". A change of case is one.
- A verdict from before there was a "Look again" counts as given on the sample as it was at that upgrade.
- A correction that's undone still stops one press, if the card or the sample's screen has shown both changes.
- A page that's loaded afresh has no open form or card, so no earlier change stops a press on it. That includes one that nobody had clicked or typed in when its sign-in ended, since it then reloads as the sign-in form.
- A card that has been pressed stays in view until the inspector opens a pile, unless a correction then moves it to "Look again".
- An inspector's search looks in all three piles, by a sample's present code, shade and fabric.
- Labels aren't checked for readings. The form warns that inspectors see them.
- The lab is warned if a cutoff rests on fewer than ten samples, or if nothing has passed or nothing has failed.
- A stray reading that would squash the chart is drawn just past its right edge, and still counts. At most a quarter of the readings are treated as strays.
- Until an invitation is accepted, a manager can send it again with any role, since its holder has seen nothing. The old link then stops working.
- An invitation's sender is whoever last sent it. Moving the invitee, or changing their role from the menu, doesn't take it over.
- The limit of 1,000 counts expired invitations, and those of a disabled invitee. Taking over someone else's invitation counts as a new one. A sender who had more before there was a limit keeps them.
- Disabling someone ends all of their unaccepted invitations, even expired ones. Making a manager a technician ends those to the lab, and leaves those to inspectors.
- An invitation that ends is withdrawn: its link is refused, the invitee leaves People, and the address is free. Enabling or promoting the sender doesn't bring it back.
- Before disabling or demoting ends any invitation, People lists the addresses and asks. If the sender adds one meanwhile, nothing changes and it asks again. That second answer also covers any that follow, so nobody keeps their access by sending one after another. With over 1,000 addresses, the first answer does.
- People's "Invited by" column has the sender's name, and keeps it after the invitee accepts or the sender is disabled. It's blank for a manager whom the settings added, and for an account from before senders were recorded.
- An invitation from before senders were recorded has no known sender, and runs its course unless it's sent again.
- In the spreadsheet, a cell that could be read as a formula, a number or an English date, such as MAR12, begins with an apostrophe.
- A customer can be renamed, but not deleted.

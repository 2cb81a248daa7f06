# Notes

There are no open questions about the spec.

## Rules that always hold
Who may see and do what:
- An **inspector** works for one customer. They see that company's samples and their own verdicts. They learn nothing of another company, a reading or its correction, a colleague's verdict, a cutoff, a tolerance, a lot, or who invited anyone.
- A **technician** sees every customer, sample, reading, verdict, tolerance and lot. They add and rename customers, record and correct samples, delete those that nobody has judged, check lots, and invite, move and disable inspectors. Nobody outside the lab does any of that.
- A **manager** does all that, looks after the lab's own accounts, adopts and retires tolerances, and may delete a judged sample. Any manager may demote or disable another.
- Anyone else sees only the sign-in form.
- Nobody who has been in the lab becomes an inspector, since they have seen the readings. Nor does an inspector join the lab. That goes for a disabled account too.

A first press:
- A first press of Adopt, Retire, Pass, Fail, Take back or Delete is refused if someone else has changed its tolerance or sample under the open form, card or screen, whatever interrupted the person, and however long ago. They're told, see the new value, and may then press again. For a verdict, that means the sample's code, shade, fabric or family, and for Delete, also its reading or its counts of verdicts. A change that has been undone counts too. There are two exceptions:
  - A change to a sample that's undone unseen, so that the page didn't show both steps, stops no press.
  - A page that's loaded afresh has nothing open, so no earlier change stops a press on it. That includes one that nobody had clicked or typed in when its sign-in ended, since it then reloads as the sign-in form.
- The Correct form never overwrites a colleague's correction without telling the person.

Invitations:
- Nobody joins without an invitation, or on one whose known sender has lost the right to send it. So disabling someone ends all of their unaccepted invitations, even expired ones. Making a manager a technician ends those to the lab, and leaves those to inspectors. Neither removes a person who has joined, a verdict, or another sender's invitation.
- Invitations end together with the change to their sender's account, so none ends if that's refused. Someone who accepts at that moment either has joined and stays, or is refused.
- No invitation gives its sender more than 1,000 unaccepted ones, so that they can always be disabled. Expired ones count, and so do those of a disabled invitee. Taking over someone else's counts as a new one, but sending one's own again is never stopped.

Samples and verdicts:
- A customer is never deleted.
- Every sample has one reading, and stays with the customer that it was recorded for.
- No two of a customer's samples have the same code. A sample keeps its code while it has verdicts, since the code says which cloth was judged.
- Only an inspector of the sample's own customer gives it a verdict, in their own name, and at most one. Nobody else changes or removes it, unless a manager deletes the whole sample.
- A correction never changes a verdict or its remark. The verdict counts while it waits under "Look again", and only its own inspector's answer clears that. Correcting a reading puts nothing there.
- A run of samples keeps the shade, fabric and family of the last one saved, however fast the technician types.

The cutoff:
- No other cutoff disagrees with fewer majority verdicts, and of those that disagree with equally few, it's the strictest. A color family's goes by the samples that are in that family now.
- A sample with tied verdicts, or with none, is left out. A majority is of the verdicts given so far, so one verdict is a majority. Those of an inspector who has left or been moved still count.
- A reading on the cutoff passes. A cutoff is a reading, so 0.00 is the strictest, and "pass nothing" isn't one.

Tolerances and lots:
- A tolerance changes only when a manager adopts or retires it. Each such change is in the history, with who made it and when, and the history is never edited.
- The tolerance in force for a family is its own, or else the one for all colors, or else none. The best cutoff never stands in.
- A lot's answer follows the tolerance in force when its check was saved: Ship at or under it, and Hold above it. With none in force, nothing is saved. A check is never edited or deleted.
- The lot form shows the answer to its last saved check, with that lot's code, and says so if it's superseded.
- A lot isn't a sample. Nobody judges it, it affects no cutoff, and it may share a sample's code.

## Other rules
What the lab types:
- A reading is from 0.00 to 99.99, with at most two decimals. It's never rounded.
- Codes, and customers' names, are compared without regard to case, extra spaces, the kind of space, or invisible characters. A search of the lots finds the codes that contain what's typed, compared in the same way.
- A sample's family has to be chosen at the start of a run. A lot's is chosen afresh for each check, since it decides the answer.
- Typing during a sample's or a lot's save counts as the next one's, starting at its code. What's typed for the last field that they reach is entered after the save. The rest is left out with a notice, as is all of it if the save is refused.
- A click outside a dialog doesn't close it.

What the lab is shown:
- A customer's screen opens on all colors. Choosing a family narrows it, and clears any cutoff being tried. The first screen's cards and the spreadsheet always cover all colors.
- A cutoff has a warning if it rests on fewer than ten samples, or if nothing has passed or nothing has failed.
- A stray reading that would squash the chart is drawn just past its right edge, and still counts. At most a quarter of the readings are treated as strays.
- The Shade filter has one choice for shades that differ only in spacing or invisible characters. A difference of case makes two, and a shade with nothing visible has none.
- In the spreadsheet, an apostrophe begins a cell that looks like a formula, or like a date or a time such as 3-1, MAR12 or 1 PM. Some cells that a spreadsheet may convert have none, such as 12 and those that README.md names.

Tolerances and lots:
- A tolerance is any valid reading, and needs no samples. Its form offers the cutoff that was on show when it opened, best or tried, with that one's warning.
- The form says what's in force, and what Retire would leave or that lots would then be refused. It follows other managers' changes while it's open, and a change to the tolerance for all colors doesn't stop a press in a family's form.
- Adopting the same value again, or retiring nothing, adds no entry to the history. Giving a family the value that it was borrowing does, since that's then its own.
- The table of tolerances has a row for all colors, and for each family with samples or its own tolerance. The row for all colors tries its tolerance on every sample, even in a family that has its own.
- A check is superseded by a later one of that customer's with the same code, whatever its family. Its answer then loses its color, in the list and in an open form. A refused check supersedes nothing.
- A lot's answer is large until the next lot is begun, even by typing that's then left out. It's then a line, such as "Last check: L1, Hold", until there's another answer or the form is closed. A refused check leaves that line.

Inspectors:
- An inspector may change or take back their verdict at any time. Their remark stays when they change it, and goes when they take it back. A remark that hasn't been saved stays on the device, for that inspector alone, until they save or discard it.
- A judged sample is under "Look again" while its shade, fabric or family differs from what it was at that inspector's last Pass or Fail, and its card has each difference, then and now. A change of case is a difference, but one of spacing or invisible characters isn't. Pass or Fail, even the same again, moves it to "Judged", taking the verdict back moves it to "To judge", and a remark moves nothing. A verdict from before there was a "Look again" counts as given on the sample as it was at that upgrade.
- A card that has been pressed stays in view until the inspector opens a pile, unless a correction then moves it to "Look again".
- A search looks in all three piles, by a sample's present code, shade and fabric.

Invitations:
- Until an invitation is accepted, a manager can send it again with any role, since its holder has seen nothing. The old link then stops working.
- An invitation's sender is whoever last sent it, and moving the invitee or changing their role doesn't take it over. People's "Invited by" keeps that name after the invitee joins or the sender is disabled. It's blank for a manager whom the settings added, and for an invitation from before senders were recorded, which runs its course unless it's sent again.
- Before disabling or demoting ends any invitation, People lists the addresses and asks. If the sender adds one meanwhile, nothing changes and it asks again. That second answer also covers any that follow, so nobody keeps their access by sending one after another. For a sender with over 1,000 from before the cap, the first answer does.
- An invitation that ends is withdrawn: its link is refused, the invitee leaves People, and the address is free. Enabling or promoting the sender doesn't bring it back.

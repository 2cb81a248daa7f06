# Where the Eye Says No

A web app for a fabric lab. Technicians record dyed samples, each with an instrument's reading of how far it is from its target (ΔE). Each customer's inspectors pass or fail the real cloth, without seeing the readings. The app finds the cutoff that disagrees with the fewest of their majority verdicts, and shows the lab a chart, the samples on the wrong side of the line, and what any other cutoff would do. It does that for all colors, or for one color family. If the lab corrects a sample's shade, fabric or family, each inspector who had judged it finds it under "Look again", with what changed.

A best cutoff moves with the verdicts, so the lab works to *tolerances*, which a manager adopts for all colors or for one family. Each production lot is checked against the one in force, and the answer, Ship or Hold, is kept.

    ADMIN_EMAIL=you@example.com ADMIN_PASSWORD=a-long-password stet run --watch

Open http://127.0.0.1:8081 and sign in, as the lab's first manager. Add a customer, record a few samples, and invite an inspector. Their link is printed in the terminal, so open it in a private window. A customer has three screens: choose a family and adopt its tolerance under Cutoffs, compare them all under Tolerances, and check a lot under Lots. That command and `stet test` need Node 22.15 or later.

NOTES.md has the rules. To read the code, start with share/cutoff.stet, src/state.stet (the data and its rules) and src/access.stet (who may see what). The claims are written in the terms of src/facts.stet. The page is in site/src/.

## What's proved and what's tested
| What's proved | Where the proof stops |
|-|-|
| The cutoff that the lab is sent is the best for that customer's saved samples, or for those of the chosen family. None from 0.00 to 99.99 disagrees with fewer majority verdicts, and every stricter one disagrees with more. Tied samples don't count, and there's a cutoff whenever some sample has a majority | At what the server sends. Drawing it is only tested |
| A report has each of the customer's samples once, or each of the chosen family's, and no others, each with its own reading, and with each verdict counted once. The first screen has every customer, with its own cutoff and counts. The lab is never refused a customer's report | Customers' names and order, that the first screen opens, and the list of who said what on a sample's screen are only tested |
| A cutoff above 0.00 is never higher than the highest reading that a majority has passed | It's a claim on the search, in share/cutoff.stet |
| The table of tolerances has a row for just all colors and the families with samples or their own tolerance. Each has the best cutoff, the tolerance in force, whether that's borrowed, and how many majority verdicts each gets wrong | At what the server sends. The rows' order, that none comes twice, and that the table opens are only tested |
| Adopting or retiring succeeds just when a manager asks and saw that tolerance as it is. It's saved as it was sent, no other changes, and the history gains an entry just if the value is new | That the form sends what the manager saw when they opened it, and the history's screen, are only tested |
| What the lab is sent as left by retiring a tolerance is what retiring it then would leave in force | At what the server sends. The form's sentence is only tested. Another manager may still change the one for all colors before the press arrives |
| A lot's check succeeds just when the lab asks and a tolerance is in force. It's Ship at or under that, and Hold above it. What the technician is told is what's saved, and no sample, verdict or tolerance changes | At what the server sends. Showing it is only tested |
| Each listed check has the lot, the answer and the tolerance that were saved | Which checks are listed, their order, the search, the checker's name and "Superseded" are only tested |
| An inspector's list has all of their company's samples and no others, with only their own verdicts and remarks | At what the server sends |
| With each sample, an inspector is sent just those of its shade, fabric and family that differ from when they gave their verdict, with the values then and now. One that they haven't judged has none | At what the server sends. Which spacing and invisible characters are ignored, the differences' order, the piles and their counts are only tested |
| A correction changes no verdict or remark, nor the record of what each was given on. Pass or Fail clears that inspector's differences and nobody else's, and a remark or a refused press clears none | At what the server saves |
| No reply or refusal to an inspector depends on a reading, a tolerance, a lot, a colleague's verdict or another company, and correcting a reading leaves them no trace. That covers their list, their account's details, any run of verdicts and remarks, and the lab's calls about customers, samples, reports, tolerances and lots, which always refuse them | It covers the calls that are listed in src/secrecy.stet, and takes the samples' ids as given. The ids, and the calls about people and passwords, are only tested. Nothing checks how long a reply takes |
| A sample, a correction, a verdict and a remark are each saved as they were sent, and changing a verdict keeps its remark. A verdict is accepted whenever its inspector may give it and saw the sample as it is | That the other changes are accepted is only tested |
| Moving an inspector puts them in the company that was chosen, and moves nobody else. An invitation lets nobody into any company but the one that was chosen | That an invitation goes to the right person, and gives them that company, is only tested |
| An invitation is saved under whoever sent it, and nobody sends one in another's name | The name that People shows for them is only tested |
| Disabling or demoting someone changes no verdict, and no name, company or sender of anyone whom they didn't invite | It covers the app's own tables. The accounts are in Stet's, so that those stay is only tested |
| The step that ends a sender's invitations picks just the unaccepted ones that they could no longer send | That disabling and demoting take that step, and that the link is then refused, are only tested. The compiler refuses any other code that disables someone or sets a role |
| Only the lab changes customers, samples, readings and whom an inspector works for. A customer is never deleted | These last six rows hold of every change. Rows that another release saved aren't checked |
| A sample has one reading, stays with its customer, and keeps its code while it has verdicts | |
| Only an inspector of a sample's own company gives it a verdict. Nobody else changes that, unless a manager deletes the sample | |
| Whatever corrects a judged sample's label saves the one that each verdict was given on. That's never edited, and only that inspector clears it, unless the sample is deleted | |
| Only a manager changes a tolerance, and never along with a sample, a reading or a verdict. Each such change adds a true entry to the history, in their name. No entry is edited or removed | |
| A new check has the tolerance then in force, the answer that follows from it, and who made it and when. No check is edited or deleted | |

**Checked at run time,** on every change, and tested:
- Nobody who has accepted an invitation crosses between the lab and a customer. That goes by account, so it also rests on there being no way to delete one and invite its address again, which is only tested. The tests try disabled accounts, repeated invitations, a race with accepting, and drawn histories of an account.
- Once someone has joined, the record of who invited them never changes.
- No invitation gives its sender more than 1,000 unaccepted ones.
- Samples' codes and customers' names are unique.

**Only tested:**
- The page. Its figures, chart, wrong-side lists and spreadsheet are compared with an example that was worked out by hand, and with a plain model, on drawn samples and on a customer with 2,000.
- The screens for families, tolerances and lots, against examples that were worked out by hand. What the server sends them is also compared with a plain model, over drawn histories of two customers.
- The three piles and their cards, against examples that were worked out by hand. What the server sends them is also compared with a plain model, over drawn corrections and answers.
- That data from before tolerances opens, even with a sender who is over the cap, and that its verdicts start under "Judged".
- That a quick second press is the one that's saved, that typing outlasts a stray click, and that the screens fit a phone.
- Which codes and names count as the same, and which of the spreadsheet's cells are marked as text. No real spreadsheet has opened the file.
- Who may invite, promote or disable whom.
- That nobody joins on an invitation whose sender has lost the right to send it. The tests try drawn histories of five accounts, restarts, races with accepting and with sending, and older invitations that have no sender.
- That People asks before it ends an invitation, and lists the right addresses.
- Races, lost replies and crashes, for samples, verdicts and lots, a race between two managers' tolerances, and one between a correction and two answers.

The proofs trust Stet's store and sign-in, and say nothing of a call that panics.

## What it trusts the lab's staff not to do
Nothing stops them from:
- Inviting a second address of their own, or a friend's. As an inspector, that account gives verdicts that count, by someone who knows the readings. Once it has joined, it stays when they leave, and so do the invitations that it sends. So when someone leaves, filter People by "Invited by", and look over whom they let in, and whom those let in.
- Moving an inspector to another company, or promoting someone whom a colleague invited. People doesn't show who did that.
- Shutting out all the other managers, if they're a manager.
- Typing a reading into a code, a shade or a fabric, where inspectors see it.
- Correcting a judged sample's shade, fabric or color family to that of other cloth, or its reading to a false one. Its verdicts still count. Its inspectors are asked to look again, but never about a reading.
- Checking a held lot again with a false reading, or under a family with a looser tolerance. The earlier check stays in the list, marked Superseded.

## The page's parts
It uses Stet's look, data table, dialogs, menus, tabs, toasts, tooltips, drafts and icons. Stet has no chart, so that's our own. A company or a family is chosen with a plain select and not the combobox, since the lists are short. A customer's three screens are joined by links and not tabs, since each has its own address and data. The shortcuts widget is left out so that a stray key can't give a verdict.

A customer's screen loads all of its samples at once. The server is tested with 5,000, and the page with 2,000. Its lots are sent a page at a time. With 100,000, a page and a search took 0.2 s together.

## Putting it online
Stet's pages are experimental, and `stet doc KNOWN.pages` lists their known bugs.

For a hosting service, run `stet release --verify --target x86_64-linux-gnu` and then `stet deploy docker`, which adds a Dockerfile and out/backup. Ship everything in out/, and give it these settings. `stet doc DEPLOY BACKUPS` has the rest.
- HOST=0.0.0.0 serves other machines, and PORT is 8080 by default. HOSTS lists the names that people call it by, separated by commas, such as notes.example.com or a router's nas.lan or nas.fritz.box. The server refuses any other, apart from an address or a local name such as localhost.
- STET_BEHIND_PROXY=https says that a proxy in front of it handles TLS. With no proxy, as on a local network, set it to `none`. Passwords and cookies then travel unencrypted.
- DATA is the folder that it saves in, which has to be on a disk that lasts. After the first start, set DATA_THERE=1, so that it won't start empty if that disk is missing. Back it up with `out/backup --from FOLDER --to NEW_FOLDER`, and never with cp.
- Invitations sent by a release that had no "Invited by" column don't end with their sender, so withdraw a leaver's by hand. Once a sender has been saved, such a release won't start on the data unless it's told to drop them (`stet doc STORE-MIGRATIONS.back`).
- Once a tolerance has been adopted, a release from before tolerances won't start on the data unless it's told to drop them, and the lots with them.
- Once a judged sample's shade, fabric or family has been corrected, a release from before "Look again" may not start on the data unless it's told to drop the table earlier_labels. That empties the pile, and loses no verdict.
- A sender who had over 1,000 unaccepted invitations before the cap keeps them. Disabling one was measured with 50,000, and ran out of memory with 200,000, so withdraw most of such a flood first.
- ADMIN_EMAIL and ADMIN_PASSWORD add a manager. Use an address that's yours, since its mail can reset the password. If no manager can sign in, a new address adds another.
- SMTP is the mail relay's HOST:PORT, and SMTP_LOGIN is user:password@HOST if it needs a login. MAIL_FROM is the sender's address, and SITE_URL is where a mail's links lead.

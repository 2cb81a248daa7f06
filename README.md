# Where the Eye Says No

A web app for a fabric lab. Technicians record dyed samples, each with an instrument's reading of how far it is from its target (ΔE). Each customer's inspectors pass or fail the real cloth, without seeing the readings. The app finds the cutoff that disagrees with the fewest of their majority verdicts, and shows the lab a chart, the samples on the wrong side of the line, and what any other cutoff would do. It does that for all colors, or for one color family. If the lab corrects a sample's shade, fabric or family, each inspector who had judged it finds it under "Look again", with what changed.

A best cutoff moves with the verdicts, so the lab works to *tolerances*, which a manager adopts for all colors or for one family. Each production lot is checked against the one in force, and the answer, Ship or Hold, is kept.

    ADMIN_EMAIL=you@example.com ADMIN_PASSWORD=a-long-password stet run --watch

Open http://127.0.0.1:8081 and sign in, as the lab's first manager. Add a customer, record a few samples, and invite an inspector. Their link is printed in the terminal, so open it in a private window. A customer has three screens: choose a family and adopt its tolerance under Cutoffs, compare them all under Tolerances, and check a lot under Lots. That command and `stet test` need Node 22.15 or later.

NOTES.md has the rules. To read the code, start with share/cutoff.stet, src/state.stet (the data and its rules) and src/access.stet (who may see what). The claims are written in the terms of src/facts.stet. The page is in site/src/.

## What's proved and what's tested
The proofs are about the server: what it does with a call, what it saves and what it sends back. **What a form fills in and sends, and what a screen shows, are only tested.** The proofs also trust Stet's store and sign-in, and say nothing of a call that panics. REVIEWS.md has the bugs that reviews have found.

### Cutoffs
| What's proved | What's only tested |
|-|-|
| The cutoff is the best for the customer's samples, or for those of the chosen family. None from 0.00 to 99.99 disagrees with fewer majority verdicts, and every stricter one disagrees with more | |
| Tied samples don't count, and there's a cutoff whenever some sample has a majority | |
| A cutoff above 0.00 is never higher than the highest reading that a majority has passed | |
| The lab can always get a customer's report. It has each of the customer's samples once, or each of the chosen family's, and no others. Each has its own reading, and each verdict is counted once | The list of who said what about a sample |
| The lab's first screen is sent every customer, each with its own cutoff and counts | The customers' names and order, and that the lab is never refused this list |

### Tolerances and lots
| What's proved | What's only tested |
|-|-|
| Only a manager adopts or retires a tolerance. Their change is saved if the tolerance is still as they saw it, and refused if not. No other tolerance changes | That the form sends what they saw when they opened it |
| No change to a sample, a reading or a verdict changes a tolerance | |
| The history gains a true entry, in the manager's name, when a tolerance gets a new value, and at no other time. No entry is edited or removed | Listing the history |
| The table of tolerances has a row for all colors, a row for each family with samples or its own tolerance, and no others. Each has the best cutoff, the tolerance in force, whether that's borrowed, and how many majority verdicts each gets wrong | The rows' order, that none comes twice, and that the lab is never refused the table |
| Retiring a tolerance leaves in force what the server said it would, unless the one for all colors has changed since. If it has, Retire still goes ahead | |
| Only the lab checks a lot. The check is accepted if a tolerance is in force, and refused if not. The answer is Ship at or under that tolerance, and Hold above it | |
| A check is saved with the answer that was given, the tolerance used, and who made it and when. It changes no sample, verdict or tolerance, and is never edited or deleted | |
| Each listed check has the lot, the answer and the tolerance that were saved | Which checks are listed, their order, the search, the checker's name and "Superseded" |
| The lab can always ask for one saved check, as the lot form does, and gets its lot, answer and tolerance | Whether it's marked "Superseded", and that the form shows it |

### Samples and verdicts
| What's proved | What's only tested |
|-|-|
| Only the lab changes customers, samples and readings. A customer is never deleted | |
| A sample has one reading, stays with its customer, and keeps its code while it has verdicts | |
| A sample, a correction, a verdict and a remark are each saved as the server received them. Changing a verdict keeps its remark | That a valid sample, correction or remark is accepted |
| Only an inspector of a sample's own company gives it a verdict. Nobody changes or removes another person's, unless a manager deletes the sample | |
| An inspector's press of Pass or Fail is accepted if the sample's code, shade, fabric and family, and their own verdict, are still as they saw them. It's refused if not | |
| An inspector's list has all of their company's samples and no others, with only their own verdicts and remarks | |
| A correction changes no verdict or remark, and the app remembers the shade, fabric and family that each verdict was given on | |
| An inspector is told which of those three differ from when they gave their verdict, with the values then and now. They're told of none for a sample that they haven't judged | A shade or a fabric is first tidied of extra spaces and invisible characters. That this hides no real change is only tested. So are the differences' order, and which pile a sample is in |
| Pass or Fail clears that inspector's differences, and nobody else's. A remark or a refused press clears none | |

### What inspectors can't learn
| What's proved | What's only tested |
|-|-|
| What an inspector is sent doesn't depend on any reading, tolerance or lot, on a colleague's verdict, or on another company. That covers their list, their account's details, and the replies to their verdicts and remarks | That samples' ids give nothing away, and nor do the calls about people and passwords |
| Correcting only a reading changes nothing in those replies | |
| The lab's calls about customers, samples, reports, tolerances and lots always refuse an inspector, in words that don't depend on what's saved | |

These cover the calls that are listed in src/secrecy.stet, so a new call isn't covered until it's added there. They don't stop the lab from typing a reading into a code, a shade or a fabric, and nothing checks how long a reply takes.

### People
| What's proved | What's only tested |
|-|-|
| Only the lab changes whom an inspector works for. Moving one puts them in the company that was chosen, and moves nobody else | |
| An invitation lets nobody into any company but the one that was chosen | That it goes to the right person, and gives them that company |
| An invitation is saved under whoever sent it, and nobody sends one in another's name | The name that People shows for the sender |
| Disabling or demoting someone changes no verdict. Nor does it change the name, company or sender of anyone whom they didn't invite | That other people's accounts stay, and that those whom they invited keep their name and company once they've joined |
| When a sender's invitations are ended, the ones picked are the unaccepted ones that they could no longer send, and no others | That disabling or demoting someone does end them, and that the links are then refused |
| Nothing but Disable disables someone. A role is changed only by making someone a manager or a technician, or by inviting them | |

Rules about saved data are proved of each change that this release makes. Data that another release saved isn't checked against them.

### The rest
**Checked at run time,** on every change, and tested:
- Nobody who has accepted an invitation crosses between the lab and a customer. That goes by account, so it also rests on there being no way to delete one and invite its address again, which is only tested. The tests try disabled accounts, repeated invitations, a race with accepting, and drawn histories of an account.
- Once someone has joined, the record of who invited them never changes.
- No invitation gives its sender more than 1,000 unaccepted ones.
- Samples' codes and customers' names are unique.

**Only tested:**
- The page. Its figures, chart, wrong-side lists and spreadsheet are compared with an example that was worked out by hand, and with a plain model, on drawn samples and on a customer with 2,000.
- The screens for families, tolerances and lots, against examples that were worked out by hand. What the server sends them is also compared with a plain model, over drawn histories of two customers.
- The three piles and their cards, against examples that were worked out by hand. What the server sends them is also compared with a plain model, over drawn corrections and answers.
- That data from before tolerances opens, even with a sender who is over the cap, and that its verdicts start under "Judged".
- That a run of samples keeps its shade, fabric and family, that no early key lands in another field, and that the lot form keeps its last answer. The tests put a save's reply between each two keys of the next entry. The form's "Superseded" is compared with a plain model, over drawn checks and outages.
- That a first press of Adopt, Retire, Pass or Delete is refused if someone else has changed its record, through a new sign-in, an outage, a restart, a long break or a lost press.
- That the Shade filter has one choice for each shade, over drawn spellings.
- That a quick second press is the one that's saved, that typing outlasts a stray click, and that the screens fit a phone.
- Which codes and names count as the same, and which of the spreadsheet's cells are marked as text. No real spreadsheet has opened the file.
- Who may invite, promote or disable whom.
- That nobody joins on an invitation whose sender has lost the right to send it. The tests try drawn histories of five accounts, restarts, races with accepting and with sending, and older invitations that have no sender.
- That People asks before it ends an invitation, and lists the right addresses.
- Races, lost replies and crashes, for samples, verdicts and lots, a race between two managers' tolerances, and one between a correction and two answers.

## What it trusts the lab's staff not to do
Nothing stops them from:
- Inviting a second address of their own, or a friend's. As an inspector, that account gives verdicts that count, by someone who knows the readings. Once it has joined, it stays when they leave, and so do the invitations that it sends. So when someone leaves, filter People by "Invited by", and look over whom they let in, and whom those let in.
- Moving an inspector to another company, or promoting someone whom a colleague invited. People doesn't show who did that.
- Shutting out all the other managers, if they're a manager.
- Typing a reading into a code, a shade or a fabric, where inspectors see it.
- Correcting a judged sample's shade, fabric or color family to that of other cloth, or its reading to a false one. Its verdicts still count. Its inspectors are asked to look again, but never about a reading.
- Checking a held lot again with a false reading, or under a family with a looser tolerance. The earlier check stays in the list, marked Superseded.

## The page's parts
It uses Stet's look, data table, dialogs, menus, tabs, toasts, tooltips, drafts and icons. Stet has no chart, so that's our own. A company or a family is chosen with a plain select and not the combobox, since the lists are short. A customer's three screens are joined by links and not tabs, since each has its own address and data. The shortcuts widget is left out so that a stray key can't give a verdict. site/src/decision.stet takes the place of `calls.deciding_on`, which lets an old press through after a sign-in.

A customer's screen loads all of its samples at once. The server is tested with 5,000, and the page with 2,000. Its lots are sent a page at a time. With 100,000, a page and a search took 0.2 s together.

## Putting it online
Stet's pages are experimental, and `stet doc KNOWN.pages` lists their known bugs.

For a hosting service, run `stet release --verify --target x86_64-linux-gnu` and then `stet deploy docker`, which adds a Dockerfile and out/backup. Ship everything in out/, and give it these settings. `stet doc DEPLOY BACKUPS` has the rest.
- HOST=0.0.0.0 serves other machines, and PORT is 8080 by default. HOSTS lists the names that people call it by, separated by commas, such as notes.example.com or a router's nas.lan or nas.fritz.box. The server refuses any other, apart from an address or a local name such as localhost.
- STET_BEHIND_PROXY=https says that a proxy in front of it handles TLS. With no proxy, as on a local network, set it to `none`. Passwords and cookies then travel unencrypted.
- DATA is the folder that it saves in, which has to be on a disk that lasts. After the first start, set DATA_THERE=1, so that it won't start empty if that disk is missing. Back it up with `out/backup --from FOLDER --to NEW_FOLDER`, and never with cp.
- Invitations sent by a release that had no "Invited by" column don't end with their sender, so withdraw a leaver's by hand. Once a sender has been saved, such a release won't start on the data unless it's told to drop them (`stet doc STORE-MIGRATIONS.back`).
- Once a tolerance has been adopted, a release from before tolerances won't start on the data unless it's told to drop them, and the lots with them.
- Once a judged sample's shade, fabric or family has been corrected, a release from before "Look again" may not start on the data unless it's told to drop the table earlier_labels. That empties the pile, and loses no verdict.
- A sender who had over 1,000 unaccepted invitations before the cap keeps them. Disabling one was measured with 50,000, and ran out of memory with 200,000, so withdraw most of such a flood first.
- ADMIN_EMAIL and ADMIN_PASSWORD add a manager. Use an address that's yours, since its mail can reset the password. If no manager can sign in, a new address adds another.
- SMTP is the mail relay's HOST:PORT, and SMTP_LOGIN is user:password@HOST if it needs a login. MAIL_FROM is the sender's address, and SITE_URL is where a mail's links lead.

# Where the Eye Says No

This web app helps a fabric lab to find out how far a color can be from its target before a customer rejects it.

The lab's technicians record dyed samples, each with an instrument's reading of that distance, which is called ΔE. The customer's inspectors pass or fail the real cloth, and never see the readings. The app then finds the *cutoff*, which is the reading that disagrees with the fewest of their majority verdicts. It does that for all colors, or for one color family, and shows the lab a chart and the samples on the wrong side of the line.

A cutoff moves as verdicts come in, so a manager adopts a fixed *tolerance* to work to. Each production lot is checked against that, and gets the answer Ship or Hold.

## Try it
You need Stet, and Node 22.15 or later. Start the app from this folder, and wait until it prints `ready 8080`. It saves its data in the folder data/.

    ADMIN_EMAIL=you@example.com ADMIN_PASSWORD=a-long-password stet run

1. Open http://127.0.0.1:8080, and sign in with that address and password. You're the lab's first manager.
2. Press **Add a customer**, type `North`, and press **Add**. Then click North's card.
3. Press **Record samples**. Type the code `S1`, the reading `0.40` and the shade `Navy`, choose Blue, and press **Record**. The form keeps the shade and the family, so record `S2` at `0.80` and `S3` at `1.20`. Then press **Close**.
4. Open the **⋯** menu, and choose **Invite an inspector**. Type `Pat` and `pat@example.com`, and press **Invite**. No mail is set up, so Pat's link is printed in the terminal.
5. Open that link in a private window, set a password, and sign in as `pat@example.com`. Pass S1 and S2, and fail S3.
6. Go back to your own window. The best cutoff is now **ΔE 0.80**, which agrees with the eye on 3 of 3 samples. A warning says that this rests on few samples.
7. Press **Adopt a tolerance**. The form offers 0.80, so press **Adopt**. That's now the tolerance for all colors.
8. Open **Lots**, and press **Check a lot**. Type the code `L1` and the reading `0.95`, choose Blue, and press **Check**. The answer is **Hold**. A blue lot `L2` that reads `0.80` gets **Ship**.

To give one color family its own tolerance, choose it under **Cutoffs** before you adopt. **Tolerances** compares them all, and **People** is where you invite the lab's own staff. NOTES.md has the rules in full.

## What's proved and what's tested
Stet proves some rules for every possible input. The proofs here are about the server: what it does with a call, what it saves and what it sends back. **What a form sends and what a screen shows are only tested.** The proofs trust Stet's store and sign-in, and they don't cover a call that panics, or data that another release saved.

### Proved
**The cutoff is the best one.** No reading from 0.00 to 99.99 disagrees with fewer majority verdicts, and every stricter one disagrees with more. Tied samples don't count, and there's a cutoff just when some sample has a majority. The lab can always get a customer's report, which has just that customer's samples, or just the chosen family's, with each verdict counted once. The first screen and the table of tolerances are sent the best cutoffs too, with true counts of their mistakes.

**Only a manager changes a tolerance.** Their change is saved if the tolerance is still as they saw it, and is refused if not. Each new value gets a true entry in the history, and no entry is edited or removed. Listing the history is only tested.

**A lot's answer follows the tolerance in force.** It's Ship at or under that, and Hold above it, and the check is refused if there's none. Only the lab checks a lot, and a saved check is never edited or deleted. Which checks are listed, and which are marked Superseded, is only tested.

**Samples and verdicts are saved as the server received them.** Only the lab changes samples, and a sample keeps its code while it has verdicts. Only an inspector of the sample's own company gives it a verdict, which is accepted just if the sample's code, shade, fabric and family, and their own verdict, are still as they saw them. Nobody else changes that verdict, unless a manager deletes the sample. That a valid sample, correction or remark is accepted is only tested.

**A correction changes no verdict.** Each inspector is sent the ways in which a sample's shade, fabric or family differs from when they judged it. Extra spaces and invisible characters are left out first, and it's only tested that this hides no real change. Putting the sample under "Look again" is the page's job, so that's only tested too.

**Inspectors aren't sent the readings.** Their list, their account's details and the replies to their verdicts and remarks don't depend on any reading, tolerance or lot, on a colleague's verdict, or on another company. The lab's calls about customers, samples, reports, tolerances and lots always refuse them. This covers the calls that are listed in src/secrecy.stet, and doesn't stop the lab from typing a reading into a shade. It's only tested that samples' ids, and the calls about people and passwords, give nothing away, and nothing checks how long a reply takes.

**An invitation lets nobody into any company but the chosen one,** and is saved under whoever sent it. That it reaches the right person, and lets them in, is only tested. When a sender loses a right, the invitations that are picked to end are just the unaccepted ones that they could no longer send. It's only tested that disabling or demoting someone does end those, and that the links are then refused.

### Checked on every change
The server refuses any change that would break one of these rules. They're tested, but not proved.
- Nobody who has joined crosses between the lab and a customer. This goes by account, and it's only tested that an account can't be deleted and invited afresh.
- Once someone has joined, the record of who invited them never changes.
- No invitation gives its sender more than 1,000 unaccepted ones.
- Customers' names are unique, and so are the codes of each customer's samples.

### Only tested
- The screens and the spreadsheet are compared with examples that were worked out by hand, including the one above. A customer's screen, the tolerances, the lots and the corrections are also compared with plain models, on random data.
- Tests try who may invite, promote or disable whom, over random histories of several accounts.
- Tests try a first press on something that has changed, through a new sign-in, an outage, a restart or a long break.
- Tests try fast typing while a form saves, which spellings count as the same, and that the screens fit a phone.
- Tests try races, lost replies and crashes, and that data from earlier releases opens.

## Known limits
- A shade or a fabric that's corrected and then corrected back can stay under "Look again", as "was Écru, now Écru", if its accent was first pasted as a character of its own.
- The spreadsheet doesn't mark a date with a time, such as `Mar 12 3 PM`, or an amount such as `£5`, so a spreadsheet program may convert them. No real one has been tried.
- The warning about a weak cutoff is shown only under Cutoffs and in the tolerance form.
- Retire can leave a looser tolerance than its form said, if another manager changes the one for all colors at that moment.
- On a slow connection, the tolerance form can open for the family that was chosen before, so read its heading.
- The lab's screens don't show that a reading was corrected, or that a verdict was given on an earlier shade, fabric or family.
- Pressing the pile that's already open doesn't clear an inspector's search, or the cards that they've just pressed.
- A code or a customer's name is accepted even if all of its characters are invisible.
- Every manager whom the settings add is named "Lab manager", and nobody's name can be changed once they've joined.
- If the mail relay refuses an invitation, People still says Invited. Only the server's log has the failure.
- A customer's screen loads all of its samples at once. That took under 2 seconds with 5,000, and about 5 seconds with 20,000.

## What it trusts the lab's staff not to do
Nothing stops them from:
- Inviting a second address of their own, or a friend's. As an inspector, that account gives verdicts that count, by someone who knows the readings. Once it has joined, it stays when they leave, and so do the invitations that it sends. So when someone leaves, filter People by "Invited by", and look over whom they let in, and whom those let in.
- Moving an inspector to another company, or promoting someone whom a colleague invited. People doesn't show who did that.
- Shutting out all the other managers, if they're a manager.
- Typing a reading into a code, a shade or a fabric, where inspectors see it.
- Correcting a judged sample's shade, fabric or color family to that of other cloth, or its reading to a false one. Its verdicts still count. Its inspectors are asked to look again, but never about a reading.
- Checking a held lot again with a false reading, or under a family with a looser tolerance. The earlier check stays in the list, marked Superseded.

## Putting it online
Stet's pages are experimental, and `stet doc KNOWN.pages` lists their known bugs.

For a hosting service, run `stet release --verify --target x86_64-linux-gnu` and then `stet deploy docker`, which adds a Dockerfile and out/backup. Ship everything in out/, and give it these settings. `stet doc DEPLOY BACKUPS` has the rest. The Dockerfile and out/backup haven't been tried with this app.
- HOST=0.0.0.0 serves other machines, and PORT is 8080 by default. HOSTS lists the names that people call it by, separated by commas, such as notes.example.com or a router's nas.lan or nas.fritz.box. The server refuses any other, apart from an address or a local name such as localhost.
- STET_BEHIND_PROXY=https says that a proxy in front of it handles TLS. With no proxy, as on a local network, set it to `none`. Passwords and cookies then travel unencrypted.
- DATA is the folder that it saves in, which has to be on a disk that lasts. After the first start, set DATA_THERE=1, so that it won't start empty if that disk is missing. Back it up with `out/backup --from FOLDER --to NEW_FOLDER`, and never with cp.
- ADMIN_EMAIL and ADMIN_PASSWORD add a manager. Use an address that's yours, since its mail can reset the password. If no manager can sign in, a new address adds another.
- SMTP is the mail relay's HOST:PORT, and SMTP_LOGIN is user:password@HOST if it needs a login. MAIL_FROM is the sender's address, and SITE_URL is where a mail's links lead.

If you upgrade from an earlier release, or go back to one:
- The first release's form started on Blue, so look over the family of each sample that it recorded.
- This release won't start on the first release's data if two codes, or two customers' names, differ only in the kind of space. It changes nothing, and its log gives the ids to mend in the old release.
- Invitations sent by a release that had no "Invited by" column don't end with their sender, so withdraw a leaver's by hand. Once a sender has been saved, such a release won't start on the data unless it's told to drop them (`stet doc STORE-MIGRATIONS.back`).
- Once a tolerance has been adopted, a release from before tolerances won't start on the data unless it's told to drop them, and the lots with them.
- Once a judged sample's shade, fabric or family has been corrected, a release from before "Look again" may not start on the data unless it's told to drop the table earlier_labels. That empties the pile, and loses no verdict.
- A sender who had over 1,000 unaccepted invitations before the cap keeps them. Disabling one was measured with 50,000, and ran out of memory with 200,000, so withdraw most of such a flood first.

## Working on the code
Start with share/cutoff.stet, which finds the cutoff. Then read src/state.stet for the saved data, src/rules.stet for its rules, and src/access.stet for who may see what. The claims are written in the terms of src/facts.stet, and the page is in site/src/. AGENTS.md says what to keep in mind as you change them.

`stet run --watch` serves the page at http://127.0.0.1:8081, and takes each edit as you make it. `stet prove` runs the proofs. `stet test --scripts` runs the tests, which include 5,000 samples and 10,000 lots on the built server.

The page uses Stet's look, data table, dialogs, menus, tabs, toasts, tooltips, drafts and icons. Stet has no chart, so that's our own. A company or a family is chosen with a plain select and not the combobox, since the lists are short. A customer's three screens are joined by links and not tabs, since each has its own address and data. The shortcuts widget is left out so that a stray key can't give a verdict. site/src/decision.stet takes the place of `calls.deciding_on`, which lets an old press through after a sign-in.

# Booklet Desk

This is a printer maker's support desk for booklets that came out wrong. A customer enters what's printed on the top sheet of the pile. The app simulates the eight combinations of binding side, flip edge and stacking order, and draws those that would print that sheet. An agent then sends the settings to change, or passes the case to the driver engineers if nothing explains the sheet or the advice has failed. A case's page also shows the desk what the engineers have already found on the same printer model.

NOTES.md has the rules, and says who may do what.

## Try it
You need Stet, and Node 22.15 or later. Start the server from this folder:

    ADMIN_EMAIL=admin@example.com ADMIN_PASSWORD=fold-the-paper stet run

It prints `ready 8080` once it's built. It saves in data/, and prints its mail in the terminal in place of sending it.

1. **Join as a customer.** Open http://127.0.0.1:8080 and press "Create an account". Enter `ann@example.com`, `Ann` and the password `my-booklet-is-wrong`, and press "Join". In the terminal, the line below "Your code to join" has a code such as `kxwf-zsai-e79z`. Enter yours, and press "Join" again.
2. **Report a sheet.** Press "New report". Enter the model `Kiri L420` and `8` pages, leave the numbering as it is, and choose "On the left". Enter `8` and `1` for the front, and `7` and `2` for the back, and tick "Upside down" under both of the back's pages. Press "Send report". Ann now sees case #1001, marked "With support", with her sheet drawn as it came out and as it should be.
3. **Open it as the admin.** In a private window, open the same address, and sign in as `admin@example.com` with `fold-the-paper`. The desk lists #1001 under "Needs an agent", with "1 match". Open the case. It says "1 of the 8 combinations explains this sheet", and shows "Left binding", "Long edge" and "Cover on top".
4. **Send the diagnosis.** Press "Draft this diagnosis", and the admin sees a draft that Ann can't. Press "Send diagnosis". The case becomes "Answered", and the terminal prints a mail to Ann with a link to it.
5. **Read it as Ann.** Her page changes by itself to "Answer ready" and "Change 1 setting, and print again". It tells her to change the flip edge from "Long edge" to "Short edge", and just to check the other two settings. She presses "That fixed it", which closes the case.

Press Ctrl-C to stop the server. Anyone can join as a customer. The admin can do the work of agents and engineers, and invites them on the People screen.

## What's proved
`stet prove` proves these for every input. They cover what the simulation works out and what the server saves and returns, and not what the page draws.

1. **An explanation fits the sheet.** The explanations are exactly the combinations whose simulated top sheet has every reported position. So a truthful report of a sheet that one of the eight printed always has that one among them, given the right page count and numbering, and "Blank" used only for the padding.
2. **A diagnosis mends the booklet.** Following it gives a simulated booklet with its pages in order and upright, and then the blanks that pad it to a multiple of four. That holds even if the customer used another combination. No advised change could be skipped, and a sheet is only called right if its pile reads in order.
3. **A correction withdraws any unsent diagnosis for good,** even if the report is changed back. A diagnosis is only drafted or sent if it explains the report as it stands, which the server checks on every call. What's sent is the draft that the agent saw.
4. **Customers can't tell that there are notes or drafts.** Their queries and mutations give the same replies, and save and mail the same, whatever notes and drafts are saved. That includes staff on a case that they reported.
5. **Each person sees and does only their own part.** A case opens for just those whom NOTES.md's table names, and to anyone else it's as if there were no such case. A message, a note, a handover, closing, reopening, and drafting, discarding or sending a diagnosis are accepted just when the rules allow them.
6. **A history is complete and is never rewritten.** Each change to a case adds the one event that accounts for it. Histories and notes are only added to, in one's own name.
7. **A case's answer is its latest diagnosis,** just when nothing but the model has been corrected since, and it explains the present report. A case is with the engineers only while nothing explains it or that advice has failed, and no diagnosis is drafted or sent meanwhile.
8. **An out-of-date screen can't bury a case.** A case can't be taken out of the agents' lane, or have its draft changed, by a call that's missing part of its history. The exceptions are a correction, which withdraws the draft, and disabling the customer's account.

These smaller things are proved too:
- The simulation prints each page once, and labels it truly. A saved report has a known position, and names only what its numbering prints.
- A sheet that was only held the wrong way round always gives a reason to ask how it was held. The reasons to ask about empty pages, the numbering and the page count are found just when NOTES.md says, and so is the advice to insert empty pages.
- "Found before on this printer" has the latest findings of other cases with the same model, word for word, newest first, and three if there are that many. It counts the rest, leaves out the reader's own cases, and changes nothing.
- The three lanes have no case of an account that's listed as disabled. Disabling or enabling one changes no case, history, note or draft.
- Mail about a case is only queued for its customer, and only when the desk writes, asks or sends a diagnosis.

The proofs take Stet's store and sign-in on trust, and say nothing of how long a reply takes. Numbers 4 and 8, and a stranger's view in number 5, cover the queries named in src/secrecy.stet and the mutations in src/mutations.stet, so a new export has to be added there. The proofs about changes cover what this build saves. Of the rows that an earlier build saved, a start only checks that each case that's with the engineers belongs there.

## What's only tested
`stet test` runs the tests, some of which need Chromium. They are all that checks these:
- Everything on the page, including the drawings, the wording of diagnoses and questions, which positions and which way of holding a sheet are asked about, the return of an unsent form, and that the page tells the server truly what a person saw.
- That the simulated sheets agree with some that were worked out by hand.
- That a valid report, correction or remark is accepted, that a correction, remark, note or finding is saved as it was typed, and the daily limit on reports.
- Which lane a case is in, the lanes' order and counts, and that the accounts listed as disabled are just those that are.
- Which spellings are the same model, that only a hand-back saves a finding, and that no case's finding is listed or counted twice.
- That each reply sends one mail, to the customer's address, with only a link.
- Accounts, and that the routes which aren't about cases give nothing away.
- That data from earlier builds still opens with its explanations, drafts, answers, findings and disabled accounts.
- People acting at once, lost replies and restarts.

## Limits
**The simulation hasn't been compared with a printer.** It takes the wrong stacking order to leave each sheet's front facing up. If a real printer turns the whole pile over instead, 8 pages give the sheet "4 5 6 3". That gets no match, only a question about swapped sides, so it can go to the engineers though a setting would mend it.

There are limits on size and rate:
- A booklet has 1 to 2,000 pages, counting the unnumbered ones, and printed numbers run from 1 to 2,000. The simulator only draws the top 12 sheets of a pile.
- One account can report 20 booklets in any 24 hours. Anyone can join, so someone with several accounts can report 20 with each.
- Once a case has had 50 events in a row with no message or diagnosis from the desk, its customer can't write, correct, close or reopen until there is one. The desk isn't limited.
- Nothing is ever erased, not even spam, and it all has to fit in half of the server's memory. One account can save about 16 MB a day in new cases, which takes about 18 MB of disk. It can fill a case up on a later day, and each reply makes room for another 0.8 MB. So watch the memory, and disable accounts that abuse it.

These may surprise someone who uses it:
- A correction of more than the model takes away an answer even if that was sent while the form was open, so its author may never have seen it.
- Closing and reopening a case takes it from the engineers. They can't hand it back until an agent passes it on again, and a finding that was being typed is only quoted in a notice.
- A finding follows its case's corrections. If the model or the sheet changes after a hand-back, the finding is listed under the new model and beside the new sheet, with no sign of that.
- A draft keeps its remark when an agent picks another explanation, even one that the remark doesn't suit. A remark that someone is still typing is saved on the new draft too.
- If the mail relay refuses a customer's address, only the log says so. Closing a case mails nobody, even if the customer is waiting for a reply.
- A Japanese keyboard types the long vowel mark "ー" for the hyphen key, so it's ignored in a model. "カラー" and "カラ" therefore count as one model, and share their findings.
- A name that has a right-to-left override (U+202E) reverses the text beside it, on that person's cases.

An earlier build may not start on data that this one has saved, so take a backup before you upgrade. Nobody has tried a mail relay with TLS or a login, a browser other than Chromium, the Dockerfile or out/backup.

## Finding your way
- share/ has the simulation, which the server and the page both run. printing.stet says which page lands where, numbering.stet what's printed on it, and explaining.stet compares that with a report. advising.stet says what to change, and questioning.stet what to ask if nothing matches.
- src/ is the server. Start with state.stet, workflow.stet and access.stet. answers.stet finds a case's answer and whether that advice has failed. permissions.stet, secrecy.stet, staleness.stet and mutations.stet are only for proofs.
- The .tests files in src/ play scenes on the server and the page, and are named for their subjects. AGENTS.md says where a new one goes.
- site/ is the page, which starts in site/src/app.stet.

The page uses Stet's look, data table, tabs, menus, dialog, toasts, drafts, avatars and icons. It leaves out extra/diff_view, since a correction changes a few fields and not a text, and extra/panes, since a case's two columns scroll as one page and stack on a phone. No part draws a sheet of paper, so site/src/drawings.stet does.

## Putting it online
For a hosting service, run `stet release --verify --target x86_64-linux-gnu` and then `stet deploy docker`, which adds a Dockerfile and out/backup. Ship everything in out/, and give it these settings. `stet doc DEPLOY BACKUPS` has the rest.
- HOST=0.0.0.0 serves other machines, and PORT is 8080 by default. HOSTS lists the names that people call it by, separated by commas, such as booklets.example.com. The server refuses any other, apart from an address or a local name such as localhost.
- STET_BEHIND_PROXY=https says that a proxy in front of it handles TLS. With no proxy, as on a local network, set it to `none`. Passwords and cookies then travel unencrypted.
- DATA is the folder that it saves in, which has to be on a disk that lasts. After the first start, set DATA_THERE=1, so that it won't start empty if that disk is missing. Back it up with `out/backup --from FOLDER --to NEW_FOLDER`, and never with cp.
- ADMIN_EMAIL and ADMIN_PASSWORD add an admin. Use an address that's yours, since its mail can reset the password. If no admin can sign in, a new address adds another.
- SMTP is the mail relay's HOST:PORT, and SMTP_LOGIN is user:password@HOST if it needs a login. MAIL_FROM is the sender's address, and SITE_URL is where a mail's links lead.

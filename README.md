# Booklet Desk

A printer maker's support desk for booklets that came out wrong. A customer says how the document is numbered, and enters what's printed on the top sheet: page numbers, covers or pages with no number. The app simulates the eight combinations of binding side, flip edge and stacking order, and draws those that match. An agent sends the settings to change, or passes the case to the driver engineers if nothing explains the sheet or that advice has failed. A case's page shows the desk what the engineers have already found on the same printer model. NOTES.md has the rules, and who may do what.

A Japanese keyboard types the long vowel mark "ー" for the hyphen key, so it's ignored in a model, as hyphens are. Two models that differ only in that mark, such as "カラー" and "カラ", therefore count as one, and share their findings.

    ADMIN_EMAIL=you@example.com ADMIN_PASSWORD=… stet run --watch    # http://127.0.0.1:8081
    stet test
    stet prove

It needs Node 22.15 or later, and prints its mail in place of sending it. Anyone can join as a customer. The admin invites agents and engineers on the People screen, and can do the work of both. Any admin can demote or disable another.

## What's proved
The proofs cover what the simulation works out and what the server saves and returns. That the page shows those answers, in its drawings, diagnoses and questions, is only tested.

About the simulation, for every page count, numbering and report (share/). These take it that the printer prints one of the eight combinations, just as they're simulated:
- The explanations are exactly the combinations whose simulated top sheet has every reported position: the same printed number, cover or lack of a number, the same way up, or a blank.
- A sheet that's reported truthfully has the combination that printed it among its explanations, whichever true choices describe it. That takes the right page count and numbering, and "Blank" used only for the padding. If its numbering is possible and it has a known position, the check on reports finds nothing wrong with it.
- A report with the usual numbering, and only page numbers, blanks and "Can't tell", has just the explanations that it had before there were numberings.
- A simulated page's label is its printed number, or else which cover it is, or else that it has no number, and is the same way up as the page.
- Under all eight combinations, each page is printed once, and the only blanks are those that pad the booklet to the next multiple of four. The other binding swaps left and right, the long edge turns the back half a turn, and the other stacking order reverses the pile.
- With the proper settings, or with the advised changes made to any others, the folded booklet has its pages in order and upright, and then its blanks. No advised change could be skipped.
- A diagnosis's instructions give the proper value of all three settings, so they mend the booklet even if the customer didn't use the combination that was diagnosed.
- A sheet is only called right if the pile reads in order, whichever of the combinations that explain it was used. One that's reported in full, and is right, is always called so, unless its front cover is only given as "No number".
- Inserting empty pages is advised just when a report has unnumbered pages at the end and the booklet needs padding. They make up the next multiple of four, which puts the last page on the outside.
- If a sheet has no explanation only because it was held the wrong way round, the app finds reason to ask how it was held. That it suggests the right way is only tested.
- The app finds reason to ask about empty pages just when nothing explains a sheet that has a page number, a cover or "No number", and some combination prints all of those as they were reported.
- The lists for "Does the numbering start later?" and "Is the page count right?" have exactly the counts that NOTES.md asks for, in rising order, and are empty if the sheet is explained.

About every mutation, including any that's added later (src/rules.stet). The server also checks these as it saves:
- Correcting a report withdraws any unsent diagnosis. A withdrawn one is never sent or brought back, even if the report is changed back. An agent can only dismiss it, or draft afresh without its remark.
- A diagnosis is only drafted or sent if it explains the report as it stands, and what's sent is the draft. That holds because the server checks it on each call, and refuses otherwise.
- Only an agent or an admin works on a draft, and never on their own case. Sending it or closing the case removes it.
- A case is with the engineers only while no combination explains it, or its advice has failed. Advice that has failed was sent for the report as it stands, but for its model, and explains it.
- While the engineers have a case, no diagnosis is drafted or sent. One that's unsent can only be discarded or withdrawn.
- A case stays its customer's. Each change to it adds one event to its history, and its report, its status and whether it has been passed on change just as that event says. No event is added otherwise.
- Each kind of event comes only from those who may cause it, so only an agent or an admin sends a diagnosis.
- A customer can't add to a history whose last 50 events include no message or diagnosis from the desk.
- A saved report has a known position, no more unnumbered pages than pages, and no number above 2,000. It names only numbers that its numbering prints, and only says "No number" if some page has none.
- Histories and notes are only added to, in one's own name, and only an admin sets someone else's name. A customer never writes a note, and an engineer only on a case that was passed on.

About who sees and does what (src/permissions.stet has NOTES.md's table as claims use it):
- A case opens for just those whom the table names, with all of its own history and no other's. A customer's list has exactly their own cases. The queue has only cases that the person works on, so an engineer's has only those that were passed on.
- To anyone else, each query and mutation that names a case ends as if there were no such case.
- While an account is listed as disabled, no row of the three lanes is one of its cases, and its rows in "All cases" say so. Disabling or enabling an account changes that list alone, and so no case, history, note or draft. That the list has just the disabled accounts, including those that an earlier build disabled, is only tested, and so are the lanes' counts.
- Writing a message or a note, closing, reopening, passing on, handing back, and drafting, discarding or sending a diagnosis are accepted just when the table and the case's status allow them, and these hold too:
  - The screen is up to date. A customer's message and a note don't need that.
  - A customer hasn't reached that limit of 50 events.
  - A diagnosis that's drafted or sent explains the report, and one that's sent hasn't been withdrawn.
  - A case that's passed on is unexplained, or its advice has failed.
- The message or the diagnosis that goes in the history is the one that was sent.
- A correction that's accepted is in the history. One of the model alone keeps whether the advice has failed, and keeps the status unless the case was waiting for its customer.
- A case can't be taken out of the agents' lane, or have its draft changed, from a screen that's missing part of its history (src/staleness.stet). The exception is a correction, which withdraws the draft. An admin needs no up-to-date screen to disable an account, which hides its cases from the lanes. That the page tells the server truly what the person saw is only tested.
- A case's answer is the latest diagnosis that was sent, just when nothing but the model has been corrected since. If it has one, that explains its present report.

About notes and drafts (src/secrecy.stet and src/main.stet):
- A customer's queries and mutations give the same replies and refusals, and save and mail the same, whatever notes and drafts are saved. The same goes for staff on a case that they reported, and the queue tells them nothing of it.
- Adding a note, or drafting, editing or discarding a diagnosis, changes no case or history and mails nobody. What's written with a handover makes no difference to those either.
- Only the queries that list notes and earlier findings can look inside a note, and only for those who work on its case.
- Mail about a case is only queued when the desk writes, asks or sends a diagnosis, and for that case's customer. That each of those queues just one, and that it goes to the customer's address, is only tested.

About "Found before on this printer" (src/findings.stet):
- Each entry is the latest finding saved on another case with the same model, word for word, with its author's name and time, and that case's present page count and sheet. Two things that this rests on are only tested: which spellings are the same model, and that just a hand-back saves a finding, so that other notes and questions aren't listed.
- The entries and "and 2 more" add up to the other cases of that model that were passed on, have a finding and aren't the reader's own. Three are shown if there are that many.
- The entries are newest first, with the higher number first in a tie. Cutting the list to three never drops one that should come before those it keeps.
- Listing is a query, so the compiler doesn't let it change a case, note or draft, or queue mail.

### Where the proofs stop
- Those in src/secrecy.stet and src/staleness.stet cover the queries that they name and the mutations in src/mutations.stet. A new export is only tested until it's added there. None covers how long a reply takes.
- Those about mutations cover this build's changes. Of the rows that an earlier release saved, a start checks only that each case that's with the engineers is unexplained or has advice that failed. The rest holds of older rows because they're explained just as they were. That they're read with the usual numbering is only tested, by src/before_numbering.tests, on a data folder that the earlier build wrote.
- They take Stet's store and sign-in on trust, and end at what an export returns.

## What's only tested
- That the simulation prints what a real printer would. It's compared with sheets that were worked out by hand, and not with a printer.
- That a valid report, correction or remark is accepted, that a correction or a remark is saved as it was typed, and the daily limit on reports.
- The desk's lanes and their order, the notes' text, and that mail arrives and has only a link. src/model.tests plays generated steps on the server and on a plain model, and compares the lanes, notes and mail too.
- That a hand-back saves its finding as it was typed, that no case is listed or counted twice, and that findings which an earlier build saved are listed. src/findings.tests compares everyone's list with a plain model, and src/found_before.tests reads the page.
- That the cases and accounts which an earlier build saved get back their answers, leave the lanes and share their findings as NOTES.md says. src/before_respelling.tests starts on such a data folder.
- Accounts, and that the routes which aren't about cases give nothing away.
- Everything on the page, including the drawings and the wording of the advice. src/long_names.tests measures in Chromium that the longest names and models fit a window 1,280 wide, and that the labels on pages fit there and on a phone. src/found_before.tests does so for the longest finding, and src/upright.tests for the upright repeat of an upside-down number, so `stet test` needs that browser. src/returning.tests fills in both forms with generated steps, and checks that a reload or Back makes no difference.
- People acting at once, lost replies and restarts.

## Finding your way
- share/ has the simulation, which the server and the page both run. printing.stet says which page lands where, numbering.stet what's printed on it, and explaining.stet compares that with a report.
- src/ is the server. Start with state.stet, workflow.stet and access.stet. permissions.stet, secrecy.stet, staleness.stet and mutations.stet are only for proofs. Its .tests files play scenes with several people.
- site/ is the page, which starts in site/src/app.stet.

The page uses Stet's look, data table, tabs, menus, dialog, toasts, drafts, avatars and icons. It leaves out extra/diff_view, since a correction changes a few fields and not a text, and extra/panes, since a case's two columns scroll as one page and stack on a phone. No part draws a sheet of paper, so site/src/drawings.stet does.

## Putting it online
For a hosting service, run `stet release --verify --target x86_64-linux-gnu` and then `stet deploy docker`, which adds a Dockerfile and out/backup. Ship everything in out/, and give it these settings. `stet doc DEPLOY BACKUPS` has the rest.
- HOST=0.0.0.0 serves other machines, and PORT is 8080 by default. HOSTS lists the names that people call it by, separated by commas, such as booklets.example.com. The server refuses any other, apart from an address or a local name such as localhost.
- STET_BEHIND_PROXY=https says that a proxy in front of it handles TLS. With no proxy, as on a local network, set it to `none`. Passwords and cookies then travel unencrypted.
- DATA is the folder that it saves in, which has to be on a disk that lasts. After the first start, set DATA_THERE=1, so that it won't start empty if that disk is missing. Back it up with `out/backup --from FOLDER --to NEW_FOLDER`, and never with cp.
- ADMIN_EMAIL and ADMIN_PASSWORD add an admin. Use an address that's yours, since its mail can reset the password. If no admin can sign in, a new address adds another.
- SMTP is the mail relay's HOST:PORT, and SMTP_LOGIN is user:password@HOST if it needs a login. MAIL_FROM is the sender's address, and SITE_URL is where a mail's links lead.

An earlier build may not start on data that this one has saved, as once an account is listed as disabled, so take a backup before you upgrade.

One account can save about 16 MB a day, in 20 new cases of 50 long events each, which takes about 18 MB of disk. Room that it leaves in a case can be filled on a later day, and each reply from the desk makes room for another 0.8 MB. Anyone can join, nothing is erased, and it all has to fit in half of the server's memory, so watch that and disable accounts that abuse it. That also takes their cases out of the desk's lanes.

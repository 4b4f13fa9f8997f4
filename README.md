# Booklet Desk

A printer maker's support desk for booklets that came out wrong. A customer enters the page numbers on the top sheet. The app simulates the eight combinations of binding side, flip edge and stacking order, and draws those that match. An agent sends the settings to change, or passes the case to the driver engineers if nothing explains the sheet. NOTES.md has the rules, and who may do what.

    ADMIN_EMAIL=you@example.com ADMIN_PASSWORD=… stet run --watch    # http://127.0.0.1:8081
    stet test
    stet prove

It needs Node 22.15 or later, and prints its mail in place of sending it. Anyone can join as a customer. The admin invites agents and engineers on the People screen, and can do the work of both. Any admin can demote or disable another.

## What's proved
About the simulation, for every page count and report (share/printing.stet and share/explaining.stet):
- The explanations are exactly the combinations whose simulated top sheet has every reported position: the same page the same way up, or a blank.
- A booklet is padded to the next multiple of four pages.
- With the proper settings, or with the advised changes made to any others, the folded booklet has its pages in order and upright, and then its blanks.

About every mutation (src/rules.stet), which the server also checks as it saves:
- Correcting a report withdraws any unsent diagnosis.
- A diagnosis is only drafted or sent if it explains the report as it stands, and what's sent is a draft that hasn't been withdrawn. The server checks that on each call, and refuses it otherwise.
- A case is with the engineers only while no combination explains it.
- A case stays its customer's, and every change to it adds an event to its history. Each kind of event comes only from those who may cause it, so only an agent or an admin sends a diagnosis.
- Histories and notes are only added to, in one's own name, and a customer never writes a note.

About what customers see (src/secrecy.stet and src/access.stet):
- A customer's list of cases, and the three queries behind a case's screen, answer the same whatever notes and drafts are saved. The same goes for staff on a case that they reported.
- Only one function can look inside a saved note, and it gives nothing to a customer.

## What's only tested
- That the wrong settings print what a real printer would. The simulation is compared with sheets that were worked out by hand, and not with a printer.
- That allowed calls succeed and save what was asked, and that no needless change is advised.
- That customers can't see each other's cases, that engineers see only those that were passed on, and that no other route or email gives away a note or a draft. How long a reply takes isn't tested.
- Statuses, the desk's lanes, the email, and everything on the page, including the drawings and the wording of the advice.
- Screens that are out of date, people acting at once, lost replies and restarts.

## Finding your way
- share/ has the simulation, which the server and the page both run.
- src/ is the server. Start with state.stet, workflow.stet and access.stet. Its .tests files play scenes with several people.
- site/ is the page, which starts in site/src/app.stet.

The page uses Stet's look, data table, tabs, menus, dialog, toasts, avatars and icons. It leaves out extra/diff_view, since a correction changes a few fields and not a text, and extra/panes, since a case's two columns scroll as one page and stack on a phone. No part draws a sheet of paper, so site/src/drawings.stet does.

## Putting it online
For a hosting service, run `stet release --verify --target x86_64-linux-gnu` and then `stet deploy docker`, which adds a Dockerfile and out/backup. Ship everything in out/, and give it these settings. `stet doc DEPLOY BACKUPS` has the rest.
- HOST=0.0.0.0 serves other machines, and PORT is 8080 by default. HOSTS lists the names that people call it by, separated by commas, such as booklets.example.com. The server refuses any other, apart from an address or a local name such as localhost.
- STET_BEHIND_PROXY=https says that a proxy in front of it handles TLS. With no proxy, as on a local network, set it to `none`. Passwords and cookies then travel unencrypted.
- DATA is the folder that it saves in, which has to be on a disk that lasts. After the first start, set DATA_THERE=1, so that it won't start empty if that disk is missing. Back it up with `out/backup --from FOLDER --to NEW_FOLDER`, and never with cp.
- ADMIN_EMAIL and ADMIN_PASSWORD add an admin. Use an address that's yours, since its mail can reset the password. If no admin can sign in, a new address adds another.
- SMTP is the mail relay's HOST:PORT, and SMTP_LOGIN is user:password@HOST if it needs a login. MAIL_FROM is the sender's address, and SITE_URL is where a mail's links lead.

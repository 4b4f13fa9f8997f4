# Reviews

## 2027-01-09, at commit cd7b954
**No bug found.**

### What I tried
I read all of the code but the tests, and ran the built server with direct calls and in Chromium.
- **Reports:** 1 and 2,000 pages, a wholly unnumbered document, partial sheets, full-width digits, "1,200", and models with control characters, emoji or nothing visible. Out-of-range values in the simulator, the desk's paging and case addresses.
- **Two at once:** two sends racing a correction (20 rounds), two admins demoting each other (40 rounds), 15 reports racing the daily limit, one report sent four times at once, and two people correcting the same position.
- **Strangers and secrets:** other people's cases, an agent demoted with a case open, a customer signing in where an agent had typed a note, and a customer's network traffic while a note was added. Joining with an invited address, and inviting one that has joined.
- **Typing:** 45 random edits of the report form, each followed by a reload, Back or a link. A remark overtaken by a correction, a finding overtaken by a close, and following a finding's link with text typed.
- **Limits and restarts:** a history filled with 4,000-character messages, `kill -9` and a repeat after it, and ADMIN_EMAIL set to a customer's, an invited and a new address.

I didn't try a real mail relay, a desk with thousands of cases, or an upgrade.

### For the owner to decide
Each of these follows NOTES.md, the ticket or a comment in the code, but could hurt a user. The likeliest is first.
1. **"Kiri Lー420" isn't "Kiri L-420".** A Japanese keyboard in kana mode types "ー" for the hyphen key. A case with that spelling lists none of the L420's findings, and its own finding isn't listed on theirs. Nothing says so, so the fault is passed on again. A zero-width space, as in a pasted model, does the same.
2. **Respelling the model takes away the answer, and takes the case from the engineers.** I sent a diagnosis for "8 1 7v 2v" (v is upside down), had the customer write that it didn't help, passed the case on, and corrected only "Lー420" to "L-420". The case went back to Open with no answer, and both handing it back and passing it on were refused. The same advice has to be sent, and fail, again. That correction is just what an agent would do about item 1.
3. **Closing and reopening also takes a case from the engineers.** If its customer does both, it's Open, and the engineer's hand-back is refused until an agent passes it on again. A finding that was being typed is only quoted in a notice.
4. **A finding moves with its customer's correction.** After a hand-back on a Kiri L420, the customer changed the model to "Sakura X1", and the page count and sheet too. Other Sakura X1 cases then listed that finding in the engineer's name, beside a sheet that he never saw, with no sign of the change. The ticket asks for the report as it stands.
5. **A reload can empty the report form.** Fill it in, tick "Upside down" on a page, change that position to "Back cover", and reload or leave and go Back. Every field is reset, and a notice quotes only "Kiri L420 8 8 1 2".
6. **The simulation hasn't been compared with a printer.** It takes the wrong stacking order to leave each front facing up. If a real printer turns the whole pile over instead, 8 pages give "4 5 6 3". That gets no match, only a question about swapped sides, so it can go to the engineers though a setting would mend it.

## 2027-01-09, second review, at commit 00aa7b8
**No bug found.**

### What I tried
I read the server, the page and share/, and ran the built server with direct calls and in Chromium, where the review above hadn't looked.
- **The page's answers:** 399 generated reports of 1 to 30 or about 2,000 pages, with covers, numberings, gaps and misreadings, entered as corrections to a case that was on the screen. The top sheets that were drawn, the matches, the flagged positions, the questions and the customer's diagnosis all agreed with a model of NOTES.md that I wrote in Python.
- **Mail:** a stand-in SMTP relay that refused or deferred one customer, and that was down across a `kill -9`. Other customers' mail wasn't held up, and deferred mail arrived later. Addresses in Japanese or with doubled dots, and a SITE_URL that ends in a slash.
- **A large desk:** 500 customers, 10,000 cases and 3,000 findings. No query that I timed took over 25 ms, and paging through six orders lost and repeated no case. Full-width searches, and a last page that empties while it's open.
- **Upgrades and storage:** starting on the data of a build from before numberings, with that build's tabs still open and its mail queued, and then going back. A second server on the same folder, and a data file that's cut short, altered or missing. Each of those four was refused at the start.
- **Accounts:** withdrawn, repeated and disabled invitations, a mailed link opened while signed out, and a session that ends in the middle of a report.
- **The page under strain:** sending while offline and across a restart, a send that's overtaken by two corrections and a new draft, typing before the script has loaded or during a slow send, two tabs, dark mode, and windows from 320 to 1,280 wide.

I didn't try a relay with TLS or a login, or another browser. Nor did I try out/backup or the Dockerfile, since `stet deploy docker` needs a tool that this toolchain lacks.

### For the owner to decide
None of these breaks a rule as the code reads it, but each could hurt a user. The likeliest is first.
1. **A correction can take away an answer that its author never saw.** Mika opened the correction form and respelled the model. Meanwhile the customer wrote, and another agent sent a diagnosis. Her save wasn't stopped, and the case went back to Open with no answer, just after the customer had been mailed about one. The form only warns of a diagnosis that hasn't been sent. README.md names corrections as the exception to needing an up-to-date screen.
2. **The desk isn't told when a customer wasn't mailed.** If the relay refuses the address with a 550, the mail is given up, and only the log says so. If the account is disabled, the page still says "Sent to" the customer, the case is Answered, and enabling the account sends nothing. Closing a case with an unanswered question mails nobody either, though its page had said "we'll email you when there's a reply".
3. **The daily limit is for an account, though NOTES.md says "one person".** From one network address, I joined as spam+0@example.com to spam+39@example.com, which many providers deliver to one mailbox, and reported 800 booklets in under two seconds. Disabling those accounts, as README.md advises, left all 800 in "Needs an agent", ahead of any later customer. They can only be closed one at a time.
4. **A remark outlives the explanation that it was written for.** For "8 1 ? ?" of 8 pages, Mika drafted the long edge and was typing "Only the flip edge is wrong" when Nao drafted the short edge. Her remark was saved, with no stop, on a "Draft by Nao" that changes no setting. A remark that's already saved moves in the same way. It does show in the draft before that's sent.
5. **A small drawing doesn't repeat an upside-down number upright,** as the large ones do. So in the desk's rows, the upside-down 9 of "10 7 9v 8v" looks like an orange 6 with a line above it. "Found before on this printer" uses the same drawing, and that's where agents compare sheets.
6. **"See the whole pile" stops at 12 sheets.** For 52 pages it ends with "and 1 more", and there's no way to see that sheet.
7. **A name can reverse the text around it.** With a customer whose name begins with U+202E, the agent's page gave the model "Kiri L420" as "024L iriK", and the history read "telkoob eht detroper". It only spoils that customer's own cases.

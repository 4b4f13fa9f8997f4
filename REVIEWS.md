# Reviews

## 2027-01-09, at commit cd7b954
**No bug found.**

### What I tried
I read all of the code but the tests, and ran the built server with direct calls and in Chromium.
- **Reports:** 1 and 2,000 pages, a wholly unnumbered document, partial sheets, full-width digits, "1,200", and models with control characters, emoji or nothing visible. Out-of-range values in the simulator, the desk's paging and case addresses.
- **Two at once:** two sends racing a correction (20 rounds), two admins demoting each other (40 rounds), 15 reports racing the daily limit, one report sent four times at once, and two people correcting the same position.
- **Strangers and secrets:** other people's cases, an agent demoted with a case open, a customer signing in where an agent had typed a note, and a customer's network traffic while a note was added. Joining with an invited address, and inviting one that has joined.
- **Typing:** 45 random edits of the report form, each followed by a reload, Back or a link. A remark overtaken by a correction, a finding overtaken by a close, and following a finding's link with text typed.
- **Limits and restarts:** a history filled with 4,000-character messages, `kill -9` and a repeat after it, and ADMIN_EMAIL set to a customer's, an invited and a new address.

I didn't try a real mail relay, a desk with thousands of cases, or an upgrade.

### For the owner to decide
Each of these follows NOTES.md, the ticket or a comment in the code, but could hurt a user. The likeliest is first.
1. **"Kiri Lー420" isn't "Kiri L-420".** A Japanese keyboard in kana mode types "ー" for the hyphen key. A case with that spelling lists none of the L420's findings, and its own finding isn't listed on theirs. Nothing says so, so the fault is passed on again. A zero-width space, as in a pasted model, does the same.
2. **Respelling the model takes away the answer, and takes the case from the engineers.** I sent a diagnosis for "8 1 7v 2v" (v is upside down), had the customer write that it didn't help, passed the case on, and corrected only "Lー420" to "L-420". The case went back to Open with no answer, and both handing it back and passing it on were refused. The same advice has to be sent, and fail, again. That correction is just what an agent would do about item 1.
3. **Closing and reopening also takes a case from the engineers.** If its customer does both, it's Open, and the engineer's hand-back is refused until an agent passes it on again. A finding that was being typed is only quoted in a notice.
4. **A finding moves with its customer's correction.** After a hand-back on a Kiri L420, the customer changed the model to "Sakura X1", and the page count and sheet too. Other Sakura X1 cases then listed that finding in the engineer's name, beside a sheet that he never saw, with no sign of the change. The ticket asks for the report as it stands.
5. **A reload can empty the report form.** Fill it in, tick "Upside down" on a page, change that position to "Back cover", and reload or leave and go Back. Every field is reset, and a notice quotes only "Kiri L420 8 8 1 2".
6. **The simulation hasn't been compared with a printer.** It takes the wrong stacking order to leave each front facing up. If a real printer turns the whole pile over instead, 8 pages give "4 5 6 3". That gets no match, only a question about swapped sides, so it can go to the engineers though a setting would mend it.

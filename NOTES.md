# Notes

## Rules that must always hold
1. A suggested explanation reproduces every page position that was reported: the same printed number, cover or lack of a number, the same way up, or a blank.
2. A sheet that's reported truthfully has the combination that printed it among its explanations, whatever the numbering and whichever true choices describe it.
3. Blanks at the end pad a booklet to the next multiple of four pages.
4. A customer who follows a diagnosis gets a booklet that reads in order, with every page upright.
5. A diagnosis is only sent for the report as it stands, and a case's answer explains its sheet as it stands. The answer is the latest diagnosis that was sent, unless more than the model has been corrected since.
6. Every correction withdraws any unsent diagnosis, and all but one of the model alone take away the answer. Changing the report back restores neither, so a withdrawn diagnosis is never sent.
7. A case is with the engineers only while no combination explains its sheet, or its advice has failed. Its advice has failed when it has an answer, and the customer has written since that was sent.
8. Customers never see the notes between agents and engineers, or an unsent diagnosis, and can't tell that there are any.
9. A customer sees and changes only their own cases, and an engineer sees only those that were passed on.
10. Each change to a case is in its history, as the one event that accounts for it. Nothing in a history or the notes is changed, removed or put in someone else's name.
11. Each entry of "Found before on this printer" is the latest finding of another case with the same model, word for word and in its author's name.
12. Disabling an account takes the cases that it reported out of the three lanes and their counts, and enabling it puts each back in its place. Neither changes a case, history, note or draft.
13. A report that was saved before there were numberings has the usual one, in histories and diagnoses too.

### Who may do what
| Person | Sees | Does |
|-|-|-|
| Customer (anyone who joins) | Their own cases, with the history and each diagnosis that was sent | Reports a booklet, corrects the report, writes to the desk, closes and reopens the case |
| Agent | Every case, with its notes | Drafts and sends a diagnosis, corrects a report, writes to the customer, writes notes, passes a case to the engineers, closes and reopens it |
| Engineer | Each case that has ever been passed to the engineers, with its notes | Writes notes, and hands a case back with a finding |
| Admin | What an agent sees, and everyone's accounts | What agents and engineers do. Invites people, gives roles and disables accounts, including another admin's |

On a case that they reported themselves, anyone is just its customer, whatever their role.

## Other rules that a user would notice

### Reports
- A report's numbering says how many pages at the start have no number, how many at the end have none, and the first number printed. The pages between count up by one. The page count includes the covers and the other unnumbered pages, which may be the whole document, but no more. The usual numbering, which the form starts with, is 0, 0 and 1. The form and the case's page say which numbers result.
- A page number in a report is the printed one. One that the numbering doesn't print is refused, saying which it does.
- "Front cover" fits the document's first page and "Back cover" its last, numbered or not. "No number" fits any unnumbered page, covers included, and never the padding. It's refused if every page has a number. Each of the three can be upside down, and counts as a known position.
- "Can't tell" fits any page, and the form says to choose it for a numbered page whose number isn't shown. At least one of the four positions has to be known.
- "Blank" means only the padding, and has no way up. Wherever a sheet is entered, the form says so, and that if the document has empty pages of its own, every empty position should be "Can't tell".
- A position that's upside down stays so when it's given another choice, and is so again after a turn as "Blank" or "Can't tell".
- The report form and the correction form come back as they were left, after a reload, Back or a later visit. Each then says that it hasn't been saved, and offers to discard it. It stays on the device, for that account alone and through a sign-out, until it's sent, canceled or discarded, or for six months.

### The simulation and its drawings
- The wrong stacking order reverses the order of the sheets and leaves each one's front facing up, so the center sheet lies on top.
- The short edge is the right flip edge. Flipping on the long edge turns the back half a turn, so its pages are upside down and change places.
- A reported sheet is drawn as it was entered. A simulated page shows its printed number, or else which cover it is, or else that it has no number. A document's only page is its front cover.
- Every drawing, even on a phone or in the desk's rows, repeats an upside-down number upright, and has "Front cover", "Back cover" and "No number" large enough to read.
- The simulator takes a numbering, and a case's link to it carries the case's.

### Questions for the customer
- Where several combinations match, the desk is told to ask about the positions where they'd be drawn differently, so not about two pages that both just have no number.
- When nothing explains a sheet, the desk gets each of these questions that applies, in this order. A question is never an explanation, and doesn't stop a report being sent or passed on. The form asks only the first way of holding the sheet and the last two questions, even of a report that would be refused as it stands.
  - How the sheet was held is asked for each other way round that would explain it.
  - "Does the document have empty pages?" is asked if the sheet has a page number, a cover or "No number", and a combination would explain it if every "Blank" were "Can't tell".
  - "Does the numbering start later?" is only asked of the usual numbering, and tries 1 to 4 unnumbered pages at the start. "Is the page count right?" tries each count within four of the given one. Each changes that one thing alone, lists in rising order the values that would make the report valid and explained, and is asked just when there are any.

### Diagnoses
- A case has at most one unsent diagnosis, which any agent can change, discard or send. Closing the case discards it. Saving its remark is stopped once if anything has been added to the history meanwhile.
- A diagnosis leaves out a setting that makes no difference: the stacking order of one sheet, or the flip edge of one page.
- A sheet that's just as it should be counts as explained. Its diagnosis says that nothing has to change, and how to fold the pile, but only if every combination that explains it prints a proper booklet. Otherwise it says to print again, even if the one that was picked needs no change.
- If a report has unnumbered pages at the end and the booklet needs padding, its diagnosis also says that blanks will follow the back cover, and how many empty pages to insert earlier to bring that cover outside. It says so even when the sheet is right, and in the history too.

### Corrections
- A correction that changes nothing is refused, and says to write in the conversation instead. A change to the printer's model counts, and so does one to the numbering, even if the matches stay the same.
- A correction, whoever makes it, puts the case back with the agents. There are two exceptions: one of the model alone only does so if the case was waiting for its customer, and a case stays with the engineers if it's still unexplained.
- The form says which corrections take away the answer (rule 6). The diagnosis that was sent stays in the history.

### Messages and closing
- A customer's message puts a case that was waiting for them back with the agents.
- A customer is emailed a link when an agent writes to them or sends a diagnosis. The email has nothing else of the case.
- A closed case has to be reopened before anything but a note is added.

### The engineers
- An agent can pass on a case whose advice has failed (rule 7), even if that advice called the sheet right, and again after each hand-back. The agent judges what the customer's message says. Agents and engineers are told that the sheet is explained, and that its advice was already sent. The customer keeps the answer, and sees only that the case has moved.
- While the engineers have a case, no diagnosis can be drafted or sent. One that's unsent waits as it is: it can be discarded, but its remark can't be changed.
- A case that's with the engineers is also in the agents' lane while a customer's message has no reply. So an agent's reply on such a case is stopped once if anything has come since they began.

### "Found before on this printer"
- The list is on a case's page for those who can read its notes. It has the other cases with the same model, as both reports stand now, each once with the latest finding that was handed back on it, whatever its status. Other notes and questions don't count.
- The newest finding is first, and in a tie the higher case number. It shows three, and says how many more there are. With none, there's no heading.
- A case that the reader reported is neither listed nor counted, since they're its customer (rule 8). So two people at the desk can see different lists.
- Models are the same if they differ only in capitals, spaces, hyphens, invisible formatting characters and the width of their characters, including half-width katakana. Any dash or minus sign counts as a hyphen, and so does the long vowel mark "ー", at full or half width and wherever it is. The invisible ones are Unicode's format characters and the others that it says to ignore, such as variation selectors. A model is always shown as it was typed.

### The desk
- Cases are numbered in order from 1001, so a number shows roughly how many there have been.
- The lanes put the longest wait first, counted from when a case got its status, so writing again doesn't lose a customer their place.
- A disabled account's cases (rule 12) are only listed in "All cases", where their rows say that the account is disabled. Their pages say so too, and that the customer won't be emailed. They can be worked on, and their findings count. Enabling the account sends none of the mail that was missed.
- In a window 1,280 wide, every column of the desk and of the People screen is in view. The desk cuts a long name or model short, and the case's own page shows both in full. The bar at the top cuts one's own name short.

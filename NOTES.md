# Notes

## Open questions about the spec
None.

## Rules that must always hold
1. A suggested explanation reproduces every page position that was reported: the same printed number, cover or lack of a number, the same way up, or a blank.
2. Blanks at the end pad a booklet to the next multiple of four pages.
3. A customer who follows a diagnosis gets a booklet that reads in order, with every page upright.
4. Correcting a report withdraws any unsent diagnosis, and a withdrawn one is never sent, even if the report is changed back.
5. A diagnosis is only sent for the report as it stands. A case's answer explains its sheet as it stands, and no correction leaves it there except one of the model alone.
6. A case is with the engineers only while no combination explains its sheet, or its advice has failed. Its advice has failed when a diagnosis has been sent, and since the latest one the customer has written and nothing but the model has been corrected.
7. Customers never see the notes between agents and engineers, or an unsent diagnosis, and can't tell that there are any.
8. A customer sees and changes only their own cases, and an engineer sees only those that were passed on.
9. Nothing in a case's history or notes is changed, removed or put in someone else's name.
10. Each change to a case is in its history, as the one event that accounts for it.
11. A sheet that's reported truthfully has the combination that printed it among its explanations, whatever the numbering and whichever true choices describe it.
12. A report that was saved before there were numberings has the usual one, in histories and diagnoses too. Its case keeps its explanations, draft, answer and status.
13. Each entry of "Found before on this printer" is the latest finding of another case with the same model, word for word and in its author's name.
14. Listing findings changes no case, note or draft, and mails nobody.
15. Disabling or enabling an account changes no case, history, note or draft.

### Who may do what
| Person | Sees | Does |
|-|-|-|
| Customer (anyone who joins) | Their own cases, with the history and each diagnosis that was sent | Reports a booklet, corrects the report, writes to the desk, closes and reopens the case |
| Agent | Every case, with its notes | Drafts and sends a diagnosis, corrects a report, writes to the customer, writes notes, passes a case to the engineers, closes and reopens it |
| Engineer | Each case that has ever been passed to the engineers, with its notes | Writes notes, and hands a case back with a finding |
| Admin | What an agent sees, and everyone's accounts | What agents and engineers do. Invites people, gives roles and disables accounts |

On a case that they reported themselves, anyone is just its customer, whatever their role.

## Other rules that a user would notice
- A booklet has 1 to 2,000 pages, counting its covers and every other unnumbered page.
- A report's numbering says how many pages at the start have no number, how many at the end have none, and the first number printed. The pages between count up by one. The usual numbering, which the form starts with, is 0, 0 and 1. The form and the case's page say which numbers result.
- The unnumbered pages may be the whole document, but no more. Printed numbers run from 1 to 2,000.
- A page number in a report is the printed one. One that the numbering doesn't print is refused, saying which it does.
- "Front cover" fits the document's first page and "Back cover" its last, numbered or not. "No number" fits any unnumbered page, covers included, and never the padding. It's refused if every page has a number. Each of the three can be upside down, and counts as a known position. A position that's upside down stays so when it's given another choice, and is so again after a turn as "Blank" or "Can't tell".
- A position can be reported as "Can't tell", which fits any page. The form says to choose that for a numbered page whose number isn't shown. At least one of the four has to be known.
- "Blank" means only the padding, and has no way up. Wherever a sheet is entered, the form says so, and that if the document has empty pages of its own, every empty position should be "Can't tell".
- The report form and the correction form come back as they were left, whatever choices were changed, after a reload, Back or a later visit. Each then says that it hasn't been saved, and offers to discard it. It stays on the device, for that account alone and through a sign-out, until it's sent, canceled or discarded, or for six months.
- The wrong stacking order reverses the order of the sheets and leaves each one's front facing up, so the center sheet lies on top.
- The short edge is the right flip edge. Flipping on the long edge turns the back half a turn, so its pages are upside down and change places.
- A reported sheet is drawn as it was entered. A simulated page shows its printed number, or else which cover it is, or else that it has no number. A document's only page is its front cover. The simulator takes a numbering, and a case's link to it carries the case's.
- Where several combinations match, the desk is told to ask about the positions where they'd be drawn differently, so not about two pages that both just have no number.
- A sheet that's just as it should be counts as explained. The agent sends a diagnosis that says that nothing has to change, and how to fold the pile.
- A diagnosis leaves out a setting that makes no difference: the stacking order of one sheet, or the flip edge of one page.
- A diagnosis only says that the sheet is right if every combination that explains it prints a proper booklet. Otherwise it says to print again, even if the one that was picked needs no change.
- If a report has unnumbered pages at the end and the booklet needs padding, its diagnosis also says that blanks will follow the back cover, and how many empty pages to insert earlier to bring that cover outside. It says so even when the sheet is right, and in the history too.
- If a sheet would only be explained when held another way round, the app says so, but never offers that as an explanation.
- The desk is told to ask whether the document has empty pages just when nothing explains the sheet, it has a page number, a cover or "No number", and a combination would explain it if every "Blank" were "Can't tell". That comes beside any question about how the sheet was held. It's never an explanation, and the case can still be passed on.
- When nothing explains a sheet, the desk and the form ask two more questions beside the others, each just when it has something to list. Each changes one thing alone, and lists in rising order the values that would make the report valid and explained. They're never explanations, and don't stop a report being sent or passed on. The form asks them even of a report that would be refused as it stands.
  - "Does the numbering start later?" is only asked of the usual numbering, and tries 1 to 4 unnumbered pages at the start.
  - "Is the page count right?" tries each count within four of the given one.
- A correction that changes nothing is refused, and says to write in the conversation instead. A change to the printer's model counts, and so does one to the numbering, even if the matches stay the same.
- A correction of the model alone, whoever makes it, keeps the case's answer and whether its advice has failed. It leaves the status as it is, except that a case that's waiting for its customer goes back to the agents. The answer goes by the history, so an older case has one that only such a correction once took away.
- Any other correction takes a sent answer off the case, as the form says, even if the report is changed back. It puts the case back with the agents, unless it's with the engineers and still unexplained. A diagnosis that was already sent stays in the history.
- A case has at most one unsent diagnosis, which any agent can change, discard or send. Closing the case discards it. Saving its remark is stopped once if anything has been added to the history meanwhile.
- An agent can pass on a case whose advice has failed, even if that advice called the sheet right, and again after each hand-back for as long as it has. The agent judges what the customer's message says. Desk messages, notes, closing and reopening make no difference.
- Agents and engineers are told that such a sheet is explained, and that its advice was already sent. The answer stays on the case when it's passed on, and the customer sees only that it has moved.
- While the engineers have a case, no diagnosis can be drafted or sent. One that's unsent waits as it is: it can be discarded, but its remark can't be changed.
- A customer's message puts a case that was waiting for them back with the agents.
- A closed case has to be reopened before anything but a note is added.
- A customer is emailed a link when an agent writes to them or sends a diagnosis, unless their account is disabled. The email has nothing else of the case.
- The desk's lanes put the longest wait first, counted from when a case got its status, so writing again doesn't lose a customer their place.
- In a window 1,280 wide, every column of the desk and of the People screen is in view. The desk cuts a long name or model short, and the case's own page shows both in full. The bar at the top cuts one's own name short.
- "Front cover", "Back cover" and "No number" can be read in every drawing, on a phone and in the desk's rows.
- Every drawing repeats an upside-down number upright, including the desk's rows and "Found before on this printer".
- A case that's with the engineers is also in the agents' lane while a customer's message has no reply. So an agent's reply on such a case is stopped once if anything has come since they began.
- Cases are numbered in order from 1001, so a number shows roughly how many there have been.
- Any admin may disable another.
- While an account is disabled, the cases that it reported are left out of the three lanes and their counts. They stay in "All cases", where their rows say that the account is disabled. Their pages tell the desk so too, and that the customer won't be emailed. They can still be worked on, and their findings still count. Enabling the account puts each back in its lane, with its wait counted as before, and sends none of the mail that was missed.
- One account can report at most 20 booklets in any 24 hours. The limit is for an account, so someone with several can report 20 with each. Nothing is ever erased, not even spam.
- Once a case has had 50 events in a row with no message or diagnosis from the desk, its customer can't write, correct, close or reopen until there is one. The desk isn't limited.
- "Found before on this printer" is on a case's page for those who can read its notes. It has the other cases with the same model, as both reports stand now, each once with the latest finding that was handed back on it, whatever its status. Other notes and questions don't count.
  - The newest finding is first, and in a tie the higher case number. It shows three, and says how many more there are. With none, there's no heading.
  - A case that the reader reported is neither listed nor counted, since they're its customer (rule 7). So two people at the desk can see different lists.
  - Models are the same if they differ only in capitals, spaces, hyphens, invisible formatting characters and the width of their characters, including half-width katakana. Any dash or minus sign counts as a hyphen, and so does the long vowel mark "ー", at full or half width and wherever it is. The invisible ones are Unicode's format characters and the others that it says to ignore, such as variation selectors. A model is always shown as it was typed.

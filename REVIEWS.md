# Reviews

## 2027-01-09, at adbc49b
There are three bugs, all in the page and none common. I found no wrong score, leaked reading or access fault.

### Bugs
1. **Changing only a table's name can wipe its "Score on later readings".**
   - Input: play the ticket's case 3, so School (`*` left, then `+` left) has 1 of 3 when saved and 2 of 4 later. The inventor lists `??`. Ann opens Revise, types a name of 41 characters and presses Save, which is refused. The inventor lists `|>`. Ann shortens the name and saves. She has moved nothing.
   - Right: still 1 of 3 and 2 of 4. The ticket and NOTES.md say that neither a new name nor listing an operator is a saving, and NOTES.md says that operators listed later share one level. That's what she gets without the refused Save.
   - Seen: the editor puts `|>` on a level below `??`, and saving gives "Score when saved: 3 of 7" and "Score on later readings: no readings". There's no warning, and the old figures can't be got back. Flipping a level's side and flipping it back, in place of the refused Save, does the same.
2. **An unsaved table is out of reach once the table that it was started from is withdrawn.**
   - Input: Bo presses "Start from this" on Ann's School, makes `*` group from the right, and closes the tab. Ann withdraws School. Bo opens "Propose a table".
   - Right: he can get his arrangement back. NOTES.md keeps an unsaved table until its author saves it, discards it or leaves it for six months.
   - Seen: the editor has every operator on one level. Below it is "You typed this earlier, and it hasn't been saved", with the name if he typed one, no arrangement, and only a Discard button. The arrangement comes back only at `/propose?from=` with School's old id, and nothing links there any more.
3. **"Ask about" offers an expression that can't be posted if `a`, `b` or `c` is an operator.**
   - Input: the inventor lists `+`, `*` and `c` (for "choose"), picks "Ask about a * b + c" on the map of pairs, and presses Post.
   - Right: an expression with `*` and then `+` is posted. `c` is an allowed operator, and the app wrote the text itself.
   - Seen: "Put a value before “c”." The inventor has to rename the value by hand.

### For the owner to decide
These are gaps that README.md or NOTES.md already name.
- **Spare accounts can pick the winner, and that can't be undone.** On case 1, I joined twice from one mailbox (`zed+2@` and `zed+3@`). Each account saw everyone's readings, and their two readings put a flat table ahead of School and gave it "0 of 2" on later readings. They still counted after both accounts were disabled. A third account could call itself "The inventor".
- **The two lines depend on who looks.** On case 1, someone who has read nothing gets "Score when saved: no readings", though there were three. So an inventor has to read every expression before the lines can guide them. This is the open question in NOTES.md.
- **The search can miss its ten seconds on a slow device, and it's slower with five operators than with the 24 that README.md times.** With 300 expressions over five operators, read at random, it took 2.6 s in Chromium with 39 readers and 3.6 s with 149. If a reading arrived meanwhile, that became 4.5 s and 7.6 s. With the processor slowed four times, 39 readers and one arriving reading took 17.7 s.
- **The proofs of secrecy don't cover a new mutation.** In a scratch copy, I added one that gives a reading on a copy of the data and then opens the others there. `stet prove` passed. Nothing in the app does this, but README.md said more than that, so I corrected it.

### Tried, with nothing found
- Twelve random histories on the built server, with operators listed and removed, revisions and a `kill -9`. In Chromium, 108 table screens had the score, place, two lines and number of guesses that a separate model gave, and the search matched trying every table.
- The built server on the data from before readings were numbered.
- Eight readings at once from one person, and sixteen tables at once against the limit of ten.
- A visitor and a contributor calling what isn't theirs, inviting or deleting an existing member, and joining while invited.
- Revising from two devices, lost and late replies, two accounts' drafts in one browser, and holding Enter while bracketing.
- Operators such as `&`, `#`, `%`, `\`, `</`, `toString`, and Hebrew and Japanese words, and odd numbers as values.
- The screens for reading and for tables at 24 operators, 300 expressions, 11,700 readings and 390 tables. The slowest opened in 2.3 s.

## 2027-01-09, a second review, at dde4f1d
There are two more bugs. Both are in the page, and show only while it waits for the server. I found no wrong score, leaked reading or access fault. The code hasn't changed, so the three bugs above are still open.

### Bugs
1. **A reading that was undone on the screen is saved for good, in place of the one that's shown.**
   - Input: Ann opens `a + b * c`, and then her connection drops or the server stops. She picks `+` and presses "Make it final", and the page says that it's waiting. She presses Undo, picks `*`, and presses "Make it final" again. The connection comes back.
   - Right: the brackets that are shown as being saved are the ones that get saved. A reading can never be corrected, so if the first press stands, Undo mustn't seem to take it back.
   - Seen: Undo clears the brackets, and the page then shows `a + (b * c)` over a spinning "Make it final". But `(a + b) * c` becomes her final reading, and nothing says that her correction was dropped. If she presses only Undo, the page asks which operator applies first, and then saves `(a + b) * c` all the same.
2. **Operators that are dragged while a new table is being saved are thrown away.**
   - Input: the operators are `+ * ^`. Cy opens "Propose a table", types a name, loses his connection, and presses "Propose this table". While it waits, he drags `*` to a new top level with the mouse. The connection comes back.
   - Right: the drag is refused, as the editor's buttons and keys are at that point, or else it's kept. NOTES.md keeps an unsaved table until its author saves or discards it.
   - Seen: the editor shows `*` above `+ ^`, but the table is saved with all three on one level. There's no message, and "Propose a table" has no draft to get back. The same steps in Revise do keep the drag as a draft.

### For the owner to decide
- **Checking the search's answer takes away its Undo.** Press "Find the best table", and then "Improve it". That moves nothing, but the Undo goes, so an arrangement that was made by hand and never saved can't be got back. A second press of "Find the best table" does the same, as NOTES.md says it should.

### Tried, with nothing found
All of this was on the built server, with the page in Chromium.
- Signing out and in as someone else in one browser, with Back and with other tabs open. Disabling, demoting and promoting people whose pages were open, and two inventors demoting each other at once.
- Joining and inviting through a mail relay, starting with no relay, and restarting with ADMIN_EMAIL set to a contributor, a disabled inventor and a new address.
- A second server on the same data, and a data file that was cut short. Both are refused.
- The editor, the search and saving at 24 operators, 300 expressions and 9,000 readings, while six more arrived each second. The map of pairs then matched a separate count in all 413 of its filled squares.
- Drafts of two tables at once, a draft from before an operator was listed, withdrawing a table that had just been revised, and removing operators in the middle of a move.
- Searching and proposing while the server was down, and "Skip for now" on a slow connection.
- Tapping and dragging on a phone's screen, and double taps while bracketing, which never made a reading final.
- Searching the list for operators, and text that's easy to misread, such as `1..2..3`, `2e+3*4-1` and `0x1e+2*3`.

I couldn't try README.md's `stet deploy docker` or out/backup, since the copy of Stet that I had lacks the tool for them.

# Where the Brackets Go

A design tool for a hobby programming language. Its inventor lists the operators, and posts short expressions such as `count ?? 0 + 1`. Contributors bracket each one by instinct, and only then see how everyone else did. Anyone can propose a table of which operators bind tightest and from which side, and the app shows which table surprises the fewest readers.

A score would give away the readings behind it, so the scores that you see count only the expressions that you've read. NOTES.md has that rule and the others.

## The best table, and guesses
"Find the best table", in the editor, looks for the table that scores lowest on the expressions that you've read. It's certain if those come from the example or use at most five different operators, if some table agrees with more than half the readers of each, or if its table gives each one a commonest grouping. **Otherwise it may not be certain, and a better table may exist.** It then says "Best found", and gives a score that no table is below.

A low score can leave most of a table untested. So a table's screen and the editor list the pairs of operators that it guesses at, which are the ones to read or ask about next.

A table that was fitted to the readings in hand may do worse on new ones. So its own screen splits its score in two: "Score when saved" and "Score on later readings". Like the score, both count only the expressions that you've read.

## Unsaved tables
A table that you've begun or revised, and haven't saved, is kept on your device. "Propose a table" offers each one, to carry on with or discard, even if the table that it came from has been withdrawn.

## Starting it
You need Stet, and Node 22.15 or later.

    ADMIN_EMAIL=you@example.com ADMIN_PASSWORD=choose-a-password stet run --watch

Open http://127.0.0.1:8081 and sign in with those, as the inventor. List your operators, or press "Start from an example". Anyone else can join with a mailed code, which `stet run` prints. To allow only invited people, change share/joining.stet.

    stet prove --thorough             # proves the claims
    stet test --thorough --scripts    # runs the tests, some of them in Chromium
    stet accept                       # records the saved types, after they change

## What's proved
These hold for every change that anyone can make, and are checked again as it's saved (src/state.stet):
- A reading is never changed or removed, and is given only in its reader's own name.
- A reading brackets the whole of an expression that exists. An expression never changes, and stays once it's read.
- Only the inventor changes the language's description, its operators or its expressions.
- An expression is posted with listed operators only, and an operator that any expression uses isn't removed.
- Only its author writes a table. Only they, a moderator or the inventor can withdraw it.
- A table counts as saved afresh just when it's new, or when a revision makes it bracket some `a X b Y c` differently, where X and Y are listed operators.
- Only a moderator or the inventor sets someone else's name.

These hold for any input and any saved data. An expression *counts* for you once you've read it, and src/meaning.stet defines the other terms.
- **Groupings.** A table gives each expression exactly one grouping that obeys its levels and sides (share/precedence.stet). Bringing an older table up to date with today's operators changes none of its groupings (share/levels.stet).
- **Revising.** Unless a draft brackets some pair of the listed operators that it places differently from the saved table, it's shown bracketing every pair as that table does, whichever operators have been listed since. Otherwise it's shown with its own brackets (share/drafting.stet). That the editor puts just the author's moves in the draft is only tested.
- **Scores.** The ranking has every saved table once, with the lowest score first. A score is the number of readings that differ from the table, in the expressions that count. A table's place is one more than the number that beat it (src/standings.stet).
- **Earlier and later readings.** A new reading is a later one for every table that has a split score. A table that has just been saved afresh has no later readings. No clock is used (src/readings.stet, src/proposals.stet).
- **The split score.** "Score when saved" counts just the earlier readings, and "Score on later readings" just the later ones, in the expressions that count. Together they add up to the score (src/standings.stet).
- **The editor's score.** The counts that the page is sent give any table the score that the server would (src/expressions.stet, share/poll.stet).
- **The search.** When it says that no table scores lower than some number, none does, and the score that it gives for its own table is right. It either leaves your arrangement alone, or gives a table that scores lower and has just the listed operators. That never scores higher than the saved table that it's compared with, and "Improve it" finds no move from it (share/search.stet). That it finds the best table in the cases above is only tested.
- **Guesses.** A pair is listed exactly when some other table brackets every counted expression the same way, but that pair the other way (share/guesses.stet).
- **An expression's results.** Once you've read it, you're sent every reading and every table, each under its own grouping. Until then you're sent none (src/readings.stet).
- **Saving.** A reading is accepted just when it's your first of that expression and fits it, and it's saved as you gave it (src/readings.stet). An accepted table is saved as it was sent, and has just the listed operators (src/proposals.stet). Disabling an account changes no reading, table or name (src/people.stet).
- **Secrecy.** Until you've read an expression, how others read it makes no difference to what you're sent, whatever your role. That's proved for the five queries that open readings, and for whether giving a reading or removing an expression is refused (src/secrecy.stet). For the server's other calls it's only tested. They can open a reading only through those five (src/main.stet), but one that misused them could leak it and still pass the proofs.

**No proof covers the screens.** It's only tested that they pass the right table, operators and readings to the proved code, show its answers on the right lines, and send what you arranged or bracketed. The proofs also say nothing of how long a call takes or whether it finishes, and they take Stet's store and its sign-in on trust.

## What's checked as it runs
- A table that has an operator twice, or an empty level, is refused by its type. It's proved that the check finds just those tables.
- "Improve it" checks on every press that its move lowers the score. It tries each step that the editor offers, which is only tested. It looks just one step ahead, so it can stop short of the best table.

## What's only tested
- That nothing else hints at a hidden reading. Code that can't open readings could still compare two saved ones, and giving one could leave a copy elsewhere. Two scenes are each played twice, with one reading changed, and all that the others are sent is compared. One has five operators, sixteen readers and an outsider in each role (src/access.tests).
- Everything that the page shows, including the brackets, the trees and the map of pairs. Each screen's scores and brackets under a table, and the editor's score before and after saving, are read back at 24 levels and 300 expressions (src/full_size.tests).
- That the search is certain in the cases above, that F is what's left after the commonest groupings, and that unused operators group as they did. It's compared with trying every table, at four operators and at five (share/search.tests).
- That a late answer overwrites nothing, that Undo works, and that the remark goes when it should (src/search.tests).
- That the search answers within ten seconds. At 24 operators and 300 expressions, it took 0.6 seconds in Chromium with 12 readers (test/full_size.py), and under 2 as plain JavaScript with 200 who read at random. Its work is counted and not timed, so a slow device takes longer.
- That the page sends the brackets that it shows, and the names and titles in the standings.
- That nothing changes a reading or moves an operator while its save waits, over generated presses, drags and keys (src/readings.tests, src/waiting.tests).
- That a table which wasn't rearranged isn't saved afresh, over generated flips, failed Saves, reloads and changes to the operators (src/operator_changes.tests).
- That every unsaved table can be got back as it was left, over generated drafts, withdrawals, sign-outs and a wait of five months (src/unsaved.tests). Erasing one after six is left to Stet.
- That "Ask" fills in an expression that's accepted, and which letters it uses (src/guesses.tests). It's proved only that none of them is an operator.
- That a repeated expression or operator is refused however it's encoded, and that data which already has one still opens (src/expressions.tests).
- That the guesses open if they're pressed before the page's script has come (test/slow_script.py).
- That Hebrew and Arabic words keep their order, and that long names and 576 guesses fit a phone (src/drawing.tests).
- That valid tables are accepted, that withdrawing and removing take effect, and that each refusal says why. The server is also compared with plain lists over generated steps by three people (src/model.tests).
- That data from before scores were split still opens, with neither line on its tables and its readings as earlier ones. test/unnumbered_data has what that server wrote, for made-up accounts (src/split.tests).
- Races, lost replies, stale screens and crashes.
- Reading an expression from text, the limits in NOTES.md, the order of tied tables, and accounts. One scene follows a disabled account's readings and table through to the screen.
- The scores of the built server at 24 operators, 300 expressions, 3,600 readings and 60 tables, and the split scores of two of those, against a separate parser (test/full_size.py).

Nothing stops one person from making a second account, and then peeking or reading twice. The owner has chosen to leave joining open. Whoever holds the data folder can see every reading.

## The code
- share/ has the rules that the server and the page both use. Start with grouping.stet and precedence.stet. search.stet and guesses.stet both build on deductions.stet, which works out what follows from some groupings.
- src/ is the server. state.stet has the saved data and its rules, and access.stet says who may see and do what. meaning.stet and secrecy.stet are only for proofs. The .tests files beside them open the real page as several people.
- site/ is the page, which starts in site/src/app.stet. It uses Stet's look, data_table, sortable, code_view, dialog, toasts, tooltips, drafts, storage and icons.

Some of Stet's parts were left out. tree_view draws an outline to open and select from, so a grouping's tree is a small SVG. code_view has no way to tint nested brackets or put buttons in a line, so it draws only the Bison declarations. diff_view compares two texts, where this app compares several tables with their readers. The ranking is a list of cards and not a data_table, since it has only one order, and the list of people is the starter's own. The unsaved tables are a plain list, since there are few and they have no columns to sort. It takes the place of drafts' own list on that screen, which can only quote a draft whose form isn't there. The guesses aren't a data_table either. Its groups have a row for each item, and 576 short expressions are easier to scan several to a row.

## Putting it online
Stet's pages are experimental, and `stet doc KNOWN.pages` lists their known bugs.

For a hosting service, run `stet release --verify --target x86_64-linux-gnu` and then `stet deploy docker`, which adds a Dockerfile and out/backup. Ship everything in out/, and give it these settings. `stet doc DEPLOY BACKUPS` has the rest.
- HOST=0.0.0.0 serves other machines, and PORT is 8080 by default. HOSTS lists the names that people call it by, separated by commas, such as notes.example.com or a router's nas.lan or nas.fritz.box. The server refuses any other, apart from an address or a local name such as localhost.
- STET_BEHIND_PROXY=https says that a proxy in front of it handles TLS. With no proxy, as on a local network, set it to `none`. Passwords and cookies then travel unencrypted.
- DATA is the folder that it saves in, which has to be on a disk that lasts. After the first start, set DATA_THERE=1, so that it won't start empty if that disk is missing. Back it up with `out/backup --from FOLDER --to NEW_FOLDER`, and never with cp. A release from before scores were split refuses data that this one has added readings or tables to, so back up before you upgrade.
- ADMIN_EMAIL and ADMIN_PASSWORD add the inventor. Use an address that's yours, since its mail can reset the password. If no inventor can sign in, a new address adds another. Any inventor can demote or disable the others.
- SMTP is the mail relay's HOST:PORT, and SMTP_LOGIN is user:password@HOST if it needs a login. MAIL_FROM is the sender's address, and SITE_URL is where a mail's links lead. Without them the server starts, but nobody can join.

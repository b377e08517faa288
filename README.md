# Where the Brackets Go

This is a web app for choosing a hobby programming language's order of operators, by testing it against how people really read. The language's inventor lists its operators, and posts short expressions such as `count ?? 0 + 1`. Contributors bracket each one by instinct, which is called giving a *reading*, and only then see how everyone else did. Anyone can propose a *table* of which operators bind tightest and from which side. A table's *score* is the number of readings that differ from it, so the lowest score surprises the fewest readers.

## A first visit
You need Stet, and Node 22.15 or later. Start the server from this folder, where it keeps its data in data/:

    ADMIN_EMAIL=you@example.com ADMIN_PASSWORD=choose-a-password stet run --watch

1. Once it prints "Open http://127.0.0.1:8081", go there, and sign in with that email address and password. You're the inventor.
2. Press "Start from an example". That lists ten operators and posts ten expressions.
3. Press "Put the brackets in" to read `a + b * c`. Pick the `*`, which gives `a + (b * c)`, and press "Make it final".
4. Go to "Tables", and press "Propose a table". All the operators start on one level, which would give `(a + b) * c`, so the editor says "1 of 1 reading differs".
5. Drag `*` into the gap above that level, and the score drops to 0.
6. Type the name School, and press "Propose this table". Its screen then says:

       0 of 1 reading differ
       Score when saved: 0 of 1
       Score on later readings: no readings
       This table guesses at 99 of 100 pairs

Other people join with "Create an account" and a mailed code, which `stet run` prints in place of sending it. To allow only invited people, change share/joining.stet.

## Judging a table
**Scores count only the expressions that you've read,** since they would otherwise give away the readings behind them. NOTES.md has that rule and the others.

**A table that was fitted to the readings in hand may do worse on new ones.** So its own screen splits its score into "Score when saved" and "Score on later readings".

**A low score can leave most of a table untested.** So a table's screen and the editor list the pairs of operators that it guesses at, which are the ones to read or ask about next.

**The editor can look for a better table.** "Improve it" makes the one move that helps most, and "Find the best table" looks for the lowest score of all. That search is certain in each of these cases:
- The expressions that you've read come from the example, or use at most five different operators.
- Some table agrees with more than half the readers of each one.
- The table that it finds gives each one a commonest grouping.

Otherwise it may not be certain, and a better table may exist. It then says "Best found", and gives a score that no table is below.

**A table that you haven't saved is kept on your device.** "Propose a table" offers each one, to carry on with or discard, even if the table that it came from has been withdrawn.

## What's proved
These hold for every change that anyone can make, and are checked again as it's saved (src/state.stet):
- A reading is never changed or removed, and is given only in its reader's own name.
- A reading brackets the whole of an expression that exists. An expression never changes, and stays once it's read.
- Only the inventor changes the language's description, its operators or its expressions.
- An expression is posted with listed operators only, and an operator that any expression uses isn't removed.
- Only its author writes a table. Only they, a moderator or the inventor can withdraw it.
- A table counts as saved afresh just when it's new, or when a revision makes it bracket some `a X b Y c` differently, where X and Y are listed operators.
- Only a moderator or the inventor sets someone else's name.

These hold for any input and any saved data. An expression *counts* for you once you've read it, and src/meaning.stet defines the other terms.
- **Groupings.** A table gives each expression exactly one grouping that obeys its levels and sides (share/precedence.stet). Bringing an older table up to date with today's operators changes none of its groupings (share/levels.stet).
- **Revising.** Unless a draft brackets some pair of the listed operators that it places differently from the saved table, it's shown bracketing every pair as that table does, whichever operators have been listed since. Otherwise it's shown with its own brackets (share/drafting.stet). That the editor puts just the author's moves in the draft is only tested.
- **Scores.** The ranking has every saved table once, with the lowest score first. A score is the number of readings that differ from the table, in the expressions that count. A table's place is one more than the number that beat it (src/standings.stet).
- **Earlier and later readings.** A new reading is a later one for every table that has a split score. A table that has just been saved afresh has no later readings. No clock is used (src/readings.stet, src/proposals.stet).
- **The split score.** "Score when saved" counts just the earlier readings, and "Score on later readings" just the later ones, in the expressions that count. Together they add up to the score (src/standings.stet).
- **The editor's score.** The counts that the page is sent give any table the score that the server would (src/expressions.stet, share/poll.stet).
- **The search.** When it says that no table scores lower than some number, none does, and the score that it gives for its own table is right. It either leaves your arrangement alone, or gives a table that scores lower and has just the listed operators. That never scores higher than the saved table that it's compared with, and "Improve it" finds no move from it (share/search.stet). That it finds the best table in the cases above is only tested.
- **Guesses.** A pair is listed exactly when some other table brackets every counted expression the same way, but that pair the other way (share/guesses.stet).
- **An expression's results.** Once you've read it, you're sent every reading and every table, each under its own grouping. Until then you're sent none (src/readings.stet).
- **Saving.** A reading is accepted just when it's your first of that expression and fits it, and it's saved as you gave it (src/readings.stet). An accepted table is saved as it was sent, and has just the listed operators (src/proposals.stet). Disabling an account changes no reading, table or name (src/people.stet).
- **Secrecy.** Until you've read an expression, how others read it makes no difference to what you're sent, whatever your role. That's proved for the five queries that open readings, and for whether giving a reading or removing an expression is refused (src/secrecy.stet). For the server's other calls it's only tested. They can open a reading only through those five (src/main.stet), but one that misused them could leak it and still pass the proofs.

**No proof covers the screens.** It's only tested that they pass the right table, operators and readings to the proved code, show its answers on the right lines, and send what you arranged or bracketed. The proofs also say nothing of how long a call takes or whether it finishes, and they take Stet's store and its sign-in on trust.

## What's checked as it runs
- A table that has an operator twice, or an empty level, is refused by its type. It's proved that the check finds just those tables.
- "Improve it" checks on every press that its move lowers the score. It tries each step that the editor offers, which is only tested. It looks just one step ahead, so it can stop short of the best table.

## What's only tested
These hold on the inputs that the tests try. A *scene* is a test that runs the real page against the real server.

### Secrecy
- Nothing else hints at a hidden reading. Code that can't open readings could still compare two saved ones, and giving one could leave a copy elsewhere. So two scenes are each played twice, with one reading changed, and all that the others are sent is compared. One has five operators, sixteen readers and an outsider in each role (src/access.tests).

Nothing stops one person from making a second account, and then peeking or reading twice. The owner has chosen to leave joining open. Whoever holds the data folder can see every reading.

### The server
- Valid tables are accepted, withdrawing and removing take effect, and each refusal says why. The server is also compared with plain lists, over generated steps by three people (src/model.tests).
- Text is read as the right expression, the limits in NOTES.md hold, tied tables keep their order, and accounts work. One scene follows a disabled account's readings and table through to the screen.
- A repeated expression or operator is refused however it's encoded (src/expressions.tests).
- The right thing is saved, and just once, in the races, lost replies, stale screens and crashes that the scenes play.
- The built server's scores match a separate parser's at 24 operators, 300 expressions, 3,600 readings and 60 tables, and so do the split scores of two of those tables (test/full_size.py).
- Older data still opens. That's tried on what two earlier servers wrote for made-up accounts, one from before scores were split and one with an expression in two encodings (src/scenes/old_data.tests).

### What the screens show
- The page shows the right brackets, trees, names, titles and map of pairs. Each screen's scores and brackets under a table, and the editor's score before and after saving, are read back at 24 levels and 300 expressions (src/full_size.tests).
- Hebrew and Arabic words keep their order, and long names and 576 guesses fit a phone (src/drawing.tests).
- "Ask" fills in an expression that's accepted, with the letters that NOTES.md gives (src/guesses.tests). It's proved only that none of them is an operator.
- The guesses open if they're pressed before the page's script has come (test/slow_script.py).
- The first visit above goes as it says, from step 2 on (src/example.tests).

### Saving and unsaved tables
- The page sends the brackets that it shows. Nothing changes a reading or moves an operator while its save waits, over generated presses, drags and keys (src/readings.tests, src/waiting.tests).
- A table that wasn't rearranged isn't saved afresh, over generated flips, failed Saves, reloads and changes to the operators (src/operator_changes.tests).
- Every unsaved table can be got back as it was left, over generated drafts, withdrawals, sign-outs and a wait of five months (src/unsaved.tests). Erasing one after six is left to Stet.

### The search
- The search is certain in the cases above. When it isn't, the score that it says no table is below is the one that NOTES.md gives. Unused operators group as they did. It's compared with trying every table, at four operators and at five (share/search.tests).
- A late answer overwrites nothing, Undo works, and the search's remark goes when it should (src/search.tests).
- It answers within ten seconds. At 24 operators and 300 expressions, it took 0.6 seconds in Chromium with 12 readers (test/full_size.py), and under 2 as plain JavaScript with 200 who read at random. Five operators that were read at random took up to 8 seconds. Its work is counted and not timed, so a slow device can miss the ten.

## The code
    stet prove --thorough             # proves the claims
    stet test --thorough --scripts    # runs the tests, some of them in Chromium
    stet accept                       # records the saved types, after they change

- share/ has the rules that the server and the page both use. Start with grouping.stet and precedence.stet. search.stet and guesses.stet both build on deductions.stet, which works out what follows from some groupings.
- src/ is the server. state.stet has the saved data and its rules, and access.stet says who may see and do what. meaning.stet and secrecy.stet are only for proofs. The .tests files beside them open the real page as several people, with the helpers in src/scenes/.
- site/ is the page, which starts in site/src/app.stet. It uses Stet's look, data_table, sortable, code_view, dialog, toasts, tooltips, drafts, storage and icons.

Some of Stet's parts were left out. tree_view draws an outline to open and select from, so a grouping's tree is a small SVG. code_view has no way to tint nested brackets or put buttons in a line, so it draws only the Bison declarations. diff_view compares two texts, where this app compares several tables with their readers. The ranking is a list of cards and not a data_table, since it has only one order, and the list of people is the starter's own. The unsaved tables are a plain list, since there are few and they have no columns to sort. It takes the place of drafts' own list on that screen, which can only quote a draft whose form isn't there. The guesses aren't a data_table either. Its groups have a row for each item, and 576 short expressions are easier to scan several to a row.

## Putting it online
Stet's pages are experimental, so try the app in your contributors' browsers first. Its tests use no browser but Chromium, and none of them covers the steps below.

For a hosting service, run `stet release --verify --target x86_64-linux-gnu` and then `stet deploy docker`, which adds a Dockerfile and out/backup, and says what to do with them. Ship everything in out/, and give it these settings:
- HOST=0.0.0.0 serves other machines, and PORT is 8080 by default. HOSTS lists the names that people call it by, separated by commas, such as notes.example.com or a router's nas.lan or nas.fritz.box. The server refuses any other, apart from an address or a local name such as localhost.
- STET_BEHIND_PROXY=https says that a proxy in front of it handles TLS. With no proxy, as on a local network, set it to `none`. Passwords and cookies then travel unencrypted.
- DATA is the folder that it saves in, which has to be on a disk that lasts. After the first start, set DATA_THERE=1, so that it won't start empty if that disk is missing. Back it up with `out/backup --from FOLDER --to NEW_FOLDER`, and never with cp. A release from before scores were split refuses data that this one has added readings or tables to, so back up before you upgrade.
- ADMIN_EMAIL and ADMIN_PASSWORD add the inventor. Use an address that's yours, since its mail can reset the password. If no inventor can sign in, a new address adds another. Any inventor can demote or disable the others.
- SMTP is the mail relay's HOST:PORT, and SMTP_LOGIN is user:password@HOST if it needs a login. MAIL_FROM is the sender's address, and SITE_URL is where a mail's links lead. Without them the server starts, but nobody can join.

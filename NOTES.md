# Notes

## Open questions
- Should the search's Undo outlast a press of "Improve it" that moves nothing? Today it goes, so an arrangement that was made by hand and never saved can't be got back.

## Rules that always hold
Who may do what:
- A visitor sees only the forms to sign in, join and reset a password.
- Anyone may join, and every account is a contributor and counts as a reader. Contributors see the operators, the expressions and the tables, give readings, and propose tables.
- Only the inventor describes the language, lists or removes operators, posts or removes expressions, and gives roles.
- Only its author revises a table, and nobody proposes one in another's name. Its author, a moderator or the inventor may withdraw it.
- Only moderators and the inventor see email addresses, invite people and disable them. A disabled account's readings still count, and its tables stay.

Readings:
- Nobody sees anyone's reading of an expression until they've given their own, whether directly or through a score or either of its parts, a ranking, a percentage, a suggested move, the search for the best table or a table's guesses. That goes for the inventor too, whose reading counts as one.
- Each person gives at most one reading of an expression, and only in their own name. It's final, and not even the inventor changes or removes it.
- A reading brackets the whole of an expression that exists. An expression never changes, and stays once anyone has read it.
- Every operator in an expression is on the language's list, so one that's in use can't be removed.

Tables:
- A table gives exactly one grouping for each expression. An operator on a tighter level takes its values first. Operators on one level all group from the same side.
- A table has no operator twice, and places every listed operator when it's saved.
- Operators that are listed later share one *extra level* until the table is revised. That level is the loosest and groups from the left, and the ranking and the table's own screen say so. In Revise they go on sharing it until the author rearranges something, which a Save that doesn't go through, or a side that's flipped and flipped back, doesn't do.

Scores:
- An expression *counts* once the viewer has read it. A table's score is the number of saved readings of the counted expressions that differ from its grouping, and the screen says how many it leaves out. The lowest score leads, and equal scores share a place.
- A table is *saved afresh* just when it's proposed, even from another one, and when a revision brackets some `a X b Y c` of the listed operators differently than it did just before. So one that its author hasn't rearranged never is, whatever happens to its name, its reason or the list of operators.
- A score is split between the readings that were given before the table was last saved afresh, and those given since. No reading is ever put on the wrong side, however close together the two were. Both numbers of each part count only the counted expressions, so the parts add up to the score.

Saving:
- What the page shows as being saved is what gets saved, however long the server takes. The first press of "Make it final" stands, and until the server answers, nothing changes a reading's brackets or moves a table's operators.
- An unsaved table stays within its author's reach, even through a sign-out, until they save it, discard it or leave it for six months. It's kept on their device, and offered on no other and to nobody else. From "Propose a table" they can carry on with any of theirs, with its arrangement, name and reason, or discard it. Picking one up overwrites no other.

The best table, and guesses:
- When the app says that no table scores lower than some number, none does.
- The table that the search gives places every listed operator. It never scores higher than the editor's arrangement or any saved table, and "Improve it" can't lower it.
- The search saves nothing, and a late answer never overwrites a change that was made in the meantime.
- A pair of listed operators X and Y, in order and perhaps the same one, is called a guess exactly when some other table brackets every counted expression as this one does, but brackets `a X b Y c` the other way.

## Other rules
The language:
- A server has one language, with up to 24 operators and 300 expressions.
- The example can be loaded only while the language has no operators. It has no readings or tables.
- An operator is a word such as `and`, or a run of punctuation such as `|>`, of up to 8 characters, with none of `( ) [ ] { } " '`. It may be a word that a posted expression has as a value. Its meaning can be reworded, but its symbol can't.
- An expression has 2 to 5 operators, each between two values, and may repeat one, as in `a - b - c`. A value is a name or a number of up to 16 characters.
- A number may have a decimal point and an exponent, as in `2.5e-3`. Any other point or sign is an operator, so `p1.0` is `p1 . 0`, and a number can't be negative.
- An operator or an expression is the same however it's encoded, as with `é` and `e` with an accent, so either encoding can be typed and neither can be added twice. Repeats in older data stay. An expression's spacing makes no difference either, but its values' names and their case do.
- An expression is always drawn from left to right, even if its words are in Hebrew or Arabic.

People and readings:
- People can change their names, and two may share one.
- Everyone sees how many people have read an expression. Those who have read it also see who read it which way, by name.
- A table's brackets for an expression that you haven't read are folded away, so that they don't sway you, but you can choose to show them.
- If the server can't be reached for 30 seconds, the page stops trying to save a reading or a table, and says so. It can then be changed, or sent again.

Tables:
- One person can have up to 10 tables at a time. Two tables may have the same name or the same levels.
- The two parts of a score read "Score when saved: D of T" and "Score on later readings: D of T", with "no readings" where T is 0. A table from before scores were split has neither until it's saved afresh, and readings from before then are earlier than any such saving.
- An operator that's removed drops out of every table. If it's listed again, it goes back to its place in those that haven't been revised since.
- An operator that's listed while the editor is open goes on a new last level if the extra level has been placed. A new table places it from the start. A revision does once its operators are moved, it's turned to the right, or "Improve it" or the search changes the table. In a revision the operator rejoins it if that's undone, unless its own level has been changed too.
- An unsaved revision carries on in Revise, or as a new table if its own has been withdrawn. In that case, one that was last opened before "Propose a table" listed them has only the parts that were changed, and may ask once whether to keep them. If two unsaved tables were begun in the same editor, as in two tabs, it opens one and offers "Continue here" for the other.

The search:
- "Find the best table" is offered wherever "Improve it" is. It leaves the name and reason alone, and offers Undo. If nothing that it finds beats the arrangement, that stays exactly as it is, with no Undo.
- In the table that it finds, operators that are in no counted expression still group among themselves as they did.
- When it's certain, it says "No table scores lower than N." Otherwise it says "Best found: N. No table can score lower than F." F is the number of counted readings left after taking away one commonest grouping of each expression.
- It answers within ten seconds, and shows meanwhile that it's working. It stops if the arrangement or the operators change, or the table is saved, but takes in any readings and tables that arrive meanwhile.
- What it said goes away when the arrangement, the operators or the counted readings change. Its Undo outlasts new readings, as that of "Improve it" does.

Pairs:
- A table's screen and the editor say "This table guesses at G of P pairs", where P is the number of operators squared, or else "This table makes no guesses".
- The guesses open as `a X b Y c` with no brackets, in the operators' listed order by X and then Y. Each links to the earliest posted expression that has just those two operators in that order. If there's none, the inventor, and nobody else, is offered to ask about it.
- The map of pairs counts each place where a pair appears, so one reading of `a - b - c - d` counts twice.
- Wherever a pair is written out, its values are the first three of `a` to `z`, and then `A` to `Z`, that aren't listed operators.

# Notes

## Open questions
There are none.

## Rules that always hold
Who may do what:
- A visitor sees only the forms to sign in, join and reset a password.
- Anyone may join, and every account counts as a reader, even if one person has several.
- Anyone who is signed in is a contributor. They see the operators, the expressions and the tables, give readings, and propose tables.
- Only the inventor describes the language, lists or removes operators, and posts or removes expressions.
- Only its author revises a table, and nobody proposes one in another's name. Its author, a moderator or the inventor may withdraw it.
- Only moderators and the inventor see email addresses, invite people and disable them. Only the inventor gives roles.

Saving:
- What the page shows as being saved is what gets saved, however long the server takes. The first press of "Make it final" stands, and until the server answers, its brackets stay on show and can't be changed. While a table is being proposed or revised and the server hasn't answered, nothing moves its operators.
- A table that its author hasn't rearranged is never saved afresh. A Save that doesn't go through, or a side that's flipped and flipped back, rearranges nothing, so operators that are listed meanwhile still share the one extra level.
- An unsaved table stays within its author's reach until they save it, discard it or leave it for six months. From "Propose a table" they can carry on with any of theirs, with its arrangement, name and reason, or discard it. Picking one up overwrites no other.

Readings:
- Nobody sees anyone's reading of an expression until they've given their own, whether directly or through a score, a ranking, a percentage, a suggested move, the search for the best table or a table's guesses.
- That goes for the inventor too, who reads like anyone else, and whose reading counts as one.
- A reading is final. Nobody changes or removes it, not even the inventor, and it still counts if its account is disabled.
- Each person gives at most one reading of an expression, and only in their own name.
- A reading brackets the whole of an expression that exists.
- An expression never changes, and stays once anyone has read it.
- Every operator in an expression is on the language's list, so one that's in use can't be removed.

Tables:
- A table gives exactly one grouping for each expression. An operator on a tighter level takes its values first. Operators on one level all group from the same side.
- A table has no operator twice, and places every listed operator when it's saved.
- Operators that were listed after it was saved share one extra level until its author revises it. That level is the loosest and groups from the left, and the ranking and the table's own screen say so.
- An expression *counts* once the viewer has read it. A table's score is the number of saved readings of the counted expressions that differ from its grouping, and the screen says how many it leaves out. The lowest score leads, and equal scores share a place.
- A table's score is split between the readings that were given before it was last saved afresh, and those given since. No reading is ever put on the wrong side, however close together the two were.
- "Score when saved" and "Score on later readings" count only the expressions that the viewer has read, in both of their numbers. So someone who has read nothing sees "no readings" in both.

The best table, and guesses:
- When the app says that no table scores lower than some number, none does.
- The table that the search gives places every listed operator. It never scores higher than the editor's arrangement or any saved table, and "Improve it" can't lower it.
- The search saves nothing, and a late answer never overwrites a change that was made in the meantime.
- A pair of listed operators X and Y, in order and perhaps the same one, is called a guess exactly when some other table brackets every counted expression as this one does, but brackets `a X b Y c` the other way.

## Other rules
- A server has one language, with up to 24 operators and 300 expressions.
- An operator is a word such as `and`, or a run of punctuation such as `|>`, of up to 8 characters, with none of `( ) [ ] { } " '`. Its meaning can be reworded, but its symbol can't.
- An expression has 2 to 5 operators, each between two values. A value is a name or a number of up to 16 characters. It may repeat one operator, as in `a - b - c`, since that's how a side is tested.
- A number may have a decimal point and an exponent, as in `2.5e-3`. Any other point or sign is an operator, so `p1.0` is `p1 . 0`, and a number can't be negative.
- An expression is always drawn from left to right, even if its words are in Hebrew or Arabic.
- The same expression can't be posted twice, however it's spaced or encoded, as with `é` and `e` with an accent. One with other names for its values can, even if only their case differs.
- An operator is also the same however it's encoded, so it can't be listed twice, and either encoding of it can be typed. Repeats that were saved before encodings were compared stay.
- Everyone sees how many people have read an expression. Those who have read it also see who read it which way, by name.
- The map of pairs counts each place where a pair appears, so one reading of `a - b - c - d` counts twice.
- A disabled account's tables stay.
- One person can have up to 10 tables at a time. Two tables may have the same name or the same levels.
- Under its score, a table's own screen says "Score when saved: D of T" and "Score on later readings: D of T", with "no readings" where T is 0. They add up to the score, so reading an old expression can raise the first as well as the second.
- A table is saved afresh when it's proposed, even from another one, and when a revision brackets some `a X b Y c` of the listed operators differently than it did just before. A new name or reason doesn't count, and nor does listing or removing an operator.
- In Revise, an operator that's listed after the author has moved the extra level's operators, or turned that level to the right, gets a new last level. It rejoins them if that's undone, unless its own level has been changed too.
- A table from before those two lines were added has neither until it's saved afresh. Readings from before then are earlier than any such saving.
- An unsaved table is kept on its author's device, even through a sign-out, and isn't offered on any other. If two were begun in the same editor, as in two tabs, it opens one and offers "Continue here" for the other.
- An unsaved revision carries on in Revise, or as a new table if its own has been withdrawn. One that was last opened before "Propose a table" listed them then has only the parts that were changed, and may ask once whether to keep them.
- A table's brackets for an expression that you haven't read are folded away, so that they don't sway you, but you can choose to show them.
- An operator that's removed drops out of every table. If it's listed again, it goes back to its place in those that haven't been revised since.
- If the server can't be reached for 30 seconds, the page stops trying to save a reading or a table, and says so. It can then be changed, or sent again.
- The example can be loaded only while the language has no operators. It has no readings or tables.
- People can change their names, and two may share one.
- "Find the best table" is offered wherever "Improve it" is. It leaves the name and reason alone, and offers Undo. If nothing that it finds beats the arrangement, that stays exactly as it is, with no Undo.
- In the table that it finds, operators that are in no counted expression still group among themselves as they did.
- When it's certain, it says "No table scores lower than N." Otherwise it says "Best found: N. No table can score lower than F." F is the number of counted readings left after taking away one commonest grouping of each expression.
- It's certain whenever N equals F, whenever the counted expressions come from the example or use at most five different operators, and whenever some table agrees with more than half the readers of each counted expression.
- It answers within ten seconds, and shows meanwhile that it's working. It stops if the arrangement or the operators change, or the table is saved, but takes in any readings and tables that arrive meanwhile.
- What it said goes away when the arrangement, the operators or the counted readings change. Its Undo outlasts new readings, as that of "Improve it" does.
- A table's screen and the editor say "This table guesses at G of P pairs", where P is the number of operators squared, or else "This table makes no guesses".
- The guesses open as `a X b Y c` with no brackets, in the operators' listed order by X and then Y. Each links to the earliest posted expression that has just those two operators in that order. If there's none, the inventor, and nobody else, is offered to ask about it.
- Wherever the map of pairs or the guesses write out a pair, its values are the first three of `a` to `z`, and then `A` to `Z`, that aren't listed operators. A word can be listed even if a posted expression has it as a value.

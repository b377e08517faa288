# Notes

## Open questions
- **Should someone see a score that counts expressions they haven't read?** The brief hides other people's readings until you've given your own, but a score gives them away: with one expression, a score of 0 says how everyone read it, and two tables that differ in one place reveal any other. We chose secrecy. The scores that you see count every saved reading of the expressions that you've read, and say how many expressions that leaves out. Once you've read them all, you see the full score.
- **Should anyone be able to join?** Today they can, and every account counts as a reader. One mailbox is enough for several, since ann+2@example.com is a new address. So one person can peek with a spare account before giving their own reading, or read many times and decide which table leads. Disabling those accounts doesn't take their readings out of the scores. The alternatives are to allow only invited people, in share/joining.stet, or to stop counting a disabled account's readings.
- **May the inventor see readings without giving their own?** We chose no. The inventor reads like anyone else, and their reading counts as one.
- **What does a table say about an operator that was listed after it was proposed?** It still has to give exactly one grouping. So until its author revises it, all such operators share one extra level, which is the loosest and groups from the left. The ranking and the table's own screen say so.
- **Can an expression be taken down once it has been read?** We chose no, since that would erase final readings and change the scores. So an operator that such an expression uses can't be removed either.

## Rules that always hold
Who may do what:
- A visitor sees only the forms to sign in, join and reset a password.
- Anyone who is signed in is a contributor. They see the operators, the expressions and the tables, give readings, and propose tables.
- Only the inventor describes the language, lists or removes operators, and posts or removes expressions.
- Only its author revises a table, and nobody proposes one in another's name. Its author, a moderator or the inventor may withdraw it.
- Only moderators and the inventor see email addresses, invite people and disable them. Only the inventor gives roles.

Readings:
- Nobody sees anyone's reading of an expression until they've given their own, whether directly or through a score, a ranking, a percentage or a suggested move.
- A reading is final. Nobody changes or removes it, not even the inventor.
- Each person gives at most one reading of an expression, and only in their own name.
- A reading brackets the whole of an expression that exists.
- An expression never changes, and stays once anyone has read it.
- Every operator in an expression is on the language's list.

Tables:
- A table gives exactly one grouping for each expression. An operator on a tighter level takes its values first. Operators on one level all group from the same side.
- A table has no operator twice, and places every listed operator when it's saved.
- A table's score is the number of saved readings that differ from its grouping. The lowest score leads, and equal scores share a place.

## Other rules
- A server has one language, with up to 24 operators and 300 expressions.
- An operator is a word such as `and`, or a run of punctuation such as `|>`, of up to 8 characters, with none of `( ) [ ] { } " '`. Its meaning can be reworded, but its symbol can't.
- An expression has 2 to 5 operators, each between two values. A value is a name or a number of up to 16 characters. It may repeat one operator, as in `a - b - c`, since that's how a side is tested.
- A number may have a decimal point and an exponent, as in `2.5e-3`. Any other point or sign is an operator, so `p1.0` is `p1 . 0`, and a number can't be negative.
- An expression is always drawn from left to right, even if its words are in Hebrew or Arabic.
- The same expression can't be posted twice, however it's spaced. One with other names for its values can.
- Everyone sees how many people have read an expression. Those who have read it also see who read it which way, by name.
- The map of pairs counts each place where a pair appears, so one reading of `a - b - c - d` counts twice.
- A disabled account's readings still count, and its tables stay.
- One person can have up to 10 tables at a time. Two tables may have the same name or the same levels.
- An unsaved table is kept on its author's device, even through a sign-out, until they save it, discard it or leave it for six months.
- A table's brackets for an expression that you haven't read are folded away, so that they don't sway you, but you can choose to show them.
- An operator that's removed drops out of every table. If it's listed again, it goes back to its place in those that haven't been revised since.
- The example can be loaded only while the language has no operators. It has no readings or tables.
- People can change their names, and two may share one.

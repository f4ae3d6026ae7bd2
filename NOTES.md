# Notes

## Open questions
- **Which reason is given if a checkpoint would cut its loop short, and its conversion wouldn't fit `--slots` either?** The ticket puts all the earlier reasons first. I say that the loop would be cut short, since otherwise an N that the update already suits could change the report, against rule 13.
- **Does a way out whose test is fixed count if its loop has another way out, or if a larger loop holds the checkpoint too?** I count it in the first case, as the ticket's words say, though the loop may always end. In the second it isn't startup, so the fix first tells on the larger loop's next pass.

## Rules that must always hold
1. A checkpoint is approved only if every value that the new code needs has a source of the right type.
2. A conversion never overwrites an old value before its last use.
3. If no checkpoint qualifies, no update is produced.
4. My fix takes effect: apart from the running values of a loop around the checkpoint, nothing that the new code works out differently is carried over.
5. The telescope keeps its target: switching to code that does the same thing between its checkpoints changes nothing that it writes, even after an earlier switch.
6. An update is never applied if it's damaged, or to any versions but the two that it was planned for.
7. A fix to a calculation that's in no loop either takes effect at the switch or makes the checkpoint unusable, unless a later loop updates its result. That includes one that only decides what startup writes, or whether it comes to the checkpoint.
8. If two versions differ only in where a checkpoint stands among their calculations and writes, an approved switch there changes nothing that the routine writes.
9. A fix to a finished loop's work takes effect or makes the checkpoint unusable, unless a loop around the checkpoint updates its result. If it only decides which arm this pass of a larger loop takes, it first tells on the next pass.
10. Advice changes only the variables that it gives and those worked out from them, and no formula is left disagreeing with a given value that it came from, unless it's given too.
11. Each given variable gets just what its lines would give from an untouched old frame, even when two trade values.
12. An update that's planned with `--slots N` runs in a frame of N slots.
13. Without `--slots`, or with an N that the update already suits, the report and the update are unchanged, and planning is no slower.
14. A moved checkpoint never cuts its loop short, or repeats or skips an update of a renamed variable.
15. A variable that can be copied from its namesake keeps that value, with or without `--slots`.

Rules 4, 7 and 9 hold however a loop is entered or left. Rules 4, 5, 7, 8 and 9 give way only as far as the advice says. The others hold whatever the advice.

## Other rules
- A checkpoint's name is its author's word that both versions are at the same point in their work. The planner doesn't notice that the running routine has passed it for the last time.
- The report gives the first of these that applies: the advice rules the checkpoint out, it's missing or can't be reached, a variable has more updates on one side and fewer on the other, a value has no source, updates have traded places, its loop would start again, a write has moved, startup's way has changed, startup's writes have, its loop would be cut short, and no conversion fits the frame. For writes it names just one channel.
- A checkpoint has moved out of any old loop around it whose counterpart doesn't hold it, even if an inner loop has moved along with it. A loop with no counterpart has been dropped, which isn't a move.
- If a finished loop at startup can be left for somewhere else, such as a `stop`, a change to its tests is a change to startup's way.
- A test is fixed if it comes only from values set before its loop, even by way of the loop's own formulas, choices or a flag that each pass sets. It counts among startup's conditions if it ends a finished loop or an inner one, if it decides whether a way out is reached, or if it can hold one shut by `and` or `or`.
- A change to a startup loop's other tests isn't a change to startup's way, though it may be taken for one if a fixed test counts there too. No test counts in a loop around the checkpoint, or in its inner loops.
- Updates before a checkpoint are those earlier in the same pass and in loops that have finished, and updates after it are those later in the pass and in later loops. Those in another arm of a branch are neither. A version has more before it if it has more such instructions, or more on one path. So removing an update on one side, and adding one on the other, counts as a move.
- Updates are also counted kind by kind, so any one that's gone from one side and come to the other has moved. Two are of a kind if they have the same formula, in which a value that a loop hands from pass to pass goes by its name. The branch that each follows is compared too.
- Writes come before or after a checkpoint as updates do, and those in no loop count too. A version has more on one side if the path with the most has more, or the path with the fewest. If those tie but differ from each other, it goes by the number of instructions.
- Startup's writes are compared channel by channel: their values, their order and the conditions under which each is made. Writes to different channels may change order, and those on an arm that can't lead to the checkpoint don't count.
- Conditions are compared as formulas. A branch may be turned round with `not`, but `lt x, 0` isn't known for the opposite of `le 0, x`. Every way into a loop is a way to its checkpoints.
- A result that a later loop will update isn't running yet at a checkpoint before that loop, so a fix to it isn't lost there. It's carried on once that loop has begun.
- A value goes by its name if a loop around the checkpoint has handed it on from an earlier pass, even if an inner loop has updated it since. If each pass starts it afresh for an inner loop, it's that loop's result.
- A finished loop's results include its last readings, and every copy and formula of what it left. Its work includes the tests of any finished loop around it. A loop that takes a reading again may be dropped from a pass, but adding one makes the reading its result.
- A result's work has changed if it uses a running value whose update was fixed earlier in the same pass, though that value itself is carried on.
- A loop's counterpart in the other version is the one with its label. Failing that, it's one with the same operations and readings, one that holds the same checkpoint, one with the same readings, or the next that's left over.
- A variable that a loop sets on only some passes, or after its use, is a running value, even if it's set to a constant. It keeps its old value until the new code next sets it.
- An update is in place if one of its operands is the value that the variable has now, even by way of a copy. A variable that's set from a copy of what it held earlier is no longer running.
- If a branch may skip a loop, what comes out counts as left by that loop only if the other path brings the loop's own starting value.
- If the checkpoint is in a loop in only one version, a variable is carried on only if both give it the same starting value.
- Two readings are the same if they read the same channel into the same variable, both in a loop or both in none, and are the nth of as many such instructions in both versions, with as many of those on every path to them. They're counted along the code's paths, and not down the listing, and those that can't be reached don't count.
- A channel's readings also have to keep their order, and their exact places if both versions have as many. One that has moved into a loop that it was outside of isn't the same, unless that loop's label is new.
- In comparing a finished loop's work or startup's, a reading also matches one that's left over, if both are the nth on their channel and their loops read it as often. So a later reading may be added or dropped.
- For a copy or a formula of what they hand from pass to pass, two loops that change a variable are the same if they're the nth that do in both versions, and have the same label. A label counts as renamed if the old name is gone, no old loop had the new one, and both versions have as many such loops. None of this applies to the running value itself, which goes by its name or its work.
- Nor are they the same if an update of the variable has crossed a way out of the loop, or has crossed a checkpoint while its starting value has changed too. An inner loop's ways out count for the loops around it, unless those never end.
- A value that the new code works out from a running value is recalculated from the one that's carried on, so that the two agree, even if the old frame has a value that was worked out in the same way.
- A value that a branch chose is copied only if the conditions and the choices are unchanged. That includes one that's chosen by the way into a loop that never sets it. How many times a loop has gone round isn't compared until it has finished.
- A value that's chosen in a loop with several ways in, or by its ways out, is that loop's result once it has finished. If the work is unchanged, it's reported as copied unless it's a running value.
- No operation can fail. Ints wrap at 64 bits, an int divided by 0 is 0, and its remainder is itself. `to_int` rounds toward 0, stops at an int's limits and gives 0 for a NaN. `min` and `max` ignore a NaN.
- A conversion may need more slots than either version declares. The update says how many, which may be fewer than `--slots` allows.
- A conversion may use `add_int` and `sub_int` on a slot that holds a float or a bool, so the controller mustn't check a step's types or stop at an overflow.
- `--slots` takes only digits, however many. It changes the steps only at a checkpoint whose usual ones don't fit, and never what's listed as carried on, copied, recalculated or given.
- To make room, a conversion may borrow the slot of an unchanged constant, or of a copy that can't come from a namesake. It's filled again from the literal, or from another variable that the old code works out alike.
- A constant that came from a variable which a branch or a loop sets again isn't borrowed, since earlier advice may have replaced it. It's copied from its namesake like any other value.
- A variable that's given just an old one, as by `x = old.hi`, is copied from that very variable.
- An update names its two listings by the SHA-256 of their whole text, so even a changed comment calls for a new plan. Its checksum catches damage, and isn't a signature. Its first three lines have to be just as `plan` wrote them, with no comment or extra space.
- When there's no update, a file that's already at the output path is left as it is. The output can't be one of the two listings, or the advice.
- Code that can't be reached is checked for its types, but may read a variable that isn't set.
- A run ends, with exit code 0, at the first read of a channel that has no readings left. A reading of the wrong type is an error.
- `skip` and `accept` take one name each, and `at` doesn't confine a `skip`. A checkpoint may be in several `at` lines, and gets the lines below each, in order.
- Whether a variable takes its given value is judged with the rest of the advice in force. So advice for a formula is ignored if it can be recalculated from another given value, and taken if that value leaves it with no source. A plain name has what earlier lines gave it, even where that advice is ignored.
- Advice for a variable that isn't needed at a checkpoint is ignored there, even if a formula of it is needed.
- A given value uses only the old variables that its last line depends on. If it can't be given, the other variables are judged as if it had no advice.
- A choice or a finished loop's result might disagree with a given value if that value went into its conditions, its arms, or its loop's start, steps or tests. Neither does if the given value is an old one that came from the same work, as when a variable is only renamed.
- A given value plays no part in comparing startup's way or its writes, and no branch is taken again for it.
- A variable that would be carried on, and is given from its namesake alone, has its updates compared even if the old one isn't running yet. A name is dropped if the new version doesn't declare it.
- A value that came from a given variable before a branch or a finished loop that may have set that variable again is refused, unless it's given too. What came from its starting value in a loop around the checkpoint is left as it is, even on the first pass.
- A branch's choice that tests a renamed variable is refused, even with `aim = old.target`, unless it's given too.
- A moved update doesn't matter if its variable is given a constant, or a value from two running values. Of several old variables, only those that are running count, so `aim = add old.target, old.offset` is compared with `target` just where both `aim` and `target` are running.
- `not written:` is in alphabetical order whatever the letters' case.

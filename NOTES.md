# Notes

## Rules that must always hold
1. A checkpoint is approved only if every value that the new code needs has a source of the right type.
2. A conversion never overwrites an old value before its last use.
3. If no checkpoint qualifies, no update is produced.
4. A fix takes effect at the switch, or else makes the checkpoint unusable, however a loop is entered or left. That goes for a formula, for a finished loop's work, and for a calculation in no loop, even one that only decides what startup writes or whether it comes to the checkpoint. The one exception is a running value of a loop around the checkpoint, which is carried on. A fix that only decides which arm this pass of such a loop takes first tells on the next pass.
5. The telescope keeps its target. An approved switch changes nothing that the routine writes, even after an earlier switch, if the versions do the same thing between their checkpoints, or differ only in where a checkpoint stands among their calculations and writes. A moved checkpoint never cuts its loop short, or repeats or skips an update of a renamed variable.
6. An update is never applied if it's damaged, or to any versions but the two that it was planned for.
7. Advice changes only the variables that it gives and those worked out from them, and no formula is left disagreeing with a given value that it came from, unless it's given too.
8. Each given variable gets just what its lines would give from an untouched old frame, even when two trade values.
9. An update that's planned with `--slots N` runs in a frame of N slots.
10. An N that the update already suits changes neither the report nor the update, and makes planning no slower.
11. A variable that can be copied from its namesake keeps that value, with or without `--slots`.

Rules 4 and 5 give way only as far as the advice says. The last sentence of rule 5, and all the other rules, hold whatever the advice.

## Other rules

### The report
- A refusal gives the first of these reasons that applies:
  1. The advice rules the checkpoint out.
  2. It's missing, or can't be reached.
  3. A variable has more updates on one side of it, and fewer on the other.
  4. A value has no source.
  5. Updates have traded places across it.
  6. Its loop would start again.
  7. A write has moved across it.
  8. Startup's way to it has changed.
  9. Startup's writes have changed.
  10. Its loop would be cut short.
  11. No conversion fits the frame. So `--slots` never changes the reason for a checkpoint that's unusable anyway.
- A refusal for writes names just one channel.
- `not written:` is in alphabetical order, whatever the letters' case.

### Running values
- A value goes by its name if a loop around the checkpoint has handed it on from an earlier pass, even if an inner loop has updated it since. If each pass starts it afresh for an inner loop, it's that loop's result.
- A variable that a loop sets on only some passes, or after its use, is a running value, even if it's set to a constant. It keeps its old value until the new code next sets it.
- An update is in place if one of its operands is the value that the variable has now, even by way of a copy. A variable that's set from a copy of what it held earlier is no longer running.
- A result that a later loop will update isn't running until that loop has begun, so a fix to it isn't lost at a checkpoint before the loop.
- If the checkpoint is in a loop in only one version, a variable is carried on only if both give it the same starting value.
- A formula of a running value is recalculated from the one that's carried on, so that the two agree, even if the old frame has a value that was worked out in the same way.

### Choices
- A value that a branch chose is copied only if the conditions and the choices are unchanged. That includes one that's chosen by the way into a loop that never sets it.
- A value that's chosen in a loop with several ways in, or by its ways out, is that loop's result once it has finished. If the work is unchanged, it's reported as copied unless it's a running value.
- Conditions are compared as formulas. A branch may be turned round with `not`, but `lt x, 0` isn't known for the opposite of `le 0, x`.

### Finished loops
- A finished loop's results include its last readings, and every copy and formula of what it left. Its work includes the tests of any finished loop around it. How many times it has gone round isn't compared until it has finished.
- A loop that takes a reading again may be dropped from a pass, but adding one makes the reading its result.
- If a branch may skip a loop, what comes out counts as left by that loop only if the other path brings the loop's own starting value.
- A result's work has changed if it uses a running value whose update was fixed earlier in the same pass, though that value itself is carried on.

### Matching loops
- For comparing work, and for telling whether a checkpoint has left a loop, a loop's counterpart in the other version is the one with its label. Failing that, it's one with the same operations and readings, one that holds the same checkpoint, one with the same readings, or the next that's left over.
- A stricter rule applies to a copy or a formula of what a loop hands from pass to pass, though not to the running value itself. Two loops that change a variable are the same if they're the nth that do in both versions, and have the same label. A label counts as renamed if the old name is gone, no old loop had the new one, and both versions have as many such loops.
- Even then they aren't the same if an update of the variable has crossed a way out of the loop, or has crossed a checkpoint while its starting value has changed too. An inner loop's ways out count for the loops around it, unless those never end.

### Matching readings
- Two readings are the same if they read the same channel into the same variable, both in a loop or both in none, and are the nth of as many such instructions in both versions, with as many of those on every path to them. They're counted along the code's paths, and not down the listing, and those that can't be reached don't count.
- A channel's readings also have to keep their order, and their exact places if both versions have as many. One that has moved into a loop that it was outside of isn't the same, unless that loop's label is new.
- In comparing a finished loop's work or startup's, a reading also matches one that's left over, if both are the nth on their channel and their loops read it as often. So a later reading may be added or dropped.

### Moves across a checkpoint
- Updates and writes come before a checkpoint if they're earlier in the same pass or in loops that have finished, and after it if they're later in the pass or in later loops. Those in another arm of a branch are neither. Writes in no loop count too.
- A version has more updates before it if it has more such instructions, or more on one path. So removing an update on one side, and adding one on the other, counts as a move.
- Updates are also counted kind by kind, so any one that's gone from one side and come to the other has moved. Two are of a kind if they have the same formula, in which a value that a loop hands from pass to pass goes by its name. The branch that each follows is compared too.
- A version has more writes on one side if the path with the most has more, or the path with the fewest. If those tie but differ from each other, it goes by the number of instructions.
- A checkpoint has moved out of any old loop around it whose counterpart doesn't hold it, even if an inner loop has moved along with it. A loop with no counterpart has been dropped, which isn't a move.

### Startup
- Startup's writes are compared channel by channel: their values, their order and the conditions under which each is made. Writes to different channels may change order, and those on an arm that can't lead to the checkpoint don't count. Every way into a loop is a way to its checkpoints.
- A test is fixed if it comes only from values set before its loop, even by way of the loop's own formulas, choices or a flag that each pass sets.
- A fixed test counts among startup's conditions if it ends a finished loop or an inner one, if it decides whether a way out is reached, or if it can hold one shut by `and` or `or`. It counts even if the loop has another way out, and so may always end.
- A startup loop's other tests count only if it can be left for somewhere else, such as a `stop`.
- No test counts in a loop around the checkpoint, or in that loop's inner loops, since they aren't startup. A fix to one first tells on the next pass.

### Advice
- `skip` and `accept` take one name each, and `at` doesn't confine a `skip`. A checkpoint may be in several `at` lines, and gets the lines below each, in order.
- Whether a variable takes its given value is judged with the rest of the advice in force. So advice for a formula is ignored if it can be recalculated from another given value, and taken if that value leaves it with no source. A plain name has what earlier lines gave it, even where that advice is ignored.
- Advice for a variable that isn't needed at a checkpoint is ignored there, even if a formula of it is needed.
- A given value uses only the old variables that its last line depends on. If it can't be given, the other variables are judged as if it had no advice.
- A variable that's given just an old one, as by `x = old.hi`, is copied from that very variable.
- A choice or a finished loop's result might disagree with a given value if that value went into its conditions, its arms, or its loop's start, steps or tests. Neither does if the given value is an old one that came from the same work, as when a variable is only renamed. But a branch's choice that tests a renamed variable is refused, even with `aim = old.target`, unless it's given too.
- A value that came from a given variable before a branch or a finished loop that may have set that variable again is refused, unless it's given too. What came from its starting value in a loop around the checkpoint is left as it is, even on the first pass.
- A variable that would be carried on, and is given from its namesake alone, has its updates compared even if the old one isn't running yet.
- A moved update doesn't matter if its variable is given a constant, or a value from two running values. Of several old variables, only those that are running count, so `aim = add old.target, old.offset` is compared with `target` just where both `aim` and `target` are running.

### The controller's frame
- An update says how many slots it needs, which may be fewer than `--slots` allows.
- `--slots` takes only digits, however many. It never changes what's listed as carried on, copied, recalculated or given.
- To make room, a conversion may borrow the slot of an unchanged constant, or of a copy that can't come from a namesake. It's filled again from the literal, or from another variable that the old code works out alike.
- A constant that came from a variable which a branch or a loop sets again isn't borrowed, since earlier advice may have replaced it. It's copied from its namesake like any other value.
- A conversion may use `add_int` and `sub_int` on a slot that holds a float or a bool, so the controller mustn't check a step's types or stop at an overflow.

### The update file
- A checkpoint's name is its author's word that both versions are at the same point in their work. The planner doesn't notice that the running routine has passed it for the last time, so an update whose checkpoints are all in startup may never be applied.
- An update names its two listings by their whole text, so even a changed comment calls for a new plan. Its first three lines have to be just as `plan` wrote them, with no comment or extra space.
- When there's no update, a file that's already at the output path is left as it is, even if it's an earlier update. The output can't be one of the two listings, or the advice.

### Running a routine
- No operation can fail. Ints wrap at 64 bits, an int divided by 0 is 0, and its remainder is itself. `to_int` rounds toward 0, stops at an int's limits and gives 0 for a NaN. `min` and `max` ignore a NaN.
- Code that can't be reached is checked for its types, but may read a variable that isn't set.
- A run ends, with exit code 0, at the first read of a channel that has no readings left. A reading of the wrong type is an error.

# Notes

## Open questions
All but the last are approved today, and can give a wrong value. Refusing them would also refuse some ordinary updates, so it's the owner's choice.
- **May half of a change take effect?** Startup sums 2 readings, and tracking divides the sum by 2. An update that makes both 4 keeps the old sum and takes the new divisor, so an average of 10 becomes 5 for the night. The alternative is to refuse a checkpoint if a finished loop's work has changed and so has a value that's used with its result.
- **Does rule 7 cover a fix that only decides which code runs?** If a corrected startup condition would have chosen the southern tracking loop, the switch stays in the northern one. A startup `write` isn't made again either. The alternative is to refuse a checkpoint if the conditions that lead to it have changed.
- **Should two updates that trade places across a checkpoint count as moved?** `n = add n, 5` and `n = min n, 99` can, and then the step is taken twice, against rule 5. The alternative is to compare the updates themselves, and not just count them.
- **Should a copy of a running value follow it?** Startup saves `zero = z`, and the old loop lets `z` drift. If the fix drops the drift, `zero` is given the drifted `z`, though the old frame has the true one. The alternative is to keep the old `zero`, so that the two disagree, or to refuse.
- **Should a running value go by its name when the old version reuses that name?** If the old code sums in `z`, starts `z` again and counts passes in it, a new version that wants the sum in `z` is given the count. The alternative is to carry a finished loop's result on only from that same loop.
- **Does rule 8 cover a checkpoint that moves past more than calculations?** I took it not to, since the report has no line for such a move. One that crosses a `write`, a `read`, a branch or a loop's label can still be approved, if no update of a carried variable crosses too. Crossing a `write` repeats or skips it, and moving from the top of a loop to just before it starts the loop's counter again.
- **Should rule 4 refuse every reading or loop whose match is in doubt?** I took it not to. A finished loop that's replaced by a different one on the same variable is given the old one's result. A reading can be given its neighbor's value if it takes over that one's variable while others are added or dropped. The lines below say how each is matched.
- **Is a result that a later loop will update carried on at a checkpoint before that loop?** I took it not to be: there it's copied, recalculated or refused, so a fix to it isn't lost. It's carried on once that loop has begun.

## Rules that must always hold
1. A checkpoint is approved only if every value that the new code needs has a source of the right type.
2. A conversion never overwrites an old value before its last use.
3. If no checkpoint qualifies, no update is produced.
4. My fix takes effect: apart from running values, nothing that the new code works out differently is carried over.
5. The telescope keeps its target: switching to code that does the same thing between its checkpoints changes nothing that it writes, even after an earlier switch.
6. An update is never applied if it's damaged, or to any versions but the two that it was planned for.
7. A fix to a calculation that's in no loop either takes effect at the switch or makes the checkpoint unusable, unless a later loop updates its result.
8. If two versions differ only in where a checkpoint stands among their calculations, an approved switch there changes nothing that the routine writes.

## Other rules
- A checkpoint's name is its author's word that both versions are at the same point in their work. The planner notices only the updates of a carried variable that move across one. It doesn't notice two updates that trade places, or that the running routine has passed it for the last time.
- Updates before a checkpoint are those earlier in the same pass and in loops that have finished, and updates after it are those later in the pass and in later loops. Those in another arm of a branch are neither. A version has more before it if it has more such instructions, or more on one path. So removing an update on one side, and adding one on the other, counts as a move.
- A variable that a loop sets on only some passes, or after its use, is a running value, even if it's set to a constant. It keeps its old value until the new code next sets it.
- An update is in place if one of its operands is the value that the variable has now, even by way of a copy. A variable that's set from a copy of what it held earlier is no longer running.
- What a finished loop left is never carried on from an old variable that the loop around the checkpoint sets without using what it held before. For this, loops inside another count as one.
- If a branch may skip a loop, what comes out counts as left by that loop only if the other path brings the loop's own starting value.
- If only the new version's finished loop updates a variable, the old value is carried on only if it's that loop's starting value. Likewise, both versions have to give it the same starting value if the checkpoint is in a loop in only one of them.
- Two readings are the same if they read the same channel into the same variable, both in a loop or both in none, and are the nth of as many such instructions in both versions, with as many of those on every path to them. They're counted along the code's paths, and not down the listing, and those that can't be reached don't count.
- A channel's readings also have to keep their order, and their exact places if both versions have as many. One that has moved into a loop that it was outside of isn't the same, unless that loop's label is new.
- Two loops that change a variable are the same if they're the nth that do in both versions, and have the same label. A label counts as renamed if the old name is gone, no old loop had the new one, and both versions have as many such loops. So a loop that's put in another's place counts as a fix to that loop's work. None of this applies to a running value, which goes by its name.
- Nor are they the same if an update of the variable has crossed a way out of the loop, or has crossed a checkpoint while its starting value has changed too. An inner loop's ways out count for the loops around it, unless those never end. As at a checkpoint, updates that trade places go unnoticed.
- A value that the new code works out from a running value is recalculated from the one that's carried on, so that the two agree, even if the old frame has a value that was worked out in the same way.
- A value that a branch chose is copied only if the conditions and the choices are unchanged. That includes one that's chosen by the way into a loop that never sets it. How many times a loop has gone round isn't compared.
- No operation can fail. Ints wrap at 64 bits, an int divided by 0 is 0, and its remainder is itself. `to_int` rounds toward 0, stops at an int's limits and gives 0 for a NaN. `min` and `max` ignore a NaN.
- A conversion may need more slots than either frame has. The update says how many.
- An update names its two listings by the SHA-256 of their whole text, so even a changed comment calls for a new plan. Its checksum catches damage, and isn't a signature. Its first three lines have to be just as `plan` wrote them, with no comment or extra space.
- When there's no update, a file that's already at the output path is left as it is. The output can't be one of the two listings.
- Code that can't be reached is checked for its types, but may read a variable that isn't set.
- A run ends, with exit code 0, at the first read of a channel that has no readings left. A reading of the wrong type is an error.

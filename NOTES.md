# Notes

## Open questions
- **Does rule 8 cover a checkpoint that moves past more than calculations?** I took it not to, since the report has no line for such a move. One that crosses a `write`, a `read`, a branch or a loop's label can still be approved, if no update of a carried variable crosses too. For instance, moving one from the top of a loop to just before it starts the loop's counter again.
- **Is a result that a later loop will update carried on at a checkpoint before that loop?** I took it not to be: there it's copied, recalculated or refused, so a fix to it isn't lost. It's carried on once that loop has begun.
- **Should rule 4 refuse every reading or loop whose match is in doubt?** I took it not to, since that would refuse many ordinary updates. Two cases can still be approved with an old value: readings of one channel that trade variables while another is added or dropped, and a finished loop that's replaced by a different one on the same variable. The lines below say how each is matched.

## Rules that must always hold
1. A checkpoint is approved only if every value that the new code needs has a source of the right type.
2. A conversion never overwrites an old value before its last use.
3. If no checkpoint qualifies, no update is produced.
4. My fix takes effect: apart from running values, nothing that the new code works out differently is carried over.
5. The telescope keeps its target: switching to code that does the same thing between its checkpoints changes nothing that it writes, even after an earlier switch.
6. An update is never applied if it's damaged, or to any versions but the two that it was planned for.
7. A fix to a calculation that's in no loop either takes effect at the switch or makes the checkpoint unusable, unless a later loop updates its result.
8. If two versions differ only in where a checkpoint stands among their calculations, an approved switch there changes nothing that the routine writes.

## Other rules
- A checkpoint's name is its author's word that both versions are at the same point in their work. The planner notices only the updates of a carried variable that move across one. It doesn't notice two updates that trade places, or that the running routine has passed it for the last time.
- Updates before a checkpoint are those earlier in the same pass and in loops that have finished, and updates after it are those later in the pass and in later loops. Those in another arm of a branch are neither. A version has more before it if it has more such instructions, or more on one path. So removing an update on one side, and adding one on the other, counts as a move.
- A variable that a loop sets on only some passes, or after its use, is a running value, even if it's set to a constant. It keeps its old value until the new code next sets it.
- If a branch may skip a loop, what comes out counts as left by that loop only if the other path brings the loop's own starting value.
- If only the new version's finished loop updates a variable, the old value is carried on only if it's that loop's starting value. Likewise, both versions have to give it the same starting value if the checkpoint is in a loop in only one of them.
- Two readings are the same if they read the same channel into the same variable, both in a loop or both in none, and are the nth of as many such instructions in both versions, with as many of those on every path to them. They're counted along the code's paths, and not down the listing, and those that can't be reached don't count.
- If both versions have as many readings of a channel in all, each also has to keep its place among those. So two that trade variables go unnoticed only in an update that also adds or drops one.
- Two loops that change a variable are the same if they're the nth that do in both versions, and have the same label. A label counts as renamed if the old name is gone and both versions have as many such loops. So a loop that's put in another's place counts as a fix to that loop's work. None of this applies to a running value, which goes by its name.
- A value that the new code works out from a running value is recalculated from the one that's carried on, so that the two agree, even if the old frame has a value that was worked out in the same way.
- A value that a branch chose is copied only if the conditions and the choices are unchanged. How many times a loop has gone round isn't compared.
- No operation can fail. Ints wrap at 64 bits, an int divided by 0 is 0, and its remainder is itself. `to_int` rounds toward 0, stops at an int's limits and gives 0 for a NaN. `min` and `max` ignore a NaN.
- A conversion may need more slots than either frame has. The update says how many.
- An update names its two listings by the SHA-256 of their whole text, so even a changed comment calls for a new plan. Its checksum catches damage, and isn't a signature. Its first three lines have to be just as `plan` wrote them, with no comment or extra space.
- When there's no update, a file that's already at the output path is left as it is. The output can't be one of the two listings.
- Code that can't be reached is checked for its types, but may read a variable that isn't set.
- A run ends, with exit code 0, at the first read of a channel that has no readings left. A reading of the wrong type is an error.

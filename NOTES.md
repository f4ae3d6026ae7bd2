# Notes

## Open questions
- **When does an old variable count as the source of a new one?** The spec says only "a source of the right type". Going by name and type alone would carry a wrong constant across the very update that fixes it. So only a running value, such as a position or a counter, goes by its name. Any other value is recalculated, or copied if the old code worked it out in the same way. This refuses some checkpoints that a person might accept.
- **Can a new running value start from a default?** The spec allows only copying and recalculating, so it can't. An update that adds an accumulator has no usable checkpoint inside that loop.

## Rules that must always hold
1. A checkpoint is approved only if every value that the new code needs has a source of the right type.
2. A conversion never overwrites an old value before its last use.
3. If no checkpoint qualifies, no update is produced.
4. My fix takes effect: apart from running values, nothing that the new code works out differently is carried over.
5. The telescope keeps its target: switching to code that does the same thing changes nothing that it writes, even after an earlier switch.
6. An update is never applied if it's damaged, or to any versions but the two that it was planned for.

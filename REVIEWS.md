# Reviews

## 2027-01-07, at fe843b0
I found two bugs. In each, a switch is approved and the fix is lost, with no warning.

### 1. A fixed test is lost, in a finished loop that has two ways in
Startup samples the wind, and lowers the gain if it's cold or any sample is windy. This is old.code:

    int gain, wind, tick
    bool cold, calm, more
    gain = 5
    cold = read cold
    branch cold, damp
    sample:
    wind = read wind
    calm = lt wind, 30
    branch calm, next
    damp:
    gain = 2
    next:
    more = read more
    branch more, sample
    track:
    checkpoint top
    tick = read clock
    write motor, gain
    jump track

new.code has `lt wind, 10` in place of `lt wind, 30`. The readings, in `night`, are:

    cold false
    wind 20
    more false
    clock 1 2

- **Right answer:** `top` is unusable, and `plan old.code new.code -o update` exits 1. The finished loop's work has changed (rule 9), and a value that a branch chose is copied only if its conditions are unchanged (NOTES.md). The new version alone writes `motor 2`.
- **What it did:** it says `top: approved, 0 steps` and `copied: gain`, and saves the update. `rehearse old.code new.code update -r night --after 1` writes `motor 5` after the switch. The advice `gain = 2` is ignored. Without the line `branch cold, damp` in either version, `top` is rightly refused.

### 2. A retry that's added to startup is lost
Startup takes the stored focus, or 50 if there's none. This is old.code:

    int focus, tick
    bool missing, bad
    missing = read no_stored
    branch missing, reset
    focus = read stored
    jump check
    reset:
    focus = 50
    check:
    bad = lt 100, focus
    track:
    checkpoint top
    tick = read clock
    write focuser, focus
    jump track

new.code adds `branch bad, reset` after `bad = lt 100, focus`, to reset a focus that's out of range. The readings are:

    no_stored false
    stored 900
    clock 1 2

- **Right answer:** `top` is unusable. The new code works out `focus` differently (rule 4), in a finished loop that the old code never ran (rule 9). The new version alone writes `focuser 50`.
- **What it did:** with the same commands, it says `top: approved, 0 steps` and `copied: focus`, and writes `focuser 900` after the switch. The advice `focus = 50` is ignored. The update that drops the line again is approved too, and writes 50 where that version alone writes 900.

### For the owner to decide
README.md or NOTES.md names each of these gaps. I tried them, and they could hurt.
- **A checkpoint that moves past a branch in its loop skips the test.** Take a loop of `safe = read safe`, `checkpoint p`, `branch safe, top`, `write park, 1`, and move the checkpoint down one line. The switch is approved, and writes `park 1` though `safe` is true.
- **Two writes that trade places repeat one and skip the other.** From `write m, 1`, `checkpoint p`, `write m, 2` in a loop, to the opposite order, the switched pass writes 1 twice.
- **A running value's new unit goes unnoticed.** With `target` changed to tenths in its start, its step and its use, the motor gets 15 after the switch, where either version alone gives 110.
- **`--slots` can undo earlier advice.** If the code works out `a` and `b` alike, and advice gave them 10 and 20, a later update in a full frame may borrow `a` and fill it with 20. The report says `copied: a, b`. Without `--slots`, that update leaves both alone.
- **A reading that moves out of a wait loop is still copied.** With `pos = read encoder` moved from an inner loop to just before it, the switched pass uses the last reading, and not the first.
- **A full frame can be refused though the new code's own lines would convert it.** With `a = mul x, 2.0`, `b = sin x`, `a = add a, b`, `b = cos x`, and all three kept, a fix to the 2.0 gets no update with `--slots 3`.
- **A float and a bool trade places by `add_int` and `sub_int`.** It's exact in `rehearse`, but has yet to be checked against the controller (NOTES.md's second question).

### What else I tried
- Several hundred thousand random pairs of versions, against an interpreter of my own. They had fixes, changed jumps, moved checkpoints, advice, and two switches in a row. Both bugs came from these. The other wrong outputs that I looked into were listed limits.
- `--slots` in full frames, on 20,000 of those. Each update fitted, gave the values that the usual one does, and was the usual one if that fitted. Pointing models of up to 2,800 lines were approved with no spare slot. One random conversion took 225 steps, and 68 with one more slot.
- Odd values of N, a frame of 0 slots, trades of `-0.0` and `nan`, an output that's a folder or a link to a listing, and updates that were cut short, doubled or given the versions the wrong way round. All were handled rightly.
- State machines and chains of retries, with thousands of states or loops. The slowest plan took 7 seconds.
- An unrelated branch or wait that's added inside one arm of a branch can make the value that the outer branch chooses "worked out differently". That refusal is needless, but safe, so I haven't counted it.

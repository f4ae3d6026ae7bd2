# Reviews

## 2027-01-07, at fe843b0
I found two bugs. In each, a switch is approved and the fix is lost, with no warning.

### 1. A fixed test is lost, in a finished loop that has two ways in
Startup samples the wind, and lowers the gain if it's cold or any sample is windy. This is old.code:

    int gain, wind, tick
    bool cold, calm, more
    gain = 5
    cold = read cold
    branch cold, damp
    sample:
    wind = read wind
    calm = lt wind, 30
    branch calm, next
    damp:
    gain = 2
    next:
    more = read more
    branch more, sample
    track:
    checkpoint top
    tick = read clock
    write motor, gain
    jump track

new.code has `lt wind, 10` in place of `lt wind, 30`. The readings, in `night`, are:

    cold false
    wind 20
    more false
    clock 1 2

- **Right answer:** `top` is unusable, and `plan old.code new.code -o update` exits 1. The finished loop's work has changed (rule 9), and a value that a branch chose is copied only if its conditions are unchanged (NOTES.md). The new version alone writes `motor 2`.
- **What it did:** it says `top: approved, 0 steps` and `copied: gain`, and saves the update. `rehearse old.code new.code update -r night --after 1` writes `motor 5` after the switch. The advice `gain = 2` is ignored. Without the line `branch cold, damp` in either version, `top` is rightly refused.

### 2. A retry that's added to startup is lost
Startup takes the stored focus, or 50 if there's none. This is old.code:

    int focus, tick
    bool missing, bad
    missing = read no_stored
    branch missing, reset
    focus = read stored
    jump check
    reset:
    focus = 50
    check:
    bad = lt 100, focus
    track:
    checkpoint top
    tick = read clock
    write focuser, focus
    jump track

new.code adds `branch bad, reset` after `bad = lt 100, focus`, to reset a focus that's out of range. The readings are:

    no_stored false
    stored 900
    clock 1 2

- **Right answer:** `top` is unusable. The new code works out `focus` differently (rule 4), in a finished loop that the old code never ran (rule 9). The new version alone writes `focuser 50`.
- **What it did:** with the same commands, it says `top: approved, 0 steps` and `copied: focus`, and writes `focuser 900` after the switch. The advice `focus = 50` is ignored. The update that drops the line again is approved too, and writes 50 where that version alone writes 900.

### For the owner to decide
README.md or NOTES.md names each of these gaps. I tried them, and they could hurt.
- **A checkpoint that moves past a branch in its loop skips the test.** Take a loop of `safe = read safe`, `checkpoint p`, `branch safe, top`, `write park, 1`, and move the checkpoint down one line. The switch is approved, and writes `park 1` though `safe` is true.
- **Two writes that trade places repeat one and skip the other.** From `write m, 1`, `checkpoint p`, `write m, 2` in a loop, to the opposite order, the switched pass writes 1 twice.
- **A running value's new unit goes unnoticed.** With `target` changed to tenths in its start, its step and its use, the motor gets 15 after the switch, where either version alone gives 110.
- **`--slots` can undo earlier advice.** If the code works out `a` and `b` alike, and advice gave them 10 and 20, a later update in a full frame may borrow `a` and fill it with 20. The report says `copied: a, b`. Without `--slots`, that update leaves both alone.
- **A reading that moves out of a wait loop is still copied.** With `pos = read encoder` moved from an inner loop to just before it, the switched pass uses the last reading, and not the first.
- **A full frame can be refused though the new code's own lines would convert it.** With `a = mul x, 2.0`, `b = sin x`, `a = add a, b`, `b = cos x`, and all three kept, a fix to the 2.0 gets no update with `--slots 3`.
- **A float and a bool trade places by `add_int` and `sub_int`.** It's exact in `rehearse`, but has yet to be checked against the controller (NOTES.md's second question).

### What else I tried
- Several hundred thousand random pairs of versions, against an interpreter of my own. They had fixes, changed jumps, moved checkpoints, advice, and two switches in a row. Both bugs came from these. The other wrong outputs that I looked into were listed limits.
- `--slots` in full frames, on 20,000 of those. Each update fitted, gave the values that the usual one does, and was the usual one if that fitted. Pointing models of up to 2,800 lines were approved with no spare slot. One random conversion took 225 steps, and 68 with one more slot.
- Odd values of N, a frame of 0 slots, trades of `-0.0` and `nan`, an output that's a folder or a link to a listing, and updates that were cut short, doubled or given the versions the wrong way round. All were handled rightly.
- State machines and chains of retries, with thousands of states or loops. The slowest plan took 7 seconds.
- An unrelated branch or wait that's added inside one arm of a branch can make the value that the outer branch chooses "worked out differently". That refusal is needless, but safe, so I haven't counted it.

## 2027-01-07, at ad417cd
I found five more bugs: three wrong approvals, a needless refusal and a slow plan. None involves a loop with two ways in. The code hasn't changed since the review above, so its two are still open.

Each case is planned by `plan old.code new.code -o update`, with `--advice` if it has any, and tried by `rehearse old.code new.code update -r night --after 1`.

### 1. A renamed target takes its step twice
This is old.code:

    int target, next, tick
    target = 100
    track:
    tick = read clock
    next = add target, 5
    target = next
    checkpoint p
    write motor, target
    jump track

new.code renames `target` to `aim`, and has `checkpoint p` two lines higher. The advice is `aim = old.target`, and the readings are `clock 1 2 3 4`.

- **Right answer:** `p` is unusable, since an update of `aim` has moved across it. README.md says that running values that advice renames "have to be refused for just the moves that carried ones are". This move is refused without the rename, and also with it if the step is written `target = add target, 5`.
- **What it did:** it says `p: approved, 0 steps` and `given: aim`. The motor gets 105, 115, 120, 125, where either version alone gives 105, 110, 115, 120. Likewise, with `speed = sub e, prev` and `prev = e` moved across, and `prev` renamed, a steady speed of 10 comes out as 0 for a pass.

NOTES.md's "Old variables that aren't running don't count" could be read to allow this. But these are the same two jumps that the owner reported in the ticket at 3027146, so I count it.

### 2. A fixed wind limit is lost, if its branch is in the loop that parks the telescope
Startup reads the wind once, and stays parked for good unless it's calm. This is old.code:

    int wind, tick
    bool calm
    wind = read wind
    calm = lt wind, 30
    parked:
    branch calm, track
    tick = read clock
    write park, 1
    jump parked
    track:
    checkpoint top
    tick = read clock
    write motor, 5
    jump track

new.code has `lt wind, 10`. The readings are `wind 20` and `clock 1 2 3`.

- **Right answer:** `top` is unusable. The fix is to a calculation in no loop, which decides whether startup comes to the checkpoint (rule 7). The new version alone never gets there, and writes only `park 1`.
- **What it did:** it says `top: approved, 0 steps`, and goes on writing `motor 5`. With `parked:` one line lower in both versions, which changes nothing that they write, it rightly says "Startup's way to it has changed".

### 3. A checkpoint may leave a loop that writes, if the write is changed too
The routine waits for the dome to open, and then slews. This is old.code:

    bool shut
    opening:
    checkpoint ready
    write lamp, 1
    shut = read shut
    branch shut, opening
    write slew, 90

new.code writes to `dome` in place of `lamp`, and has `checkpoint ready` just after the branch. The readings are `shut true true true false`.

- **Right answer:** `ready` is unusable. NOTES.md lets a checkpoint move from inside its loop to after it "unless that loop writes", and this loop writes in both versions. If the channel stays `lamp`, the move is refused.
- **What it did:** it says `ready: approved, 0 steps`. The switch skips the rest of the loop, never writes to `dome`, and writes `slew 90` while the dome is shut. It's also approved if the new version adds the loop's only write.

### 4. An unchanged flag is refused, if another flag is chosen in the same way
This is old.code:

    int fan, heater
    bool dry
    track:
    dry = read dry
    fan = 0
    heater = 0
    branch dry, set
    fan = 1
    heater = 1
    set:
    write fan, fan
    checkpoint top
    write heater, heater
    jump track

new.code has `fan = 2` in place of `fan = 1`.

- **Right answer:** `top` is approved, with `copied: heater`. That's the only value needed, and the old frame has it from the same reading and the same branch (README.md, "Where values come from"). It gives just that answer if both versions declare `int heater, fan`.
- **What it did:** it says "`heater` can't be copied: the old version works it out differently", which is untrue, and exits 1 with no update. Adding a new flag above an old one, chosen from 0 and 1 by the same test, does the same. It's safe, but it calls for a restart or for advice.

### 5. Advice that merges many counters into one takes minutes
old.code declares `bool c` and the ints `t0` to `t999`, and has 1,000 phases, in 606,001 lines. Phase 7 is:

    t7 = 0
    l7:
    checkpoint k7
    t7 = add t7, 1     ; these two lines
    write motor, t7    ; come 300 times
    c = read more
    branch c, l7

new.code uses one counter, `t`, for all of the phases, as it might to fit a frame. The advice has `at k7` and `t = old.t7`, and so on for each.

- **Right answer:** a plan in seconds. README.md gives 7 for a million lines with 1,000 checkpoints and advice. If each counter is renamed to one of its own, with as much advice, this plan takes 1.3 seconds.
- **What it did:** it approved all 1,000 checkpoints after 135 seconds. With 100 steps in a phase, 250, 500 and 1,000 phases take 3, 12 and 54 seconds. With one step, 3,000 phases are only 24,001 lines, and take 35 seconds and 2.5 GB.

### For the owner to decide
README.md or NOTES.md names each of these gaps, and the review above doesn't list them. I tried them, and they could hurt.
- **Advice for the target can be ignored at one checkpoint, with no warning.** Take a loop of `next = add t, 5`, `checkpoint mid`, `t = next`, and advice that adds 400 to both variables. The report says `copied: next`, and a switch at `mid` goes on from 105 all night, and not from 505. At the top of the loop, `t` is given.
- **Advice for a saved earlier value is ignored.** Take `prev = t`, `t = add t, 5`, a checkpoint and `s = sub t, prev`, with advice that adds 400 to `t` and to `prev`. Only `t` takes it, so the speeds are 5, 405, 5.
- **A setting that's written in any loop isn't compared.** A fix to `write gain, 5` is approved, and never reaches the controller, if the write is in a loop that retries it. So is one in plain startup code, if tracking can jump back to the start after a fault.
- **A wait can be skipped, or its fix lost.** With no write in the loop of bug 3, the move is allowed, and the telescope slews while the dome is shut. A fix from 30 to 10, in a loop that reads the wind until it drops, is approved with the dome open in a wind of 20.
- **A fix that throws away a stale first reading is lost.** With `junk = read enc` added above `z = read enc`, the report says `copied: z`, and the stale value stays in use.
- **A fix to a constant that's set on only some passes waits until it's next set.** After one gust has run `gain = 20`, a switch to `gain = 2` leaves the gain at 20.
- **An earlier update outlives a later refusal.** If you plan again with advice that skips every checkpoint, `plan` exits 1, but the earlier file is still at `-o`, and still switches there.
- **An update may be one that can't be applied any more.** If the only approved checkpoint is in startup, `plan` exits 0, though a routine that's tracking never comes to it again.

### What else I tried
- About 560,000 random pairs of versions, with nested branches, loops, breaks and continues, against an interpreter of my own. Most had a known answer: the same code in another frame, renamed or traded variables with advice, a value shifted by a constant, or a rename with moved checkpoints. The rest had random fixes. Nothing panicked. Bug 1 came from these. The other wrong outputs that I looked into were listed limits, or came from wrong advice.
- For 30,000 of those, with random advice, I planned again with the other checkpoints skipped, which changed no verdict, and with the declarations reversed, which showed bug 4.
- About 630 operations at the edges of ints and floats, against Python. They agree, apart from the last digit of one sine. Odd literals, variables named `read`, `old`, `at` or `s0`, a byte order mark, CRLF, `-` for a file and `-o /dev/stdout` gave no trouble.
- Large routines with advice: 30,000 early exits, clamps or command handlers, each with a checkpoint, and 3,000 chained loops, nested loops or accepted channels. Each took under 5 seconds. Splitting one counter into 3,000 took 8 seconds and 1.7 GB.

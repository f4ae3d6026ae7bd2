# switchover

Plans a live code update. It compares an old and a new version of a routine's bytecode, finds the checkpoints at which the running routine can switch, and writes a short conversion of its frame for each. It explains the checkpoints that can't be used, and writes no update if that's all of them.

## Try it
The demo is a telescope's tracking loop. Version 2 corrects the sky's rate, changes the gain and reads the wind.

    $ stet build -o tmp/switchover
    $ tmp/switchover plan demo/tracker-1.code demo/tracker-2.code -o tmp/update
    top: approved, 4 steps
      carried on: target, passes
      recalculated: rate, step
    measured: approved, 5 steps
      carried on: target, passes
      recalculated: rate, step, pull
    computed: unusable
      `drive` can't be copied: the old version works it out differently.
        Recalculating it takes the reading into `gust` at line 16, which the old frame lacks.
    2 of 3 checkpoints can be used.

The update is text, and src/update.stet gives its format. A conversion works in place on the frame's slots:

    at measured
      s3 = mul_float s4, 0.75
      s0 = s2
      s2 = 7.5205
      s1 = 15.041
      s7 = s6

`rehearse` runs the old version on recorded readings, and applies the update once it has passed `--after` checkpoints. `run CODE -r READINGS` runs one version alone.

    $ tmp/switchover rehearse demo/tracker-1.code demo/tracker-2.code tmp/update -r demo/night.readings --after 4
    motor 15.5
    passes 1
    ; switched at measured in 5 steps
    motor 16.291
    passes 2
    motor 16.806374999999978
    passes 3
    ; line 16: no more readings of wind

Planning from version 1 to demo/tracker-3.code gives no update without advice. The exit code is 0 for success, 1 if there's no update or a rehearsal never switched, and 2 for a bad file or option.

## The bytecode
A listing has an instruction on each line, and `;` begins a comment. Each variable has a 64-bit slot in the frame, in the order declared, and has to be set on every path before it's read.

| Line | Meaning |
|-|-|
| `int a, b`, `float x`, `bool c` | declares variables, before they're used |
| `a = b`, `x = 1.5` | copies a variable or a literal. `3` is an int, and `3.0` a float |
| `a = add a, 1` | ints and floats have `add sub mul div min max lt le eq`, ints `rem to_float`, floats `abs sqrt sin cos to_int`, and bools `and or not` |
| `x = read encoder`, `write motor, x` | reads or writes a channel |
| `top:`, `jump top`, `branch c, top`, `stop` | a label, a jump, a jump if `c` is true, and the end |
| `checkpoint name` | matches the checkpoint of that name in the other version |
| `keep x` | does nothing, but keeps `x` live up to here, for a later update to use |

Each line of a readings file has a channel's name and the values that it gives, in order.

## Where values come from
The new code needs the variables that it may read before setting them. Only the old variables that are live in the same sense can supply them. Each is:

- **carried on,** if it's a running value: one that came from an earlier pass of a loop, and that loops have since updated only in place, as by `target = add target, step`. If a loop around the checkpoint hands it from pass to pass, it's taken from the old variable of the same name and type, so rename it if you change its meaning or its unit. If it's a finished loop's result, that variable has to have come from the same work.
- **copied,** if the old frame has a value that was worked out in the same way, from the same readings and by the same branches. If the old variable of the same name has it, that's the one that's copied.
- **recalculated** by the new code's own instructions, from constants and the values above. Nothing is read again, and no branch is taken again.

Every instruction in a loop that sets a variable is an update of it, whether it works in place, copies, calculates, takes a reading or sets a constant.

Only a running value goes by its name, and a new one has no default. So an update that adds an accumulator has no usable checkpoint inside that loop, unless advice gives it a value.

An instruction that's in no loop isn't an update. Its result is copied, recalculated or refused, just as if it had gone into a variable of another name, and isn't handed on if the new version drops the instruction. So a fix to it takes effect or makes the checkpoint unusable, unless a later loop updates its result.

A loop has finished if the checkpoint comes after it, even when a larger loop holds both. Its result is handed on only if the old value came from the same work: the same starting value, the same steps, and the same tests to enter, end or skip the loop. Otherwise it's copied from an old variable that does hold that result, or refused. Other changes in that loop, or after it, don't matter.

## Other reasons to refuse
Startup is the code that's in no loop, on the way to the checkpoint. Even if every value has a source, a checkpoint is unusable if:

- one version updates a carried variable more often before it and less often after it, or two updates have traded places across it.
- one version writes a channel more often before it and less often after it. A read may move across.
- it's in a loop in the old version, and before or after that loop in the new, whatever the loop does.
- startup writes a channel differently, by a changed, added or dropped write.
- startup decides to come there by other conditions. A branch whose arms rejoin first decides no such thing. A finished loop's way out does, if its test comes only from values set before the loop, since it may stay shut for good.

## Advice
If you know the right values, tell the planner with `--advice FILE`. The demo's version 3 adds up its errors in `drift`, which version 1 never did. demo/tracker-3.advice starts that sum at the switch:

    drift = 0.0

Now there's an update, which `rehearse` applies like any other:

    $ tmp/switchover plan demo/tracker-1.code demo/tracker-3.code --advice demo/tracker-3.advice -o tmp/update
    top: approved, 3 steps
      carried on: target
      recalculated: rate, step
      given: drift
    measured: approved, 3 steps
      carried on: target
      copied: error
      recalculated: rate, step
      given: drift
    computed: unusable
      The new version has no such checkpoint.
    2 of 3 checkpoints can be used.

Advice has a listing's comments, and these lines. A bad one is an error even if it would be ignored.

| Line | Meaning |
|-|-|
| `seconds = to_float old.passes` | gives a new variable a value, by any assignment but `read`. `old.passes` is the old variable as the switch begins, and has to be live there |
| `seconds = mul seconds, 0.5` | a plain name is what earlier lines gave it. The last line for a variable decides |
| `accept gain` | lets startup's writes to that channel differ. Nothing is written at the switch, and if they do differ the report says `not written: gain` |
| `skip ready` | makes that checkpoint unusable |
| `at top, measured` | confines the assignments and accepts below it, up to the next `at`. Those above the first apply everywhere |

At each checkpoint:

- A needed variable is **given** its value only if it would otherwise be carried on or have no source. One that's copied or recalculated ignores its advice.
- A formula or a copy of the variable's present value is recalculated from the given one, or copied if the old frame holds that very result, or else refused. A branch's choice or a finished loop's result is refused if it might disagree. You can give any of those that are refused too.
- The other running values of a loop around the checkpoint are left as they are, and so is the original of a copy that's given.
- If a running value is given from just one old one, which has its name or a name that's been dropped, their updates are compared as if it were carried on. A name is dropped if the new version doesn't declare it.
- So are those of any variable that's set in a loop around the checkpoint, if it's given from one old variable alone, whose name has been dropped. Neither has to be running there. This may refuse some harmless advice, such as `aim = sub old.target, 5` where that makes up for a moved step.

Advice lifts no other refusal.

## The controller's frame
A conversion may use spare slots, beyond those that either version declares. If the frame can't grow, give its size with `plan --slots N`, and the update will use only the first N, counting from `s0`. This works with or without `--advice` and `-o`. A version that declares more than N variables, used or not, is an error:

    $ tmp/switchover plan demo/tracker-1.code demo/tracker-2.code --slots 7
    switchover: demo/tracker-2.code: it declares 8 variables, but the frame has 7 slots

A checkpoint keeps its usual conversion if that fits. Otherwise the planner looks for another, which may take more steps. It can reorder the formulas, work one out twice, and borrow the slot of a variable that it will fill afterward. But a variable that can be copied from its namesake is never filled from another old one, even if that costs steps or leaves no room. If no slot is free, two values of any type trade places by wrapping arithmetic on their bits:

      s0 = add_int s0, s1
      s1 = sub_int s0, s1
      s0 = sub_int s0, s1

If that's still not enough, the checkpoint is unusable:

    measured: unusable
      No conversion was found that fits in the frame's 3 slots.

Such a conversion may exist even so. The planner doesn't rewrite a formula by algebra, or give up an old value to work it out again, and its search for an order stops after 50,000 tries and 32 more for each formula.

## Limits
These are approved, but may not do what you meant:

- **A fix to a running value's starting value, or to its earlier passes, doesn't take effect** if a loop around the checkpoint updates it. That goes for a startup sum that tracking goes on to adjust. The code that uses the value is still the new code, so don't change both in one update.
- A branch inside a loop around the checkpoint isn't taken again, even if it tests a finished loop's result. The checkpoint may also move across such a branch, or from outside a loop into it. A wait that jumps back to the tracking loop's own label is such a branch.
- A wait is taken to end in time if its test depends on what the loop reads, counts or sets on only some passes. So a fix to the limit of a loop that reads the wind until it drops is approved, and that wait isn't made again.
- Unless both variables are running, a moved update can go unnoticed if the advice uses several old variables, or one whose name the new version still declares.
- A given value plays no part in comparing startups, and doesn't change the way that the routine has come, or what it has written. A later plan knows nothing of it either. If you gave different values to two variables that the code works out alike, each keeps its own, but a new formula or a variable of a new name may use either.
- What a finished loop wrote isn't written again. Two writes to one channel may trade places across the checkpoint, and so may two updates that are both changed as well.
- Readings are matched by their channel, their variable and their order, and not by how many were taken before. One that moves across the checkpoint is repeated or skipped, and one can be given its neighbor's value if it takes over that one's variable while others are added or dropped.

Work that's written another way is refused, even if it gives the same result. So can a result be whose loop or counter is renamed while another just like it is added. An unchanged flag may be needlessly refused as "worked out differently" if another flag is chosen in the same way, and that one is added or changed. The verdict can then depend on the order of the declarations. A change to a startup loop that has a fixed test may be refused, even if both versions get through on the same nights. NOTES.md has the exact rules.

Planning is slow when advice merges many counters into one, as `t = old.t7` at one checkpoint and `t = old.t8` at the next do. With 1,000 counters in 606,000 lines it takes over two minutes, where renaming them one for one takes under two seconds.

## What's proved, and what's tested
The numbers are those of the rules in NOTES.md. The proofs take some jobs on trust, which are only tested: reading a listing's text and the options, working out each operation, and running the code between switches. What they say of reading and applying an update is about `rehearse`, and not the telescope's controller.

**Proved**
- The variables that are found to be live at a checkpoint are exactly those that some path from there reads before setting. A version that loads reads no variable before it's set.
- No file is saved unless the plan has approved a checkpoint (3).
- An update is applied only if its last line is the SHA-256 of the rest, and its first lines have the SHA-256 of the listing that's running and of the one that takes over (6). Damage would go unnoticed only if it kept the checksum true. Anyone can work one out, so this says nothing of an update that's been forged.
- An update is applied only if its `slots` line is enough for both versions' variables and for every step. `rehearse` grows its frame to that size, so a rehearsal doesn't show that the update fits the controller. For that, plan with `--slots`.
- A switch runs just the update's steps for the checkpoint that it's at, can't panic halfway, and goes on from the same checkpoint of the new code.

**Checked at run time.** `plan` checks each conversion before approving it, and reads the update back before saving it. It panics, and saves nothing, if either check fails. It's proved that neither check can be skipped, and that passing them means this:
- At an approved checkpoint, every variable that the new code may read before setting has a source of its own type, made of literals, operations on the right types, and old variables that are live there (1). The steps that trade two values still treat them as ints, whatever their types.
- Running the steps in place gives each of those variables, for every frame, what its source would give from an untouched copy of the old frame. So no old value is overwritten before its last use (2).
- The saved file reads back as exactly those steps, for exactly the approved checkpoints.
- With `--slots N`, the saved file's `slots` line says N or less, and its steps name no slot beyond those (9). Without `-o` there's no file to check, so the fit is only tested.

**Only tested.** Nothing proves that a source is the *right* one, so rules 4, 5, 7, 8 and 11 rest on tests. For example, neither check would notice if a given value weren't what the advice says, or if a borrowed slot were filled again from the wrong variable. It's also only tested that a usable checkpoint is approved, that the two checks pass, that a good update is accepted, and that `--slots` leaves alone an update that already fits (10). Work, ways and updates are compared by fingerprints of 61 or 64 bits, so two that differ could match by a very small chance.
- Random routines switch versions at every checkpoint, and have to write what they would have anyway (5). The versions differ in their frames, the order of their listings, which way their branches test, the steps by which they reach a value, or where their checkpoints stand among the calculations and writes.
- After a random fix in a loop, the converted frame has to be the one that the new code would have built for itself (4). One such loop has five running values, of all three types, whose updates are fixed too, and uses every operation.
- A value that branches choose counts as unchanged by a random fix only if it's the same for every outcome of their conditions (4).
- When loops that share a variable are added, dropped, reordered or given other variables, no saved result may be taken from another loop (4).
- A pass that reuses startup's variables has to give the same verdict and output as one that has its own (4, 5).
- A loop that's rewritten to begin at another point in its pass has to write the same (5). So do readings whose variables are shuffled, and one that moves between loops may never be staler than the new code's (4).
- After a random fix to code that's in no loop, an approved switch has to write what the new version writes alone (4). The verdict has to be the one that variables of other names would get.
- It also has to write that after a random fix to a startup that branches, waits and writes, channel by channel (4), or to a finished loop's start, steps or tests (4). An unchanged result has to be carried on, whatever other work is mixed into its loop.
- After a fix to any branch in a maze of loops with several ways in and out, an approved switch has to leave the value that the new version would have (4).
- After a random fix to a startup that may wait for ever, a switch is approved only if both versions can come to the checkpoint on the same nights (4).
- An update that's moved across a checkpoint, in a random nest of branches and loops, has to stop its variable being carried on, and a write that's moved has to be refused (5). One that's only added or removed mustn't count as moved.
- A checkpoint that moves between any two lines in or around a loop, or has a pass's updates shuffled around it, has to change no output if it's approved (5).
- However some loops are nested afresh, and whatever they do, a checkpoint may not be approved outside one that it was in (5).
- With random advice, each given variable has to get what its lines give when they're run as code (8). The rest of the frame has to be what the pass would have left if it had had those values (7). The advice for other checkpoints may change no verdict.
- Running values that advice renames have to be refused for just the moves that carried ones are (5). However a renamed variable's updates are written and shuffled, a switch has to take each just once (5).
- From a frame with no two values equal, each variable has to get its namesake's, however many the code works out alike, and with or without `--slots` (11).
- Random conversions, with every operation and awkward literals, read back as they were planned.
- A random update that's planned with `--slots` has to run in just that frame, and leave the values that the usual one does (9). It has to be the usual one if that fits (10).
- A random conversion of up to ten formulas is refused for lack of room only if trying every order, with repeats, finds none that fits.
- Liveness, dominators and loops are compared with plain versions, on random code.
- A conversion that only copies takes the fewest steps possible, in every case with five slots. One with formulas, or one that was changed to fit `--slots`, may take more than it has to.

test/large.sh plans for large routines. Two versions of a million lines each, with 1,000 checkpoints that each move 1,000 values, take about 3 seconds and 740 MB. With advice that gives all of those values, they take about 7 seconds and 1.3 GB. A search for room that gives up takes about 2 ms at a checkpoint with 60 formulas.

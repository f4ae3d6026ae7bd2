# switchover

A telescope's tracking loop runs all night, and restarting it for a fix loses the target. switchover plans how such a routine can change to a new version of its code while it keeps running.

A routine is written in a small bytecode, and keeps its variables in a **frame**, which has one slot for each. Its author marks the lines at which it may pause, and gives each a name. Those are its **checkpoints**. At a checkpoint, a variable is **live** if the code may go on to read it before setting it again.

You give switchover the old version and the new one. At each checkpoint that they share, it looks for a way to give every live variable of the new version its value, using only the live variables of the old one. If it's safe to switch there, it writes a **conversion**, which is a few steps that turn the old frame into the new. If not, it says why. The conversions are saved together as an **update**, and there's no update if no checkpoint can be used.

## Try it
The demo is a telescope's tracking loop, with the checkpoints `top`, `measured` and `computed`. Version 2 corrects the sky's rate, changes the gain and reads the wind. Run these commands from the top of the project, to build the program and plan the switch from version 1:

    $ stet build -o tmp/switchover
    $ tmp/switchover plan demo/tracker-1.code demo/tracker-2.code -o tmp/update
    top: approved, 4 steps
      carried on: target, passes
      recalculated: rate, step
    measured: approved, 5 steps
      carried on: target, passes
      recalculated: rate, step, pull
    computed: unusable
      `drive` can't be copied: the old version works it out differently.
        Recalculating it takes the reading into `gust` at line 16, which the old frame lacks.
    2 of 3 checkpoints can be used.

So the routine can switch at `top` or at `measured`. It keeps its target and its count of passes, and works out the other values afresh. It can't switch at `computed`, since by then the new code would have read the wind.

The update is a text file, whose format is given in src/update.stet. A conversion works in place on the frame's slots, which are called `s0`, `s1` and so on. This is part of tmp/update:

    at measured
      s3 = mul_float s4, 0.75
      s0 = s2
      s2 = 7.5205
      s1 = 15.041
      s7 = s6

You can try the update away from the telescope. `rehearse` runs the old version on recorded readings, lets `--after` checkpoints pass, and switches at the next one that the update has:

    $ tmp/switchover rehearse demo/tracker-1.code demo/tracker-2.code tmp/update -r demo/night.readings --after 4
    motor 15.5
    passes 1
    ; switched at measured in 5 steps
    motor 16.291
    passes 2
    motor 16.806374999999978
    passes 3
    ; line 16: no more readings of wind

To run one version alone, use `run CODE -r READINGS`. The exit code is 0 for success, 1 if there's no update or a rehearsal never switched, and 2 for a bad file or option.

## The bytecode
A version's listing has an instruction on each line, and `;` begins a comment. Each variable has a 64-bit slot in the frame, in the order declared, and has to be set on every path before it's read. The routine takes readings from named channels, and writes values to them.

| Line | Meaning |
|-|-|
| `int a, b`, `float x`, `bool c` | declares variables, before they're used |
| `a = b`, `x = 1.5` | copies a variable or a literal. `3` is an int, and `3.0` a float |
| `a = add a, 1` | ints and floats have `add sub mul div min max lt le eq`, ints `rem to_float`, floats `abs sqrt sin cos to_int`, and bools `and or not` |
| `x = read encoder`, `write motor, x` | reads or writes a channel |
| `top:`, `jump top`, `branch c, top`, `stop` | a label, a jump, a jump if `c` is true, and the end |
| `checkpoint name` | matches the checkpoint of that name in the other version |
| `keep x` | does nothing, but keeps `x` live up to here, for a later update to use |

Each line of a readings file has a channel's name and the values that it gives, in order.

## Where values come from
Each live variable of the new version needs a source, and gets its value in one of three ways. Its **namesake** is the old variable with the same name, and a **pass** is one time round a loop.

- It's **carried on** if it's a running value: one that came from an earlier pass of a loop, and that loops have since updated only in place, as by `target = add target, step`. If a loop around the checkpoint hands it from pass to pass, it's taken from its namesake, which has to have its type. If it's a finished loop's result, the namesake has to have come from the same work.
- It's **copied** if the old frame has a value that was worked out in the same way, from the same readings and by the same branches. If its namesake has it, that's the one that's copied.
- Otherwise it's **recalculated** by the new code's own instructions, from constants and the values above. Nothing is read again, and no branch is taken again.

An **update of a variable** is any instruction in a loop that sets it, whether it works in place, copies, calculates, takes a reading or sets a constant.

Only a running value goes by its name, and a new one has no default. So a version that adds an accumulator has no usable checkpoint inside that loop, unless advice gives it a value.

An instruction that's in no loop isn't an update. Its result is copied, recalculated or refused, just as if it had gone into a variable of another name, and isn't handed on if the new version drops the instruction. So a fix to it takes effect or makes the checkpoint unusable, unless a later loop updates its result.

A loop has finished if the checkpoint comes after it, even when a larger loop holds both. Its result is handed on only if the old value came from the same work: the same starting value, the same steps, and the same tests to enter, end or skip the loop. Otherwise it's copied from an old variable that does hold that result, or refused. Other changes in that loop, or after it, don't matter.

## Other reasons to refuse
**Startup** is the code that's in no loop, on the way to the checkpoint. Even if every value has a source, a checkpoint is unusable in these cases:

- One version updates a carried variable more often before it and less often after it, or two updates have traded places across it.
- One version writes a channel more often before it and less often after it. A read may move across.
- It's in a loop in the old version, and before or after that loop in the new, whatever the loop does.
- Startup writes a channel differently, by a changed, added or dropped write.
- Startup decides to come there by other conditions. A branch whose arms rejoin first decides no such thing. A finished loop's way out does if its test is **fixed**, which means that it comes only from values set before the loop, since it may then stay shut for good.

## Advice
If you know the right values, tell the planner with `--advice FILE`. The demo's version 3 adds up its errors in `drift`, which version 1 never did, so there's no update without advice. demo/tracker-3.advice starts that sum at the switch:

    drift = 0.0

Now there's an update, which `rehearse` applies like any other:

    $ tmp/switchover plan demo/tracker-1.code demo/tracker-3.code --advice demo/tracker-3.advice -o tmp/update
    top: approved, 3 steps
      carried on: target
      recalculated: rate, step
      given: drift
    measured: approved, 3 steps
      carried on: target
      copied: error
      recalculated: rate, step
      given: drift
    computed: unusable
      The new version has no such checkpoint.
    2 of 3 checkpoints can be used.

Advice has a listing's comments, and these lines. A bad one is an error even if it would be ignored.

| Line | Meaning |
|-|-|
| `seconds = to_float old.passes` | gives a new variable a value, by any assignment but `read`. `old.passes` is the old variable as the switch begins, and has to be live there |
| `seconds = mul seconds, 0.5` | a plain name is what earlier lines gave it. The last line for a variable decides |
| `accept gain` | lets startup's writes to that channel differ. Nothing is written at the switch, and if they do differ the report says `not written: gain` |
| `skip ready` | makes that checkpoint unusable |
| `at top, measured` | confines the assignments and accepts below it, up to the next `at`. Those above the first apply everywhere |

At each checkpoint:

- A needed variable is **given** its value only if it would otherwise be carried on or have no source. One that's copied or recalculated ignores its advice.
- A formula or a copy of the variable's present value is recalculated from the given one, or copied if the old frame holds that very result, or else refused. A branch's choice or a finished loop's result is refused if it might disagree. You can give any of those that are refused too.
- The other running values of a loop around the checkpoint are left as they are, and so is the original of a copy that's given.
- If a running value is given from just one old one, which has its name or a name that's been dropped, their updates are compared as if it were carried on. A name is dropped if the new version doesn't declare it.
- So are those of any variable that's set in a loop around the checkpoint, if it's given from one old variable alone, whose name has been dropped. Neither has to be running there. This may refuse some harmless advice, such as `aim = sub old.target, 5` where that makes up for a moved step.

Advice lifts no other refusal.

## The controller's frame
A conversion may use spare slots, beyond those that either version declares. If the frame can't grow, give its size with `plan --slots N`, and the update will use only the first N, counting from `s0`. This works with or without `--advice` and `-o`. A version that declares more than N variables, used or not, is an error:

    $ tmp/switchover plan demo/tracker-1.code demo/tracker-2.code --slots 7
    switchover: demo/tracker-2.code: it declares 8 variables, but the frame has 7 slots

A checkpoint keeps its usual conversion if that fits. Otherwise the planner looks for another, which may take more steps. It can reorder the formulas, work one out twice, and borrow the slot of a variable that it will fill afterward. But a variable that can be copied from its namesake is never filled from another old one, even if that costs steps or leaves no room. If no slot is free, two values of any type trade places by wrapping arithmetic on their bits:

      s0 = add_int s0, s1
      s1 = sub_int s0, s1
      s0 = sub_int s0, s1

If that's still not enough, the checkpoint is unusable:

    measured: unusable
      No conversion was found that fits in the frame's 3 slots.

Such a conversion may exist even so. The planner doesn't rewrite a formula by algebra, or give up an old value to work it out again, and its search for an order stops after 50,000 tries and 32 more for each formula.

## Limits
NOTES.md has the exact rules behind these.

### Approved, but perhaps not what you meant
- **A fix to a running value's starting value, or to its earlier passes, doesn't take effect** if a loop around the checkpoint updates it. That goes for a startup sum that tracking goes on to adjust. The code that uses the value is still the new code, so don't change both in one update.
- A running value's new meaning or unit goes unnoticed, so rename it if you change either.
- A branch inside a loop around the checkpoint isn't taken again, even if it tests a finished loop's result. The checkpoint may also move across such a branch, which skips or repeats its test, or from outside a loop into it. A wait that jumps back to the tracking loop's own label is such a branch.
- A wait is taken to end in time if its test depends on what the loop reads, counts or sets on only some passes. So a fix to the limit of a loop that reads the wind until it drops is approved, and that wait isn't made again.
- What a loop has written isn't compared, or written again. So a fix to `write gain, 5` doesn't reach the controller if a loop retries that write, or if tracking can jump back to it after a fault.
- Two writes to one channel may trade places across the checkpoint, so that one is repeated and the other skipped. So may two updates that are both changed as well.
- Readings are matched by their channel, their variable and their order, and not by how many were taken before. So a stale first reading stays in use if the fix is to throw it away, and one that moves out of a wait keeps the value from the wait's last pass. One that moves across the checkpoint is repeated or skipped, and one can be given its neighbor's value if it takes over that one's variable while others are added or dropped.
- There's no warning when advice is ignored for a variable that's copied, so look for `given` in the report. If the target is in `next` at the checkpoint, between `next = add t, 5` and `t = next`, advice to move it is lost. So is advice for a saved earlier value, as after `prev = t`.
- Unless both variables are running, a moved update can go unnoticed if the advice uses several old variables, or one whose name the new version still declares.
- A given value plays no part in comparing startups, and doesn't change the way that the routine has come, or what it has written. A later plan knows nothing of it either. If you gave different values to two variables that the code works out alike, each keeps its own, but a new formula or a variable of a new name may use either.

### Refused, though a switch might be safe
- Work that's written another way is refused, even if it gives the same result. So can a result be whose loop or counter is renamed while another just like it is added.
- An unchanged flag may be refused as "worked out differently" if another flag is chosen in the same way, and that one is added or changed. The verdict can then depend on the order of the declarations.
- A value that a branch chooses may be refused in the same words if an unrelated branch or wait is added inside one of its arms.
- A change to a startup loop that has a fixed test may be refused, even if both versions get through on the same nights.

### Time and memory
- Two versions of a million lines each, with 1,000 checkpoints that each move 1,000 values, take about 3 seconds and 720 MB. With advice that gives all of those values, they take about 7 seconds and 1.3 GB.
- A search for room that gives up takes about 2 ms at a checkpoint with 60 formulas.
- Planning is slow when advice merges many counters into one, as `t = old.t7` at one checkpoint and `t = old.t8` at the next do. With 1,000 counters in 606,000 lines it takes about 45 seconds, where renaming them one for one takes under two. Splitting one counter into 3,000 takes about 7 seconds and 1.7 GB.
- Thousands of nested loops that each test at the bottom need a lot of memory. With 16,000, a plan takes about 10 seconds and 3.4 GB.

## What's proved, and what's tested
The numbers are those of the rules in NOTES.md. The proofs take some jobs on trust, which are only tested: reading a listing's text and the options, working out each operation, and running the code between switches. What they say of reading and applying an update is about `rehearse`, and not the telescope's controller.

**Proved**
- The variables that are found to be live at a checkpoint are exactly those that some path from there reads before setting. A version that loads reads no variable before it's set.
- No file is saved unless the plan has approved a checkpoint (3).
- An update is applied only if its last line is the SHA-256 of the rest, and its first lines have the SHA-256 of the listing that's running and of the one that takes over (6). Damage would go unnoticed only if it kept the checksum true. Anyone can work one out, so this says nothing of an update that's been forged.
- An update is applied only if its `slots` line is enough for both versions' variables and for every step. `rehearse` grows its frame to that size, so a rehearsal doesn't show that the update fits the controller. For that, plan with `--slots`.
- A switch runs just the update's steps for the checkpoint that it's at, can't panic halfway, and goes on from the same checkpoint of the new code.

**Checked at run time.** `plan` checks each conversion before approving it, and reads the update back before saving it. It panics, and saves nothing, if either check fails. It's proved that neither check can be skipped, and that passing them means this:
- At an approved checkpoint, every variable that the new code may read before setting has a source of its own type, made of literals, operations on the right types, and old variables that are live there (1). The steps that trade two values still treat them as ints, whatever their types.
- Running the steps in place gives each of those variables, for every frame, what its source would give from an untouched copy of the old frame. So no old value is overwritten before its last use (2).
- The saved file reads back as exactly those steps, for exactly the approved checkpoints.
- With `--slots N`, the saved file's `slots` line says N or less, and its steps name no slot beyond those (9). Without `-o` there's no file to check, so the fit is only tested.

**Only tested.** Nothing proves that a source is the *right* one. For example, neither check would notice if a given value weren't what the advice says, or if a borrowed slot were filled again from the wrong variable. So these rules rest on tests, which have worked examples as well as random routines:
- A fix takes effect or is refused (4). After a random fix, an approved switch has to leave the values, or write the output, that the new version would have by itself.
- The telescope keeps its target (5). Random routines switch between versions that do the same thing, or whose checkpoints have moved, and have to write what they would have anyway.
- Advice gives just what it says (7, 8). Random advice is run as code, and the converted frame has to agree with it.
- `--slots` leaves alone an update that already fits (10). Any other random update has to leave the same values in the smaller frame.
- A variable keeps its namesake's value (11). That's tried on frames in which no two values are equal.

It's also only tested that a usable checkpoint is approved, that the two checks pass, and that a good update is accepted. Work, ways and updates are compared by fingerprints of 61 or 64 bits, so two that differ could match by a very small chance.

A conversion that only copies takes the fewest steps possible, in every case with five slots. One with formulas, or one that was changed to fit `--slots`, may take more than it has to. For random conversions of up to ten formulas, the search for room is compared with trying every order. test/large.sh plans for large routines, and prints how long each takes.

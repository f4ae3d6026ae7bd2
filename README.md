# switchover

Plans a live code update. It compares an old and a new version of a routine's bytecode, finds the checkpoints at which the running routine can switch, and writes a short conversion of its frame for each. It explains the checkpoints that can't be used, and writes no update if that's all of them.

## Try it
The demo is a telescope's tracking loop. Version 2 corrects the sky's rate, changes the gain and reads the wind.

    $ stet build -o tmp/switchover
    $ tmp/switchover plan demo/tracker-1.code demo/tracker-2.code -o tmp/update
    top: approved, 4 steps
      carried on: target, passes
      recalculated: rate, step
    measured: approved, 5 steps
      carried on: target, passes
      recalculated: rate, step, pull
    computed: unusable
      `drive` can't be copied: the old version works it out differently.
        Recalculating it takes the reading into `gust` at line 16, which the old frame lacks.
    2 of 3 checkpoints can be used.

The update is text, and src/update.stet gives its format. A conversion works in place on the frame's slots:

    at measured
      s3 = mul_float s4, 0.75
      s0 = s2
      s2 = 7.5205
      s1 = 15.041
      s7 = s6

`rehearse` runs the old version on recorded readings, and applies the update once it has passed `--after` checkpoints. `run CODE -r READINGS` runs one version alone.

    $ tmp/switchover rehearse demo/tracker-1.code demo/tracker-2.code tmp/update -r demo/night.readings --after 4
    motor 15.5
    passes 1
    ; switched at measured in 5 steps
    motor 16.291
    passes 2
    motor 16.806374999999978
    passes 3
    ; line 16: no more readings of wind

Planning from version 1 to demo/tracker-3.code gives no update. The exit code is 0 for success, 1 if there's no update or a rehearsal never switched, and 2 for a bad file or option.

## The bytecode
A listing has an instruction on each line, and `;` begins a comment. Each variable has a 64-bit slot in the frame, in the order declared, and has to be set on every path before it's read.

| Line | Meaning |
|-|-|
| `int a, b`, `float x`, `bool c` | declares variables, before they're used |
| `a = b`, `x = 1.5` | copies a variable or a literal. `3` is an int, and `3.0` a float |
| `a = add a, 1` | ints and floats have `add sub mul div min max lt le eq`, ints `rem to_float`, floats `abs sqrt sin cos to_int`, and bools `and or not` |
| `x = read encoder`, `write motor, x` | reads or writes a channel |
| `top:`, `jump top`, `branch c, top`, `stop` | a label, a jump, a jump if `c` is true, and the end |
| `checkpoint name` | matches the checkpoint of that name in the other version |
| `keep x` | does nothing, but keeps `x` live up to here, for a later update to use |

Each line of a readings file has a channel's name and the values that it gives, in order.

## Where values come from
The new code needs the variables that it may read before setting them. Only the old variables that are live in the same sense can supply them. Each is:

- **carried on,** if it's a running value: one that came from an earlier pass of a loop, and that loops have since updated only in place, as by `target = add target, step`. It's taken from the old variable of the same name and type, so rename it if you change its meaning or its unit.
- **copied,** if the old frame has a value that was worked out in the same way, from the same readings and by the same branches.
- **recalculated** by the new code's own instructions, from constants and the values above. Nothing is read again, and no branch is taken again.

Every instruction in a loop that sets a variable is an update of it, whether it works in place, copies, calculates, takes a reading or sets a constant. A variable is never carried on where one version updates it more often before the checkpoint and less often after it: the checkpoint is unusable.

Only a running value goes by its name, and a new one has no default. So an update that adds an accumulator has no usable checkpoint inside that loop.

An instruction that's in no loop isn't an update. Its result is copied, recalculated or refused, just as if it had gone into a variable of another name, and isn't handed on if the new version drops the instruction. So a fix to it takes effect or makes the checkpoint unusable, unless a later loop updates its result.

**A fix to the work of a loop that has already finished, or to a running value's starting value, doesn't take effect.** A running value that a finished loop left behind is carried on if neither version has set it since, and so is one that a later loop goes on to update. The code that uses it is still the new code, so don't change both in one update: if startup sums four readings in place of two, the old sum of two is divided by four. Nor is a branch that led to the checkpoint taken again. NOTES.md begins with the other updates that are approved but can give a wrong value.

## What's proved, and what's tested
The numbers are those of the rules in NOTES.md. The proofs start from the instructions that a listing was read as. That they're the ones that its text spells out is only tested, and so are the operations' answers and running the code between switches.

**Proved**
- The variables that are found to be live at a checkpoint are exactly those that some path from there reads before setting. A version that loads reads no variable before it's set.
- No file is saved unless the plan has approved a checkpoint (3).
- An update is applied only if its last line is the SHA-256 of the rest, and its first lines have the SHA-256 of the listing that's running and of the one that takes over (6). Damage would go unnoticed only if it kept the checksum true. Anyone can work one out, so this says nothing of an update that's been forged.
- The frame has room for every step of an update. A switch runs just the steps that were read for the checkpoint that it's at, can't panic halfway, and goes on from the same checkpoint of the new code.

**Checked at run time.** `plan` checks each conversion before approving it, and reads the update back before saving it. It panics, and saves nothing, if either check fails. It's proved that neither check can be skipped, and that passing them means this:
- At an approved checkpoint, every variable that the new code may read before setting has a source of its own type, made of literals, operations on the right types, and old variables that are live there (1).
- Running the steps in place gives each of those variables, for every frame, what its source would give from an untouched copy of the old frame. So no old value is overwritten before its last use (2).
- The saved file reads back as exactly those steps, for exactly the approved checkpoints.

**Only tested.** Nothing proves that a source is the *right* one, so rules 4, 5, 7 and 8 rest on tests. So does the fact that a usable checkpoint is approved, that a good update is accepted, and that the two checks pass.
- Random routines switch versions at every checkpoint, and have to write what they would have anyway (5, 8). The versions differ in their frames, the order of their listings, which way their branches test, the steps by which they reach a value, or where their checkpoints stand among the calculations.
- After a random fix in a loop, the converted frame has to be the one that the new code would have built for itself (4). One such loop has five running values, of all three types, whose updates are fixed too, and uses every operation.
- A value that branches choose counts as unchanged by a random fix only if it's the same for every outcome of their conditions (4).
- When loops that share a variable are added, dropped, reordered or given other variables, no saved result may be taken from another loop (4, 7).
- A pass that reuses startup's variables has to give the same verdict and output as one that has its own (4, 5).
- A loop that's rewritten to begin at another point in its pass has to write the same (5). So do readings whose variables are shuffled, and one that moves between loops may never be staler than the new code's (4).
- After a random fix to code that's in no loop, an approved switch has to write what the new version writes alone (7). The verdict has to be the one that variables of other names would get.
- An update that's moved across a checkpoint, in a random nest of branches and loops, has to stop its variable being carried on (8). One that's only added or removed mustn't count as moved.
- Random conversions, with every operation and awkward literals, read back as they were planned.
- Liveness, dominators and loops are compared with plain versions, on random code.
- A conversion that only copies takes the fewest steps possible, in every case with five slots. One with formulas may take a few more than it has to.

test/large.sh plans for large routines. Two versions of a million lines each, with 1,000 checkpoints that each move 1,000 values, take about 3 seconds and 550 MB.

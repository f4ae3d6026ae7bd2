import cli
import io
import system
import ./advice { Advice }
import ./conversion
import ./lines { BadLine }
import ./machine { Readings }
import ./plan
import ./report
import ./update
import ./version { Version }

// Plans the switch of a running routine from one version of its bytecode to another.
data Options { command: Command }

type Command =
  | plan(old_code: cli.File, new_code: cli.File, Plan)  // say where and how the routine can switch
  // run the old version, and switch it to the new one as it goes
  | rehearse(old_code: cli.File, new_code: cli.File, update: cli.File, Rehearse)
  | run(code: cli.File, Run)  // run one version, and print what it writes

data Plan {
  output: cli.File?,  // save the update here, if a checkpoint can be used
  advice: cli.File?,  // values to give, startup writes to accept and checkpoints to skip
  slots: Frame?,      // the frame has only N slots, and the update has to run in those
}

data Frame { size: Size }

Frame is Shown {
  fn text(self) -> Text { "{@size}" }
}

Frame is FromText {
  misfit = "must be a whole number, 0 or more"

  // Any update fits in the largest Size, so a larger number means the same.
  fn read(text: Str) -> Frame? { Frame { size: try text.bytes.parse_size_clamped() } }
}

data Rehearse {
  readings: cli.File?,  // what each channel gives when it's read
  after: Size = 0,      // pass this many checkpoints before the update arrives
}

data Run {
  readings: cli.File?,  // what each channel gives when it's read
}

Options is cli.Cli { command as "COMMAND" }

Plan is cli.Cli {
  output as "-o --output UPDATE", advice as "--advice FILE", slots as "--slots N"
}

Rehearse is cli.Cli { readings as "-r --readings FILE", after as "--after N" }
Run is cli.Cli { readings as "-r --readings FILE" }

// Nothing is saved unless the plan has approved a checkpoint. What's saved reads back, for the same
// two versions, as just the steps that were approved, in no more slots than were planned for.
claim before io.save(_, saved, _) {
  any plan.plan(outgoing, incoming, _, slots) returned verdicts {
    verdicts.any(verdict => verdict.outcome is :approved(_, _, _))
      and saved.utf8() is some(text)
      and update.parse(text, outgoing, incoming) returns pending
      and pending.has_just(verdicts)
      and pending.slots <= slots
  }
}

// A frame is converted only by a switch, which takes an update that has passed its checks.
claim never uses conversion.apply except [machine.Machine.switch]

claim never uses files except [io.read_text, io.is_same_file, io.save]

data Failure { message: Text }

fn in_file(file: cli.File, problem: BadLine) -> Failure {
  Failure { message: "{file.path()}: {problem}" }
}

fn load_version(file: cli.File) -> Version {
  text = io.read_text(file.path())
  version.load(text) catch e { fail in_file(file, e) }
}

fn load_for_frame(file: cli.File, slots: Size) -> Version {
  loaded = load_version(file)
  declared = loaded.routine.types.size
  if declared > slots {
    (variables, room) = (Int(declared).with_noun("variable"), Int(slots).with_noun("slot"))
    fail Failure { message: "{file.path()}: it declares {variables}, but the frame has {room}" }
  }

  loaded
}

fn load_advice(file: cli.File?, outgoing: Version, incoming: Version) -> Advice {
  named = file else return Advice()
  text = io.read_text(named.path())
  advice.parse(text, outgoing.routine, incoming.routine) catch e { fail in_file(named, e) }
}

// Calls `use` with the file's readings, or with none if no file was named.
fn with_readings(file: cli.File?, use: fn(edit Readings) fails BadLine | io.Error) {
  text = if file is some(named) { io.read_text(named.path()) } else { "" }
  {
    var readings = machine.parse_readings(text)
    use(edit readings)
  } catch BadLine(e) {
    fail in_file(file else panic("only a file has lines"), e)
  }
}

fn plan_update(old_code: cli.File, new_code: cli.File, options: Plan) -> u8 {
  // The plan is for the frame that was asked for.
  claim before plan.plan(_, _, _, planned) {
    if options.slots is some(frame) { planned == frame.size }
  }

  slots = options.slots?.size else plan.unlimited
  (outgoing, incoming) = (load_for_frame(old_code, slots), load_for_frame(new_code, slots))
  advised = load_advice(options.advice, outgoing, incoming)
  if options.output is some(output) {
    refuse_if_input(output, [old_code, new_code], "the code that it's for")
    if options.advice is some(file) { refuse_if_input(output, [file], "its advice") }
  }

  verdicts = plan.plan(outgoing, incoming, advised, slots)
  is_possible = verdicts.any(verdict => verdict.outcome is :approved(_, _, _))
  if is_possible and options.output is some(output) {
    io.save(output.path(), update.write(verdicts, outgoing, incoming, slots))
  }

  io.write_stdout(report.report(verdicts, outgoing.routine, incoming.routine))
  if is_possible {
    0
  } else {
    complain(1, "no checkpoint can be used, so there's no update")
  }
}

fn refuse_if_input(output: cli.File, inputs: [cli.File], description: Str) {
  if inputs.any(input => io.is_same_file(input.path(), output.path())) {
    fail Failure { message: "{output.path()}: the update would replace {description}" }
  }
}

fn run(code: cli.File, options: Run) -> u8 {
  loaded = load_version(code)
  var running = machine.start(loaded)
  with_readings(options.readings, (edit readings) => {
    io.with_stdout(add => running.finish(loaded.routine, edit readings, line => add(line)))
  })

  0
}

fn rehearse(
  old_code: cli.File,
  new_code: cli.File,
  update_file: cli.File,
  options: Rehearse,
) -> u8 {
  (outgoing, incoming) = (load_version(old_code), load_version(new_code))
  text = io.read_text(update_file.path())
  pending = update.parse(text, outgoing, incoming) catch e { fail in_file(update_file, e) }
  var has_switched = false
  with_readings(options.readings, (edit readings) => {
    io.with_stdout(add => {
      has_switched = machine.rehearse(
        outgoing,
        incoming,
        pending,
        options.after,
        edit readings,
        line => add(line),
      )
    })
  })

  if has_switched { 0 } else { complain(1, "the old version ended before it could switch") }
}

fn complain(exit_code: u8, message: Str) -> u8 {
  io.report(exit_code, "switchover: {system.unquoted_line(message)}")
}

fn perform(command: Command) -> u8 {
  match command {
    :plan(old_code, new_code, options) => plan_update(old_code, new_code, options)
    :rehearse(old_code, new_code, file, options) => rehearse(old_code, new_code, file, options)
    :run(code, options) => run(code, options)
  }
}

fn main() -> u8 {
  options = cli.read<Options>("switchover") catch e { return cli.report(e) }
  perform(options.command) catch e {
    match e {
      Failure(failure) => complain(2, failure.message)
      io.Error(problem) => complain(2, problem.unquoted())
    }
  }
}

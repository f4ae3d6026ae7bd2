// What has set a variable on the way to some place. A term can't say, since a copy changes no term.
// It decides whether carrying a running value on would lose a fix, or repeat or skip an update.
import ./flow { BlockId }
import ./tallies { Tally }
import ./terms { TermId }

// The latest result that code in no loop has given a variable, which is the nth on the way here.
// `line` tells it from the results on other paths.
data Start { term: TermId, nth: u32, line: u32 }

pub type History {
  start: Start? = none,
  updated_in: BlockId? = none,   // the outermost loop that has last updated it since
  updates: u32 = 0,              // how often loops have set it, by the path with the most
  replaced_in: BlockId? = none,  // the last such loop that made no use of what it held before
  // If it came from an earlier pass of some loops, and loops have since updated it only in place,
  // this is the position where the last of the former ends. Otherwise it's 0.
  pub readonly runs_until: u32 = 0,
}

pub fn History.new() -> History { History {} }

pub fn History.is_running(self) -> Bool { @runs_until > 0 }

// Returns true for a running value whose loops have all finished by this position.
pub fn History.has_finished(self, position: u32) -> Bool { 0 < @runs_until <= position }

fn History.is_updated(self) -> Bool { @updated_in is not none }

// Returns the history after an instruction has set the variable.
pub fn History.after(
  self,
  term: TermId,
  line: u32,
  in_loop: BlockId?,
  is_in_place: Bool,
) -> History {
  if in_loop is not none {
    return History {
      ..self,
      updated_in: in_loop,
      updates: @updates + 1,
      // A loop that uses the variable's value has a merge for it, which comes before any update.
      replaced_in: if @updated_in == in_loop { @replaced_in } else { in_loop },
      runs_until: if is_in_place { @runs_until } else { 0 },
    }
  }

  History { start: Start { term, nth: @nth() + 1, line }, updates: @updates }
}

fn History.nth(self) -> u32 { @start?.nth else 0 }

// The histories that have come to a label so far.
pub type Confluence {
  start: Start?,
  nth: u32 = 0,
  updates: u32 = 0,
  do_starts_differ: Bool = false,
  is_any_not_updated: Bool = false,
  runs_until: u32 = 0,
  updated_in: BlockId? = none,
  replaced_in: BlockId? = none,
}

pub fn Confluence.new(first: History) -> Confluence {
  var confluence = Confluence { start: first.start }
  confluence.add(first)
  confluence
}

pub fn Confluence.add(edit self, history: History) {
  @nth = max(@nth, history.nth())
  @updates = max(@updates, history.updates)
  if history.start != @start { @do_starts_differ = true }
  @runs_until = max(@runs_until, history.runs_until)
  if history.replaced_in is some(head) { @replaced_in = max(head, @replaced_in else head) }
  match history.updated_in {
    none => @is_any_not_updated = true
    some(head) => @updated_in = max(head, @updated_in else head)
  }
}

// Returns the loop that has updated what leaves the label. A path that skips a finished loop
// doesn't count against it, so long as it brings the value that the loop would have started from.
fn Confluence.updater(self, in_loop: BlockId?) -> BlockId? {
  has_other_result = @is_any_not_updated and @do_starts_differ
  if has_other_result and @updated_in != in_loop { none } else { @updated_in }
}

pub fn Confluence.times_set(self) -> u32 { @nth + @updates }

pub fn Confluence.is_running(self, in_loop: BlockId?) -> Bool {
  @runs_until > 0 and @updater(in_loop) is not none
}

// Returns the history of `term`, the value that the paths to the label choose.
pub fn Confluence.chosen(self, term: TermId, line: u32, in_loop: BlockId?) -> History {
  History {
    start: if @do_starts_differ { Start { term, nth: @nth, line } } else { @start },
    updated_in: @updater(in_loop),
    updates: @updates,
    replaced_in: @replaced_in,
    runs_until: if @is_running(in_loop) { @runs_until } else { 0 },
  }
}

// The same, where the label begins a loop that changes the variable, which runs at least to `end`.
pub fn Confluence.running(self, term: TermId, line: u32, in_loop: BlockId?, end: u32) -> History {
  History { ..@chosen(term, line, in_loop), updated_in: in_loop, runs_until: max(@runs_until, end) }
}

// A variable at one version's checkpoint, with the outermost loop that the checkpoint is in.
pub data Standing { history: History, in_loop: BlockId?, tally: Tally }

// Returns true if the first updates the variable more often before the checkpoint, and less often
// after it. Two arms of a branch have two instructions but run only one, so paths are compared too.
pub fn is_ahead(first: Standing, second: Standing) -> Bool {
  is_more_before =
    first.tally.before > second.tally.before or first.history.updates > second.history.updates
  is_more_before and first.tally.after < second.tally.after
}

// Returns true if the old variable may stand for the new one, which has a running value.
pub fn may_carry(outgoing: Standing, incoming: Standing) -> Bool {
  // What a finished loop left isn't in a variable that the old version's loop only works in.
  is_scratch = outgoing.in_loop is some(head) and outgoing.history.replaced_in == head
  if is_scratch and incoming.history.updated_in != incoming.in_loop { return false }

  (old_start, new_start) = (outgoing.history.start, incoming.history.start)
  if old_start?.term == new_start?.term and old_start?.nth == new_start?.nth { return true }

  // The difference may be work that's still ahead of the checkpoint that's in no loop.
  if (outgoing.in_loop is none) != (incoming.in_loop is none) { return false }

  // Only the starting values differ, if a loop has updated the old one or is updating the new one.
  outgoing.history.is_updated() or incoming.history.updated_in == incoming.in_loop
}

// The record of every slot, and of every run of a command. Only this module can change either, so
// the claims below hold whatever the rest of the program does. Times count from the page's start.
import exec
import ./scanner { BadTag, Part }
import ./tags { Request, Tag }

pub type SlotId = index of Board.slots
pub type RunId = index of Board.runs

// `left_processes` is a command that exited with 0 while something that it started was still
// running, and so may have had more to print.
pub type Failure = ended(exec.ExitStatus) | left_processes | bad_tag(BadTag)

// A run is `stopped` when no slot is waiting for it. A later request then needs a new run.
pub type RunState = running | succeeded(at: Duration) | failed(Failure) | stopped

// `parts` is what the command has printed so far, and `waiting` is the open slots that want it.
pub data Run {
  request: Request,
  state: RunState = :running,
  parts: List<Part> = [],
  waiting: Set<SlotId> = Set(),
}

// Why a slot holds its fallback.
pub type Reason = late | failed(Failure)

pub type SlotState = open | fragment(at: Duration) | fallback(at: Duration, Reason)

pub data Slot {
  tag: Frozen<Tag>,
  run: RunId,
  asked: Duration,
  deadline: Duration,
  state: SlotState = :open,
}

pub type Board {
  pub readonly slots: List<Slot> = [],
  pub readonly runs: List<Run> = [],
  latest_runs: Map<Request, RunId> = Map(),
}
  // A slot's run is one of the command that its tag asked for.
  claim every slot in @slots {
    Int(slot.run) < @runs.size and @runs[slot.run].request == slot.tag.request
  }
  claim every request, run in @latest_runs {
    Int(run) < @runs.size and @runs[run].request == request
  }

  // Apart from those that were stopped, a request has only one run.
  claim every id: RunId, run in @runs {
    run.state is :stopped or @latest_runs.get(run.request) == id
  }

  // A command is never stopped while a slot is waiting for it.
  claim every id: SlotId, slot in @slots {
    if slot.state is :open {
      @runs[slot.run].waiting.has(id) and @runs[slot.run].state is not :stopped
    }
  }

  // A slot only holds a fragment if its command succeeded before the slot's deadline.
  claim every slot in @slots {
    if slot.state is :fragment(_) {
      @runs[slot.run].state is :succeeded(at) and at < slot.deadline
    }
  }

pub fn Board.new() -> Board { Board {} }

// Returns the run that answers a request, and adds one if there's none to share.
fn Board.run_for(edit self, request: Request) -> RunId {
  if @latest_runs.get(request) is some(shared) and @runs[shared].state is not :stopped {
    return shared
  }

  @runs.push(Run { request })
  added = RunId.at(@runs, @runs.size - 1)
  @latest_runs[request] = added
  added
}

pub fn Board.open(edit self, tag: Frozen<Tag>, now: Duration, page_deadline: Duration) -> SlotId {
  run = @run_for(tag.request)
  @slots.push(Slot { tag, run, asked: now, deadline: min(now + tag.time_limit, page_deadline) })
  id = SlotId.at(@slots, @slots.size - 1)
  @runs[run].waiting.add(id)
  id
}

// Settles a slot with its fragment if that's complete, and returns whether it did.
pub fn Board.complete(edit self, id: SlotId, now: Duration) -> Bool {
  require @slots[id].state is :open

  edit slot = @slots[id]
  :succeeded(at) = @runs[slot.run].state else return false
  if at >= slot.deadline { return false }
  slot.state = :fragment(now)
  @runs[slot.run].waiting.swap_remove(id)
  true
}

pub fn Board.fall_back(edit self, id: SlotId, take reason: Reason, now: Duration) {
  require @slots[id].state is :open

  @slots[id].state = :fallback(now, reason)
  @runs[@slots[id].run].waiting.swap_remove(id)
}

pub fn Board.add_output(edit self, run: RunId, take parts: List<Part>) {
  require @runs[run].state is :running

  @runs[run].parts.append(parts)
}

pub fn Board.succeed(edit self, run: RunId, now: Duration) {
  require @runs[run].state is :running

  @runs[run].state = :succeeded(now)
}

pub fn Board.give_up(edit self, run: RunId, take failure: Failure) {
  require @runs[run].state is :running

  @runs[run].state = :failed(failure)
}

// Marks a run as stopped if it's still going and no slot wants it, and returns whether it did.
pub fn Board.stop_if_unwanted(edit self, run: RunId) -> Bool {
  if @runs[run].state is not :running or not @runs[run].waiting.is_empty() { return false }
  @runs[run].state = :stopped
  true
}

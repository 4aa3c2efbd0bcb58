// The record of every slot, and of every run of a command. Only this module can change either, so
// the claims below hold whatever the rest of the program does. Times count from the page's start.
import exec
import ./scanner { BadTag, Part }
import ./tags { Request, Tag }

pub type SlotId = index of Board.slots
pub type RunId = index of Board.runs

// `left_processes` is a command that exited with 0 while something that it started was still
// running, and so may have had more to print.
pub type Failure = ended(exec.ExitStatus) | left_processes | bad_tag(BadTag) | too_much_output

// A run is `stopped` when no slot is waiting for it. A later request then needs a new run.
pub type RunState = running | succeeded(at: Duration) | failed(Failure) | stopped

// `parts` is what the command has printed so far, and `waiting` is the open slots that want it.
pub data Run {
  request: Request,
  state: RunState = :running,
  parts: List<Part> = [],
  waiting: Set<SlotId> = Set(),
}

// Why a slot holds its fallback. An `abandoned` one isn't shown, since a slot around it fell back.
// `includes_itself` has the slot whose command asked for this one's request again.
pub type Reason = late | failed(Failure) | includes_itself(through: SlotId) | abandoned

pub type SlotState = open | fragment(at: Duration) | fallback(at: Duration, Reason)

pub type Piece = text(Frozen<List<u8>>) | slot(SlotId)

// Slots that share a run each open their own nested slots, since they have different time left.
pub data Slot {
  tag: Frozen<Tag>,
  parent: SlotId?,
  run: RunId,
  asked: Duration,
  deadline: Duration,
  state: SlotState = :open,
  // A piece for each of the run's parts that this slot has taken in. The first `settled_pieces` of
  // them are known to be settled.
  pieces: List<Piece> = [],
  settled_pieces: Size = 0,
  // The requests of all the slots around this one.
  around: ProofOnly<List<Request>>,
}

// What came of taking a part into a slot. With `repeats` the part wasn't taken, since it's a tag
// that asks for the request of that slot, which is this one or one around it.
pub type Taken = text | opened(SlotId) | repeats(SlotId)

pub type Board {
  pub readonly deadline: Duration,
  pub readonly slots: List<Slot> = [],
  pub readonly runs: List<Run> = [],
  latest_runs: Map<Request, RunId> = Map(),
}
  // A slot's run is one of the command that its tag asked for.
  claim every slot in @slots {
    Int(slot.run) < @runs.size and @runs[slot.run].request == slot.tag.request
  }
  claim every request, run in @latest_runs {
    Int(run) < @runs.size and @runs[run].request == request
  }

  // Apart from those that were stopped, a request has only one run.
  claim every id: RunId, run in @runs {
    run.state is :stopped or @latest_runs.get(run.request) == id
  }

  // A command is never stopped while a slot is waiting for it.
  claim every id: SlotId, slot in @slots {
    if slot.state is :open {
      @runs[slot.run].waiting.has(id) and @runs[slot.run].state is not :stopped
    }
  }

  // Nor does a slot that's settled keep a command going.
  claim every id: RunId, run in @runs {
    every waiter in run.waiting {
      Int(waiter) < @slots.size and @slots[waiter].run == id and @slots[waiter].state is :open
    }
  }

  // A slot has the time that its tag allows, or all that its parent or the page has left if that's
  // less.
  claim every id: SlotId, slot in @slots {
    match slot.parent {
      none => slot.asked == 0s and slot.deadline == min(slot.tag.time_limit, @deadline)
      some(parent) => parent < id
        and slot.deadline == min(slot.asked + slot.tag.time_limit, @slots[parent].deadline)
    }
  }

  // So no slot outlasts the page.
  claim every slot in @slots { slot.deadline <= @deadline }

  // No slot is inside another with the same request, at any depth.
  claim every slot in @slots {
    slot.around == chain_to(@slots, slot.parent) and not slot.around.has(slot.tag.request)
  }

  // A slot's pieces are what its command printed, in order, with a nested slot for each tag.
  claim every id: SlotId, slot in @slots {
    slot.settled_pieces <= slot.pieces.size <= @runs[slot.run].parts.size
      and every at, piece in slot.pieces {
        match piece {
          :text(bytes) => @runs[slot.run].parts[at] is :text(printed) and bytes == printed
          :slot(nested) => Int(nested) < @slots.size
            and @slots[nested].parent == id
            and @runs[slot.run].parts[at] is :tag(tag, _)
            and @slots[nested].tag == tag
            and (at >= slot.settled_pieces or @slots[nested].state is not :open)
        }
      }
  }

  // A slot only holds a fragment if its command succeeded before the slot's deadline, and it then
  // has every part, with every nested slot settled.
  claim every slot in @slots {
    if slot.state is :fragment(_) {
      @runs[slot.run].state is :succeeded(at)
        and at < slot.deadline
        and slot.settled_pieces == @runs[slot.run].parts.size
    }
  }

  // A slot is called late only once its deadline has come.
  claim every slot in @slots {
    if slot.state is :fallback(at, :late) { at >= slot.deadline }
  }

  // Any other fallback has a true reason too, so a fragment is never thrown away without one.
  claim every slot in @slots {
    if slot.state is :fallback(_, reason) { is_true_of(slot, reason, @slots, @runs) }
  }

pub spec fn is_true_of(slot: Slot, reason: Reason, slots: [Slot], runs: [Run]) -> Bool {
  match reason {
    :late => true  // This depends on the time, so it has a claim of its own.
    :failed(failure) =>
      runs.get(Int(slot.run)) is some(run) and run.state is :failed(actual) and actual == failure
    :includes_itself(through) => asks_again(slots, runs, through, slot.tag.request)
    :abandoned => slot.parent is some(parent)
      and slots.get(Int(parent)) is some(outer)
      and outer.state is :fallback(_, _)
  }
}

// A slot is this request's or is inside one that is, and its command has printed a tag for it.
pub spec fn asks_again(slots: [Slot], runs: [Run], id: SlotId, request: Request) -> Bool {
  slots.get(Int(id)) is some(slot)
    and runs.get(Int(slot.run)) is some(run)
    and chain_to(slots, id).has(request)
    and any part in run.parts { part is :tag(tag, _) and tag.request == request }
}

// The requests of a slot and of all those around it, from the outermost.
spec fn chain_to(slots: [Slot], innermost: SlotId?) -> [Request] {
  id = innermost else return []
  slot = slots.get(Int(id)) else return []
  slot.around + [slot.tag.request]
}

// The runs have the states and the output that they had, and any new one has just begun.
pub spec fn only_adds_runs(before: [Run], after: [Run]) -> Bool {
  before.size <= after.size and every at, run in after {
    if at < before.size {
      run.state == before[at].state and run.parts == before[at].parts
    } else {
      run.state is :running and run.parts.is_empty()
    }
  }
}

// There are the same slots with the same deadlines, and none that was settled is open again.
pub spec fn opens_none(before: [Slot], after: [Slot]) -> Bool {
  before.size == after.size and every at, slot in after {
    slot.deadline == before[at].deadline and (slot.state is not :open or before[at].state is :open)
  }
}

pub fn Board.new(deadline: Duration) -> Board { Board { deadline } }

pub fn Board.is_open(self, id: SlotId) -> Bool { @slots[id].state is :open }

pub fn Board.run_to_share(self, request: Request) -> RunId? {
  latest = try @latest_runs.get(request)
  if @runs[latest].state is :stopped { none } else { latest }
}

// Returns the run that answers a request, and adds one if there's none to share.
fn Board.run_for(edit self, request: Request) -> RunId {
  if @run_to_share(request) is some(shared) { return shared }

  @runs.push(Run { request })
  added = RunId.at(@runs, @runs.size - 1)
  @latest_runs[request] = added
  added
}

fn Board.add_slot(edit self, tag: Frozen<Tag>, parent: SlotId?, now: Duration) -> SlotId {
  proved require parent is not none or now == 0s
  proved require not chain_to(@slots, parent).has(tag.request)

  limit = if parent is some(outer) { @slots[outer].deadline } else { @deadline }
  run = @run_for(tag.request)
  deadline = min(now + tag.time_limit, limit)
  spec around = chain_to(@slots, parent)
  @slots.push(Slot { tag, parent, run, asked: now, deadline, around: proof_only(around) })
  id = SlotId.at(@slots, @slots.size - 1)
  @runs[run].waiting.add(id)
  id
}

// Opens a slot for one of the page's own tags.
pub fn Board.open(edit self, tag: Frozen<Tag>) -> SlotId {
  claim only_adds_runs(old @runs, @runs)
  claim Int(result) == old @slots.size and @slots == old @slots + [@slots[result]]
  claim @slots[result].tag == tag and @slots[result].deadline == min(tag.time_limit, @deadline)

  @add_slot(tag, none, 0s)
}

// Whether a slot's command has printed parts that the slot hasn't taken in.
pub fn Board.is_behind(self, id: SlotId) -> Bool {
  @slots[id].pieces.size < @runs[@slots[id].run].parts.size
}

// Finds the slot that has this request, among a slot and those around it.
fn Board.find_in_chain(self, innermost: SlotId, request: Request) -> SlotId? {
  require Int(innermost) < @slots.size
  claim (result is not none) == chain_to(@slots, innermost).has(request)
  claim if result is some(found) { @slots[found].tag.request == request }

  var next: SlotId? = innermost
  while next is some(id) {
    invariant chain_to(@slots, next).has(request) == chain_to(@slots, innermost).has(request)

    if @slots[id].tag.request == request { return id }
    next = @slots[id].parent
  }

  none
}

// Takes the next part into a slot, and opens a nested slot if that's a tag.
pub fn Board.take_part(edit self, id: SlotId, now: Duration) -> Taken {
  require @is_open(id), @is_behind(id)
  claim if result is :repeats(outer) {
    Int(outer) < @slots.size and asks_again(@slots, @runs, id, @slots[outer].tag.request)
  }

  claim opens_none(old @slots, @slots[..old @slots.size])
  claim if result is :opened(nested) {
    Int(nested) == old @slots.size
      and @slots.size == old @slots.size + 1
      and (now >= @slots[id].deadline or @slots[nested].deadline > now)
  } else {
    @slots.size == old @slots.size
  }

  claim only_adds_runs(old @runs, @runs)

  match @runs[@slots[id].run].parts[@slots[id].pieces.size] {
    :text(bytes) => {
      @slots[id].pieces.push(:text(bytes))
      :text
    }
    :tag(tag, _) => {
      if @find_in_chain(id, tag.request) is some(outer) { return :repeats(outer) }
      nested = @add_slot(tag, id, now)
      @slots[id].pieces.push(:slot(nested))
      :opened(nested)
    }
  }
}

// Settles a slot with its fragment if that's complete, and returns whether it did.
pub fn Board.complete(edit self, id: SlotId, now: Duration) -> Bool {
  require @is_open(id)

  // A fragment that was in time is never held back.
  claim result
    == old (@runs[@slots[id].run].state is :succeeded(exited)
      and exited < @slots[id].deadline
      and @slots[id].pieces.size == @runs[@slots[id].run].parts.size
      and every piece in @slots[id].pieces {
        if piece is :slot(nested) { @slots[nested].state is not :open }
      })

  claim result == (@slots[id].state is :fragment(_))

  // The rest say what it leaves alone.
  claim every at, slot in @slots {
    if slot.state is :fallback(_, _) { slot.state == (old @slots)[at].state }
  }

  claim opens_none(old @slots, @slots)
  claim only_adds_runs(old @runs, @runs) and @runs.size == old @runs.size
  claim every at, run in @runs {
    if run.state is :running { identical(run.waiting, (old @runs)[at].waiting) }
  }

  run = @slots[id].run
  :succeeded(at) = @runs[run].state else return false
  if at >= @slots[id].deadline or @is_behind(id) { return false }
  while @slots[id].pieces.get(@slots[id].settled_pieces) is some(piece) {
    if piece is :slot(nested) and @is_open(nested) { return false }
    @slots[id].settled_pieces += 1
  }

  @slots[id].state = :fragment(now)
  @runs[run].waiting.swap_remove(id)
  true
}

pub fn Board.fall_back(edit self, id: SlotId, take reason: Reason, now: Duration) {
  require @is_open(id)
  proved require if reason is :late { now >= @slots[id].deadline }
  proved require is_true_of(@slots[id], reason, @slots, @runs)
  claim opens_none(old @slots, @slots) and not @is_open(id)

  @slots[id].state = :fallback(now, reason)
  @runs[@slots[id].run].waiting.swap_remove(id)
}

pub fn Board.add_output(edit self, run: RunId, take parts: List<Part>) {
  require @runs[run].state is :running

  @runs[run].parts.append(parts)
}

pub fn Board.succeed(edit self, run: RunId, now: Duration) {
  require @runs[run].state is :running

  @runs[run].state = :succeeded(now)
}

pub fn Board.give_up(edit self, run: RunId, take failure: Failure) {
  require @runs[run].state is :running

  @runs[run].state = :failed(failure)
}

// Marks a run as stopped if it's still going and no slot wants it, and returns whether it did.
pub fn Board.stop_if_unwanted(edit self, run: RunId) -> Bool {
  require Int(run) < @runs.size
  claim result
    == (old @runs[run].state is :running
      and every id: SlotId, slot in @slots { slot.run != run or not @is_open(id) })

  if @runs[run].state is not :running or not @runs[run].waiting.is_empty() { return false }
  @runs[run].state = :stopped
  true
}

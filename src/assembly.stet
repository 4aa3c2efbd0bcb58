// Decides what happens to a page as time passes and its commands print and exit. It's told the time
// and the news, and is asked what to start, stop and write, so it uses no ports.
import ./board { Board, Failure, Piece, Reason, Run, RunId, Slot, SlotId }
import ./lookahead { Lookahead }
import ./scanner { Part, Scanner, source }
import ./tags { Name }

// What to write for one piece of the page. The fallbacks are only read when they're written.
pub type Portion = List<Content>
pub type Content = bytes(Frozen<List<u8>>) | fallback(Name)

data Expiry { deadline: Duration, slot: SlotId }

// A nested slot often has its parent's deadline. It has to expire first, so that a parent whose own
// command was in time can still be shown. It was opened later, so it has the higher id.
fn is_sooner(a: Expiry, b: Expiry) -> Bool {
  a.deadline < b.deadline or (a.deadline == b.deadline and a.slot > b.slot)
}

pub type Assembly {
  pub readonly board: Board,
  pub readonly page: List<Piece> = [],
  // When each run was handed out to be started.
  pub readonly starts: Map<RunId, Duration> = Map(),
  max_output: Int?,
  now: Duration = 0s,
  // The latest time that `advance` was given. `now` only gets it once the late slots are settled.
  time_given: ProofOnly<Duration> = proof_only(0s),
  // A slot that's settled early stays here until it comes to the top.
  expiries: Heap<Expiry> = Heap(),
  // The output of each running command that isn't in a part yet.
  scanners: Map<RunId, Scanner> = Map(),
  // The slots whose commands have news for them, and then the new slots. In that order, a flood of
  // new slots doesn't hold up the rest of the page.
  to_visit: Deque<SlotId> = Deque(),
  // Picks out the new slots that lead round a ring, which go to the front instead.
  lookahead: Lookahead = Lookahead.new(),
  // The runs that have lost a slot, and so may have to be stopped.
  maybe_unwanted: List<RunId> = [],
  // The runs that failed because of what they printed, and whose processes are still going.
  to_interrupt: List<RunId> = [],
  runs_considered: Int = 0,
  portions_taken: Int = 0,
  // All the chunks that were recorded for each run while it was running, joined together.
  printed: ProofOnly<SpecMap<RunId, Output>> = proof_only(SpecMap()),
}
  // No slot is still open once its deadline has come.
  claim every slot in @board.slots {
    if slot.state is :open { slot.deadline > @now }
  }

  // That's because each open slot has an expiry, and the soonest is on top.
  claim are_watched(@board.slots, @expiries.items())

  // No slot is called late until the clock has reached its deadline.
  claim every slot in @board.slots {
    if slot.state is :fallback(_, :late) { slot.deadline <= @time_given }
  }

  // No printed part is forgotten by a slot that wants it.
  claim every id: SlotId, slot in @board.slots {
    if has_parts_to_take(slot, @board.runs) { @to_visit.items().has(id) }
  }

  // Nor is a command that has lost its last slot.
  claim every id: RunId, run in @board.runs {
    if run.state is :running and run.waiting.is_empty() { @maybe_unwanted.has(id) }
  }

  claim every run in @to_interrupt {
    Int(run) < @board.runs.size and @board.runs[run].state is :failed(_)
  }

  // A command that succeeded has parts for exactly the bytes that it printed.
  claim every id: RunId, run in @board.runs {
    if run.state is :succeeded(_) { source(run.parts) == printed_by(@printed, id) }
  }
  claim every id: RunId, run in @board.runs {
    if run.state is :running {
      source(run.parts) + held_back(@scanners, id) == printed_by(@printed, id)
    }
  }
  claim every id: RunId {
    if @printed.has(id) or @scanners.has(id) { Int(id) < @board.runs.size }
  }
  claim every method except [record_output] { identical(@printed, old @printed) }
  claim every method except [advance] { @now == old @now and @time_given == old @time_given }
  claim every method { @page == old @page }
  claim every method except [next_portion] { @portions_taken == old @portions_taken }

spec fn are_watched(slots: [Slot], expiries: [Expiry]) -> Bool {
  is_heap(expiries, is_sooner)
    and every expiry in expiries {
      Int(expiry.slot) < slots.size and expiry.deadline == slots[Int(expiry.slot)].deadline
    }
    and every at, slot in slots {
      if slot.state is :open {
        any expiry in expiries { Int(expiry.slot) == at }
      }
    }
}

spec fn has_parts_to_take(slot: Slot, runs: [Run]) -> Bool {
  slot.state is :open and runs.get(Int(slot.run)) is some(run) and slot.pieces.size < run.parts.size
}

spec data Output { bytes: List<u8> }

spec fn printed_by(printed: SpecMap<RunId, Output>, run: RunId) -> [u8] {
  if printed.get(run) is some(output) { output.bytes } else { [] }
}

spec fn held_back(scanners: Map<RunId, Scanner>, run: RunId) -> [u8] {
  if scanners.get(run) is some(output) { output.held_back() } else { [] }
}

spec fn stands_for(slots: [Slot], piece: Piece, part: Part) -> Bool {
  match piece {
    :text(bytes) => part is :text(original) and bytes == original
    :slot(id) => Int(id) < slots.size and part is :tag(tag, _) and slots[Int(id)].tag == tag
  }
}

// A command fails if it prints more than `max_output` bytes.
pub fn Assembly.new(page: [Part], deadline: Duration, max_output: Int? = none) -> Assembly {
  require deadline > 0s
  claim result.board.deadline == deadline and result.now == 0s and result.time_given == 0s
  claim result.page.size == page.size and result.portions_taken == 0
  claim every at, piece in result.page { stands_for(result.board.slots, piece, page[at]) }

  var assembly = Assembly { board: Board.new(deadline), max_output }
  for at, part in page {
    invariant assembly.page.size == at
      and assembly.now == 0s
      and assembly.board.deadline == deadline

    invariant every run in assembly.board.runs { run.parts.is_empty() }

    match part {
      :text(bytes) => assembly.page.push(:text(bytes))
      :tag(tag, _) => {
        id = assembly.board.open(tag)
        watch_deadline(edit assembly.expiries, assembly.board.slots, id)
        assembly.page.push(:slot(id))
      }
    }
  }

  assembly
}

fn watch_deadline(edit expiries: Heap<Expiry>, slots: [Slot], id: SlotId) {
  proved require Int(id) + 1 == slots.size and are_watched(slots[..Int(id)], expiries.items())
  claim are_watched(slots, expiries.items())

  expiries.push(Expiry { deadline: slots[Int(id)].deadline, slot: id }, is_sooner)
}

// Moves the time on, and settles the slots whose deadlines have come. Call it before recording
// news.
pub fn Assembly.advance(edit self, now: Duration) {
  require now >= @now
  claim @now == now and @time_given == max(now, old @time_given)

  @time_given = proof_only(max(now, @time_given))
  while @expiries.peek() is some(next) {
    if not @board.is_open(next.slot) {
      @expiries.pop(is_sooner)
    } else if next.deadline <= now {
      @fall_back(next.slot, :late, now)
    } else {
      break
    }
  }

  proof heap_root_is_minimum(@expiries.items(), is_sooner)
  @now = now
}

// Returns the time by which `advance` has to be called again.
pub fn Assembly.next_deadline(self) -> Duration {
  // A loop that sleeps until then can't oversleep any slot's deadline.
  claim every slot in @board.slots {
    if slot.state is :open { result <= slot.deadline }
  }

  if @to_visit.is_empty() { @expiries.peek()?.deadline else forever } else { @now }
}

// A command that's being stopped may still print or exit, and that's ignored.
pub fn Assembly.record_output(edit self, run: RunId, chunk: [u8]) {
  // A chunk is added to its own run's output, unless that run has ended or now fails.
  claim every id: RunId {
    printed_by(@printed, id)
      == printed_by(old @printed, id) + if id == run and @is_running(run) { chunk } else { [] }
  }

  if not @is_running(run) { return }
  edit output = @scanners.get_or_insert(run, Scanner.new())
  if @max_output is some(limit) and output.bytes_added + chunk.size > limit {
    @board.give_up(run, :too_much_output)
    return @interrupt(run)
  }

  parts = output.add(chunk) catch bad {
    @board.give_up(run, :bad_tag(bad))
    return @interrupt(run)
  }

  @printed =
    proof_only(@printed.with_entry(run, Output { bytes: printed_by(@printed, run) + chunk }))
  if parts.is_empty() { return }
  @board.add_output(run, parts)
  @lookahead.note_output()
  visit_soon(edit @to_visit, @board.runs[run].waiting)
}

// Follows up on a run that has just failed because of what it printed.
fn Assembly.interrupt(edit self, run: RunId) {
  require @board.runs[run].state is :failed(_)

  @scanners.swap_remove(run)
  visit_soon(edit @to_visit, @board.runs[run].waiting)
  @to_interrupt.push(run)
}

pub fn Assembly.record_success(edit self, run: RunId) {
  if not @is_running(run) { return }
  if take @scanners.swap_remove(run) is some(output) {
    last_parts = output.finish() catch bad {
      @board.give_up(run, :bad_tag(bad))
      return visit_soon(edit @to_visit, @board.runs[run].waiting)
    }

    @board.add_output(run, last_parts)
  }

  @board.succeed(run, @now)
  visit_soon(edit @to_visit, @board.runs[run].waiting)
}

pub fn Assembly.record_failure(edit self, run: RunId, failure: Failure) {
  if not @is_running(run) { return }
  @scanners.swap_remove(run)
  @board.give_up(run, failure)
  visit_soon(edit @to_visit, @board.runs[run].waiting)
}

fn visit_soon(edit to_visit: Deque<SlotId>, waiting: Set<SlotId>) {
  claim every id in old to_visit.items() { to_visit.items().has(id) }
  claim every id in waiting { to_visit.items().has(id) }

  for id in waiting { to_visit.push_front(id) }
}

// Passes the news on to the slots, which may open more slots or be settled. A few fragments that
// each include the next one twice make any number of slots, so this returns after `max_steps`, and
// the deadlines can still be kept.
pub fn Assembly.catch_up(edit self, max_steps: Int) {
  var steps = 0
  while steps < max_steps and not @to_visit.is_empty() {
    steps += 1 + @lookahead.prepare(@board, @to_visit[0])
    @visit_first()
  }
}

// Takes one step for the slot at the front, which stays there until it has nothing left to do.
fn Assembly.visit_first(edit self) {
  id = @to_visit[0]
  if not @board.is_open(id) {
    @to_visit.pop_front()
  } else if @board.runs[@board.slots[id].run].state is :failed(failure) {
    @fall_back(id, :failed(failure), @now)
  } else if @board.is_behind(id) {
    match @board.take_part(id, @now) {
      :text => {}
      :opened(nested) => {
        watch_deadline(edit @expiries, @board.slots, nested)
        if @lookahead.follows(@board, nested) {
          @to_visit.push_front(nested)
        } else {
          @to_visit.push_back(nested)
        }
      }
      :repeats(outer) => @fall_back(outer, :includes_itself(id), @now)
    }
  } else {
    @to_visit.pop_front()
    @complete_outward(id, @now)
  }
}

// Completes a slot if it's ready, and then each one around it that was waiting only for that.
fn Assembly.complete_outward(edit self, innermost: SlotId?, now: Duration) {
  var next = innermost
  while next is some(id) and @board.complete(id, now) { next = @board.slots[id].parent }
}

fn Assembly.fall_back(edit self, outermost: SlotId, reason: Reason, now: Duration) {
  proved require if reason is :late {
    Int(outermost) < @board.slots.size and @board.slots[outermost].deadline <= now <= @time_given
  }

  proved require Int(outermost) < @board.slots.size
    and board.is_true_of(@board.slots[outermost], reason, @board.slots, @board.runs)

  var to_close: List<SlotId> = [outermost]
  while to_close.pop() is some(id) {
    invariant board.opens_none(old @board.slots, @board.slots)
    invariant every next in to_close {
      Int(next) < @board.slots.size
        and board.is_true_of(
          @board.slots[next],
          if next == outermost { reason } else { :abandoned },
          @board.slots,
          @board.runs,
        )
    }

    invariant every next in to_close { next >= outermost }

    @board.fall_back(id, if id == outermost { reason } else { :abandoned }, now)
    @maybe_unwanted.push(@board.slots[id].run)
    for piece in @board.slots[id].pieces {
      if piece is :slot(nested) and @board.is_open(nested) { to_close.push(nested) }
    }
  }

  @complete_outward(@board.slots[outermost].parent, now)
}

fn Assembly.is_running(self, run: RunId) -> Bool { @board.runs[run].state is :running }

// Returns each run once, in the order that they were asked for, unless it has been stopped already.
pub fn Assembly.next_to_start(edit self) -> RunId? {
  while @runs_considered < @board.runs.size {
    run = RunId.at(@board.runs, @runs_considered)
    @runs_considered += 1
    if @is_running(run) {
      @starts[run] = @now
      return run
    }
  }

  none
}

// Returns each run that was started and is no longer wanted, once.
pub fn Assembly.next_to_stop(edit self) -> RunId? {
  // A run that's returned has failed, or is marked as stopped, which means that no slot wants it.
  claim if result is some(run) { @board.runs[run].state is :failed(_) | :stopped }

  // No run is given up while any slot has yet to take in a part, which may be a tag for that run.
  claim every id: RunId, run in @board.runs {
    if run.state is :stopped and old @board.runs[id].state is :running {
      every slot in @board.slots { not has_parts_to_take(slot, @board.runs) }
    }
  }

  // Once the slots have caught up and this has no more, every command that's left has a slot.
  claim if result is none and @to_visit.is_empty() {
    every id: RunId, run in @board.runs {
      if run.state is :running {
        any slot in @board.slots { slot.run == id and slot.state is :open }
      }
    }
  }

  if @to_interrupt.pop() is some(run) { return run }

  // A tag that has been printed, and has no slot yet, may want one of these runs.
  if not @to_visit.is_empty() { return none }

  while @maybe_unwanted.pop() is some(run) {
    invariant @to_visit.is_empty()
    invariant every id: RunId, other in @board.runs {
      if other.state is :running and other.waiting.is_empty() { @maybe_unwanted.has(id) }
    }

    if @board.stop_if_unwanted(run) and @starts.has(run) {
      @scanners.swap_remove(run)
      return run
    }
  }

  none
}

// Returns the next portion of the page, once that's settled.
pub fn Assembly.next_portion(edit self) -> Portion? {
  // Each piece of the page comes out once, in order, and as soon as it's asked for and is settled.
  claim (result is not none)
    == old (@page.get(@portions_taken) is some(next)
      and not (next is :slot(id) and @board.is_open(id)))
  claim @portions_taken == old @portions_taken + if result is none { 0 } else { 1 }
  claim if result is some(portion) { portion == shown(@board.slots, @page[old @portions_taken]) }

  piece = try @page.get(@portions_taken)
  if piece is :slot(id) and @board.is_open(id) { return none }
  portion = @contents(piece)
  @portions_taken += 1
  portion
}

pub fn Assembly.is_done(self) -> Bool { @portions_taken == @page.size }

// What the reader sees for a piece.
spec fn shown(slots: [Slot], piece: Piece) -> [Content] {
  match piece {
    :text(bytes) => [Content.bytes(bytes)]
    :slot(id) => shown_in(slots, Int(id))
  }
}

// A slot shows all of its own pieces, or else only its fallback.
spec fn shown_in(slots: [Slot], at: Int) -> [Content] {
  decreases (max(slots.size - at, 0), 1, 0)

  slot = slots.get(at) else return []
  if slot.state is :fragment(_) {
    shown_inside(slots, at, slot.pieces)
  } else {
    [Content.fallback(slot.tag.fallback)]
  }
}

// This is `all_shown` for a slot's pieces, with a test of their ids so that the recursion ends.
spec fn shown_inside(slots: [Slot], parent: Int, pieces: [Piece]) -> [Content] {
  decreases (max(slots.size - parent, 0), 0, pieces.size)

  last = pieces.last() else return []
  shown_inside(slots, parent, pieces[..pieces.size - 1]) + match last {
    :text(bytes) => [Content.bytes(bytes)]
    :slot(id) => if parent < Int(id) < slots.size { shown_in(slots, Int(id)) } else { [] }
  }
}

proof fn shows_each_piece(slots: [Slot], parent: Int, pieces: [Piece]) {
  require every piece in pieces {
    if piece is :slot(id) { parent < Int(id) < slots.size }
  }

  claim shown_inside(slots, parent, pieces) == all_shown(slots, pieces)

  if pieces.size > 0 { shows_each_piece(slots, parent, pieces[..pieces.size - 1]) }
}

spec fn all_shown(slots: [Slot], pieces: [Piece]) -> [Content] {
  pieces.flat_map(piece => shown(slots, piece))
}

// Commands choose how deep the slots go, so this doesn't recurse.
fn Assembly.contents(self, outermost: Piece) -> Portion {
  claim result == shown(@board.slots, outermost)

  var portion = List<Content>(), to_add: List<Piece> = [outermost]
  while to_add.pop() is some(piece) {
    invariant portion + all_shown(@board.slots, to_add.reversed()) == shown(@board.slots, outermost)

    match piece {
      :text(bytes) => portion.push(:bytes(bytes))
      :slot(id) => {
        slot = @board.slots[id]
        match slot.state {
          :fragment(_) => {
            proof shows_each_piece(@board.slots, Int(id), slot.pieces)
            prove shown(@board.slots, piece) == all_shown(@board.slots, slot.pieces)
            prove (to_add + slot.pieces.reversed()).reversed() == slot.pieces + to_add.reversed()
            to_add.append(slot.pieces.reversed())
          }
          :fallback(_, _) => portion.push(:fallback(slot.tag.fallback))
          :open => panic("a settled slot has no open one inside it")
        }
      }
    }
  }

  portion
}

// Decides what happens to a page as time passes and its commands print and exit. It's told the time
// and the news, and is asked what to start, stop and write, so it uses no ports.
import ./board { Board, Failure, Reason, RunId, SlotId }
import ./scanner { Part }
import ./tags { Name }

// A stretch of text or a slot.
pub type Piece = text(Frozen<List<u8>>) | slot(SlotId)

// What to write for one piece of the page. The fallbacks are only read when they're written.
pub type Portion = List<Content>
pub type Content = bytes(Frozen<List<u8>>) | fallback(Name)

data Expiry { deadline: Duration, slot: SlotId }

fn is_sooner(a: Expiry, b: Expiry) -> Bool { a.deadline < b.deadline }

pub type Assembly {
  pub readonly board: Board = Board.new(),
  pub readonly page: List<Piece> = [],
  now: Duration = 0s,
  // A slot that's settled early stays here until it comes to the top.
  expiries: Heap<Expiry> = Heap(),
  // The runs that have lost a slot, and so may have to be stopped.
  maybe_unwanted: List<RunId> = [],
  runs_started: Int = 0,
  portions_taken: Int = 0,
}

pub fn Assembly.new(page: [Part], deadline: Duration) -> Assembly {
  var assembly = Assembly {}
  for part in page {
    assembly.page.push(match part {
      :text(bytes) => :text(bytes)
      :tag(tag) => :slot(assembly.watch(assembly.board.open(tag, 0s, deadline)))
    })
  }

  assembly
}

// Looks after a slot that has just been opened.
fn Assembly.watch(edit self, id: SlotId) -> SlotId {
  @expiries.push(Expiry { deadline: @board.slots[id].deadline, slot: id }, is_sooner)
  id
}

// Moves the time on, and settles the slots whose deadlines have come. Call it before recording
// news.
pub fn Assembly.advance(edit self, now: Duration) {
  require now >= @now

  @now = now
  while @expiries.peek() is some(next) and (next.deadline <= now or not @is_open(next.slot)) {
    id = next.slot
    @expiries.pop(is_sooner)
    if @is_open(id) { @fall_back(id, :late) }
  }
}

// Returns the time by which `advance` has to be called again.
pub fn Assembly.next_deadline(self) -> Duration { @expiries.peek()?.deadline else forever }

// A command that's being stopped may still print or exit, and that's ignored.
pub fn Assembly.record_output(edit self, run: RunId, take chunk: List<u8>) {
  if @is_running(run) { @board.add_output(run, [:text(Frozen.of(chunk))]) }
}

pub fn Assembly.record_success(edit self, run: RunId) {
  if not @is_running(run) { return }
  @board.succeed(run, @now)
  for id in @board.runs[run].waiting.keys() { _ = @board.complete(id, @now) }
}

pub fn Assembly.record_failure(edit self, run: RunId, failure: Failure) {
  if not @is_running(run) { return }
  @board.give_up(run, failure)
  for id in @board.runs[run].waiting.keys() { @fall_back(id, :failed(failure)) }
}

fn Assembly.fall_back(edit self, id: SlotId, take reason: Reason) {
  @board.fall_back(id, reason, @now)
  @maybe_unwanted.push(@board.slots[id].run)
}

fn Assembly.is_open(self, id: SlotId) -> Bool { @board.slots[id].state is :open }
fn Assembly.is_running(self, run: RunId) -> Bool { @board.runs[run].state is :running }

// Returns each run once, in the order that they were asked for, unless it has been stopped already.
pub fn Assembly.next_to_start(edit self) -> RunId? {
  while @runs_started < @board.runs.size {
    run = RunId.at(@board.runs, @runs_started)
    @runs_started += 1
    if @is_running(run) { return run }
  }

  none
}

pub fn Assembly.next_to_stop(edit self) -> RunId? {
  while @maybe_unwanted.pop() is some(run) {
    if @board.stop_if_unwanted(run) { return run }
  }

  none
}

// Returns the next portion of the page, once that's settled.
pub fn Assembly.next_portion(edit self) -> Portion? {
  piece = try @page.get(@portions_taken)
  if piece is :slot(id) and @is_open(id) { return none }
  portion = @contents(piece)
  @portions_taken += 1
  portion
}

pub fn Assembly.is_done(self) -> Bool { @portions_taken == @page.size }

fn Assembly.contents(self, piece: Piece) -> Portion {
  match piece {
    :text(bytes) => [:bytes(bytes)]
    :slot(id) => {
      slot = @board.slots[id]
      if slot.state is not :fragment(_) { return [:fallback(slot.tag.fallback)] }
      @board.runs[slot.run].parts.map(part => match part {
        :text(bytes) => Content.bytes(bytes)
        :tag(_) => panic("a command's output isn't scanned for tags")
      })
    }
  }
}

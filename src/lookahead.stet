// Slots are opened a level at a time. If the fragments in a long ring each include two others, that
// would take millions of slots to get round it. So this looks for a ring in what the commands have
// already printed, and has the slots along it opened first.
//
// It only chooses an order. It's still the Board that finds a repeated request.
import ./board { Board, RunId, SlotId }

pub type Lookahead {
  // While a ring is being followed, this is the slot that it has got to, and the runs that are
  // still ahead, with the next one last.
  at: SlotId? = none,
  ahead: List<RunId> = [],
  // The runs that are in no ring, going by the tags that have been printed so far.
  ringless: Set<RunId> = Set(),
}

pub fn Lookahead.new() -> Lookahead { Lookahead {} }

// Call it when a command prints, since that may close a ring.
pub fn Lookahead.note_output(edit self) { @ringless.clear() }

// Call it before each step for a slot. It returns how many parts it had to read.
pub fn Lookahead.prepare(edit self, board: Board, id: SlotId) -> Int {
  if @at == id { return 0 }
  @at = none
  @ahead.clear()

  slot = board.slots[id]
  is_beginning = board.is_open(id) and slot.pieces.is_empty() and board.is_behind(id)
  if not is_beginning or @ringless.has(slot.run) { return 0 }

  var parts_read = 0
  if way_back(board, id, edit parts_read) is some(runs) {
    @at = id
    @ahead = runs
  } else {
    @ringless.add(slot.run)
  }

  parts_read
}

// Returns true if a slot that has just been opened is the ring's next, and moves on to it.
pub fn Lookahead.follows(edit self, board: Board, nested: SlotId) -> Bool {
  if @ahead.last() != board.slots[nested].run { return false }
  @ahead.pop()
  @at = nested
  true
}

// A run that the search has reached, and the position of the one whose tag led to it.
data Reached { run: RunId, from: Int }

// Finds the shortest chain of printed tags from a slot to its own request, or to that of a slot
// around it. It returns the runs in between, from the last to the first.
fn way_back(board: Board, id: SlotId, edit parts_read: Int) -> List<RunId>? {
  around = runs_around(board, id)
  var reached: List<Reached> = [Reached { run: board.slots[id].run, from: 0 }]
  var seen = Set<RunId>(), at = 0
  while at < reached.size {
    for part in board.runs[reached[at].run].parts {
      parts_read += 1
      :tag(tag, _) = part else continue
      run = board.run_to_share(tag.request) else continue
      if board.runs[run].state is :failed(_) or seen.has(run) { continue }
      if around.has(run) { return retrace(reached, at) }
      seen.add(run)
      reached.push(Reached { run, from: at })
    }

    at += 1
  }

  none
}

// The runs of a slot and of all those around it.
fn runs_around(board: Board, innermost: SlotId) -> Set<RunId> {
  var runs = Set<RunId>(), next: SlotId? = innermost
  while next is some(id) {
    runs.add(board.slots[id].run)
    next = board.slots[id].parent
  }

  runs
}

fn retrace(reached: [Reached], last: Int) -> List<RunId> {
  var runs = List<RunId>(), at = last
  while at > 0 {
    runs.push(reached[at].run)
    at = reached[at].from
  }

  runs
}

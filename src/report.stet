// The timing report, which has a row for each portion of the page and for each slot inside one.
import unicode
import ./assembly { Assembly }
import ./board { Board, Failure, Piece, Reason, Slot, SlotId }

// Writing always takes a little time. Past this, the report counts it as a holdup.
const slow_write = 10ms

// One long name, or one deep chain, would otherwise widen every row.
const label_columns = 40
const max_indent = 8

// Given when each portion was ready, returns for each the one that it had to wait for, which is
// itself if nothing above held it up.
fn holdups(ready: [Duration]) -> List<Size> {
  claim result.size == ready.size

  // Nothing down to this portion was ready later than the one that's blamed, and a portion is only
  // said to have waited for another if that was really later.
  claim every at, blamed in result {
    blamed <= at
      and (blamed == at or ready[blamed] > ready[at])
      and every above in 0..=at { ready[above] <= ready[blamed] }
  }

  var blames = List<Size>(), latest = 0
  for at, time in ready {
    if time > ready[latest] { latest = at }
    blames.push(if time == ready[latest] { at } else { latest })
  }

  blames
}

// `written` has the time at which each portion of a finished page had been written.
pub fn text(assembly: Assembly, written: [Duration]) -> Text {
  require written.size == assembly.page.size

  ready = assembly.page.map(piece => ready_at(assembly.board, piece))
  culprits = find_culprits(assembly.board)
  var rows: List<List<Text>> = [
    ["portion", "holds", "asked", "started", "deadline", "ready", "written", "held up by"],
  ]
  for at, blamed in holdups(ready) {
    var waits = List<Text>()
    if blamed != at {
      waits.push("{label(assembly.board, assembly.page[blamed])}, above")
    }

    writing = written[at] - ready[blamed]
    if writing >= slow_write { waits.push("{ms(writing)} ms of writing") }

    piece = assembly.page[at]
    match piece {
      :text(bytes) => if not bytes.value.trim().is_empty() {
        name = label(assembly.board, piece)
        rows.push([name, "text", "", "", "", ms(0s), ms(written[at]), in_turn(waits)])
      }
      :slot(id) => {
        waits.insert(0, cause(assembly, culprits, id))
        rows.push(slot_cells(assembly, id, 0) + [ms(written[at]), in_turn(waits)])
        add_nested_rows(edit rows, assembly, culprits, id)
      }
    }
  }

  aligned = unicode.format_table(rows, [:left, :left, :right, :right, :right, :right, :right])
  "{aligned}Times are in milliseconds. {summary(assembly, written)}"
}

fn summary(assembly: Assembly, written: [Duration]) -> Text {
  slots = assembly.board.slots.size.with_noun("slot", "slots")
  commands = assembly.starts.size.with_noun("command", "commands")
  "The page took {ms(written.last() else 0s)}, and had {commands} for {slots}."
}

fn add_nested_rows(
  edit rows: List<List<Text>>,
  assembly: Assembly,
  culprits: [SlotId],
  top: SlotId,
) {
  var to_add: List<(SlotId, Int)> = [(top, 0)]
  while to_add.pop() is some((id, depth)) {
    if depth > 0 {
      rows.push(slot_cells(assembly, id, depth) + ["", cause(assembly, culprits, id)])
    }

    for nested in reverse shown_inside(assembly.board.slots[id]) {
      to_add.push((nested, depth + 1))
    }
  }
}

fn slot_cells(assembly: Assembly, id: SlotId, depth: Int) -> List<Text> {
  slot = assembly.board.slots[id]
  indent = "  ".repeat(min(depth, max_indent)) + if depth > max_indent { "({depth}) " } else { "" }
  [
    indent + label(assembly.board, :slot(id)),
    if slot.state is :fragment(_) { "fragment" } else { "fallback" },
    ms(slot.asked),
    if assembly.starts.get(slot.run) is some(started) { ms(started) } else { "never" },
    ms(slot.deadline),
    ms(settled_at(slot)),
  ]
}

fn shown_inside(slot: Slot) -> List<SlotId> {
  if slot.state is not :fragment(_) { return [] }
  slot.pieces.filter_map(piece => if piece is :slot(nested) { nested } else { none })
}

// Another slot is blamed only through one that's shown inside this one, and only if it was settled
// after this one was asked for and after its command had exited.
spec fn is_fair_blame(board: Board, culprits: [SlotId], at: Int, culprit: SlotId) -> Bool {
  slot = board.slots.get(at) else return false
  if Int(culprit) == at { return true }
  blamed = board.slots.get(Int(culprit)) else return false
  :succeeded(exited) = board.runs[slot.run].state else return false
  (:fragment(settled) | :fallback(settled, _)) = blamed.state else return false
  slot.state is :fragment(_)
    and settled > exited
    and settled > slot.asked
    and any piece in slot.pieces {
      piece is :slot(nested) and Int(nested) > at and culprits.get(Int(nested)) == culprit
    }
}

// Whatever the slots inside a fragment were waiting for was settled no later than what's blamed.
spec fn overlooks_none(board: Board, culprits: [SlotId], at: Int) -> Bool {
  slot = board.slots.get(at) else return false
  culprit = culprits.get(at) else return false
  if slot.state is not :fragment(_) { return true }
  :succeeded(exited) = board.runs[slot.run].state else return false
  blamed_until = if Int(culprit) == at {
    some(max(exited, slot.asked))
  } else {
    waited_until(board, culprit)
  }

  latest = blamed_until else return false
  every piece in slot.pieces {
    if piece is :slot(nested)
        and culprits.get(Int(nested)) is some(inner)
        and waited_until(board, inner) is some(time) {
      time <= latest
    }
  }
}

// When a slot was settled, or none if its fragment's command had finished before it asked.
spec fn waited_until(board: Board, id: SlotId) -> Duration? {
  slot = try board.slots.get(Int(id))
  match slot.state {
    :open => none
    :fallback(at, _) => at
    :fragment(at) => if board.runs[slot.run].state is :succeeded(exited) and exited <= slot.asked {
      none
    } else {
      at
    }
  }
}

// Returns for each slot the innermost one that it was waiting for at the end, which may be itself.
fn find_culprits(board: Board) -> List<SlotId> {
  claim result.size == board.slots.size
  claim every at, culprit in result { is_fair_blame(board, result, at, culprit) }
  claim every at in 0..result.size { overlooks_none(board, result, at) }

  var culprits = List.filled_by(board.slots.size, at => SlotId.at(board.slots, at))

  // A nested slot has a higher id than its parent, so its own culprit is known by then.
  for at, slot in reverse board.slots {
    invariant every i in 0..at { Int(culprits[i]) == i }
    invariant every i, culprit in culprits { i <= Int(culprit) < board.slots.size }
    invariant every i in at..culprits.size { overlooks_none(board, culprits, i) }

    :succeeded(exited) = board.runs[slot.run].state else continue
    last = last_waited_for(board, culprits, slot) else continue

    // A shared command may have exited long before this slot asked for it.
    if settled_at(board.slots[last]) > max(exited, slot.asked) { culprits[at] = last }
    prove every piece in slot.pieces {
      if piece is :slot(nested) { Int(nested) > at }
    }
  }

  culprits
}

// Of the culprits of the slots that are shown inside one, returns the last that had to wait.
fn last_waited_for(board: Board, culprits: [SlotId], slot: Slot) -> SlotId? {
  claim if result is some(last) {
    slot.state is :fragment(_)
      and waited_until(board, last) is not none
      and any piece in slot.pieces { piece is :slot(nested) and culprits.get(Int(nested)) == last }
  }

  claim every piece in slot.pieces {
    if slot.state is :fragment(_)
        and piece is :slot(nested)
        and culprits.get(Int(nested)) is some(inner)
        and waited_until(board, inner) is some(time) {
      result is some(last) and waited_until(board, last) is some(latest) and time <= latest
    }
  }

  waited_for = shown_inside(slot).map(id => culprits[Int(id)]).filter(id => had_to_wait(board, id))
  waited_for.max_by(id => settled_at(board.slots[id]))
}

// A slot doesn't wait if a command that it shares has succeeded before it asks.
fn had_to_wait(board: Board, id: SlotId) -> Bool {
  slot = board.slots[id]
  not (slot.state is :fragment(_)
    and board.runs[slot.run].state is :succeeded(exited)
    and exited <= slot.asked)
}

fn cause(assembly: Assembly, culprits: [SlotId], id: SlotId) -> Text {
  slot = assembly.board.slots[id]
  culprit = culprits[Int(id)]
  if slot.state is :fallback(_, reason) {
    explain_fallback(assembly, id, reason)
  } else if culprit != id {
    "{label(assembly.board, :slot(culprit))}, inside it"
  } else if had_to_wait(assembly.board, id) {
    "its command"
  } else {
    "a shared command, which had already finished"
  }
}

fn explain_fallback(assembly: Assembly, id: SlotId, reason: Reason) -> Text {
  slot = assembly.board.slots[id]
  match reason {
    :late => {
      if assembly.board.runs[slot.run].state is :succeeded(exited) and exited < slot.deadline {
        "more nested slots than could be opened in time"
      } else if assembly.starts.get(slot.run) is some(started) and started < slot.deadline {
        "its command, which was late"
      } else {
        "its command, which was still waiting to start"
      }
    }
    :failed(failure) => "its command, which {explain_failure(failure)}"
    :includes_itself(innermost) => "including itself: {ring(assembly.board, id, innermost)}"
    :abandoned => panic("an abandoned slot is never shown")
  }
}

fn explain_failure(failure: Failure) -> Text {
  match failure {
    :left_processes => "left a process running"
    :too_much_output => "printed more than --max-output"
    :bad_tag(bad) => "printed a bad tag on line {bad.line}: {bad.mistake.message}"
    :ended(:exited(code)) => "exited with {code}"
    :ended(:killed(signal)) => "was killed by signal {signal}"
    :ended(:not_runnable) => "couldn't be run"
    :ended(:failed(reason)) => "couldn't start: {reason}"
    :ended(:needs_terminal) => "needed the terminal"
    :ended(:timed_out | :too_large | :canceled) => "was cut short"
  }
}

// Returns a chain such as "a > b > a".
fn ring(board: Board, outermost: SlotId, innermost: SlotId) -> Text {
  var chain: List<SlotId> = [outermost], id = innermost
  while id != outermost {
    chain.push(id)
    id = board.slots[id].parent else panic("the ring's slots are nested in its first")
  }

  chain.push(outermost)
  chain.reversed().map(link => label(board, :slot(link))).join(" > ")
}

fn label(board: Board, piece: Piece) -> Text {
  match piece {
    :slot(id) => unicode.truncate(board.slots[id].tag.request.text(), label_columns)
    :text(bytes) => {
      (first_line, _) = bytes.value.trim().cut('\n')
      "\"{unicode.truncate(first_line.trim().utf8_lossy(), label_columns - 2)}\""
    }
  }
}

fn ready_at(board: Board, piece: Piece) -> Duration {
  if piece is :slot(id) { settled_at(board.slots[id]) } else { 0s }
}

fn settled_at(slot: Slot) -> Duration {
  match slot.state {
    :fragment(at) | :fallback(at, _) => at
    :open => panic("a finished page has no open slots")
  }
}

fn in_turn(waits: [Text]) -> Text {
  if waits.is_empty() { "nothing" } else { waits.join("; then ") }
}

fn ms(time: Duration) -> Text { "{time.ms()}" }

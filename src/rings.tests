// Compares the Assembly with a second model, in which any command may include any other. This one
// grows the tree of slots a millisecond at a time, and looks at every slot each time.
import random
import ./model { Draw, Include, Newspaper, Outcome, Plan }
import ./playback { Script, play, prints }

type Holds = nothing_yet | settled(at: Int, text: Text) | abandoned

// `chain` is the slots around this one, from the outermost, and then this one.
data Node {
  chain: List<Int>,
  process: Int,
  deadline: Int,
  nested: List<Int> = [],
  holds: Holds = :nothing_yet,
}

data Process { command: Int, started: Int, stopped: Int? = none }

// `slot` has to fall back, because of what the command of `source` did.
data Refusal { slot: Int, source: Int }

data World { paper: Newspaper, now: Int = 0, nodes: List<Node> = [], processes: List<Process> = [] }

fn World.command(self, id: Int) -> Int { @processes[@nodes[id].process].command }

fn World.is_open(self, id: Int) -> Bool { @nodes[id].holds is :nothing_yet }

fn World.ends_at(self, process: Process) -> Int {
  process.started + @paper.plans[process.command].exits_at
}

fn World.has_failed(self, id: Int) -> Bool {
  @ends_at(@processes[@nodes[id].process]) <= @now and not @paper.plans[@command(id)].succeeds
}

fn World.ask(edit self, include: Include, around: [Int], outer_deadline: Int) {
  process = @processes.find_where(it => it.command == include.command and it.stopped is none) else {
    @processes.push(Process { command: include.command, started: @now })
    @processes.size - 1
  }

  deadline = min(include.limit.map(ms => @now + ms) else outer_deadline, outer_deadline)
  if around.last() is some(parent) { @nodes[parent].nested.push(@nodes.size) }
  @nodes.push(Node { chain: around + [@nodes.size], process, deadline })
}

// Opens a slot for each tag that has been printed, and returns the refusals that are due.
fn World.grow(edit self) -> List<Refusal> {
  var refusals = List<Refusal>(), id = -1
  while id + 1 < @nodes.size {
    id += 1
    if not @is_open(id) { continue }
    if @has_failed(id) {
      refusals.push(Refusal { slot: id, source: id })
      continue
    }

    node = copy @nodes[id]
    for include in copy @paper.plans[@command(id)].tags[node.nested.size..] {
      if @processes[node.process].started + include.at > @now { break }
      if node.chain.first_where(outer => @command(outer) == include.command) is some(outer) {
        refusals.push(Refusal { slot: outer, source: id })
        break
      }

      @ask(include, node.chain, node.deadline)
    }
  }

  refusals
}

fn World.fall_back(edit self, id: Int) {
  for edit node in @nodes {
    if node.chain.has(id) { node.holds = :abandoned }
  }

  @nodes[id].holds = :settled(@now, "(c{@command(id)})")
}

// A chain is followed only through open slots. So when one refusal would cut another's ring in the
// same millisecond, either may come first, and this returns a world for each.
fn World.after(self, refusals: [Refusal]) -> List<World> {
  due = refusals.filter(refusal => @is_open(refusal.source))
  outermost = due.min_by(refusal => refusal.slot) else return [self]
  @nodes[outermost.source].chain
    .filter(id => due.any(refusal => refusal.slot == id))
    .flat_map(id => {
      var world = copy self
      world.fall_back(id)
      world.after(due)
    })
}

fn World.complete_if_ready(edit self, id: Int) {
  ends_at = @ends_at(@processes[@nodes[id].process])
  if ends_at > @now or ends_at >= @nodes[id].deadline { return }
  var text = "<{@command(id)}"
  for inner in @nodes[id].nested {
    :settled(_, inner_text) = @nodes[inner].holds else return
    text.add(inner_text)
  }

  @nodes[id].holds = :settled(@now, text + ">")
}

fn World.next_millisecond(take self) -> List<World> {
  @now += 1
  for id in reverse 0..@nodes.size {
    if @nodes[id].deadline != @now { continue }
    if @is_open(id) { @complete_if_ready(id) }
    if @is_open(id) { @fall_back(id) }
  }

  refusals = @grow()
  var worlds = @after(refusals)
  for edit world in worlds {
    for id in reverse 0..world.nodes.size {
      if world.is_open(id) { world.complete_if_ready(id) }
    }

    world.stop_unwanted()
  }

  worlds
}

fn World.stop_unwanted(edit self) {
  for id, process in copy @processes {
    is_wanted = @nodes.any(node => node.process == id and node.holds is :nothing_yet)
    if process.stopped is none and @ends_at(process) > @now and not is_wanted {
      @processes[id].stopped = @now
    }
  }
}

fn World.outcome(self) -> Outcome {
  var written = List<(Int, Text)>(), processes = List<Text>()
  for node in @nodes[..@paper.top.size] {
    :settled(at, text) = node.holds else panic("the page's deadline settles every slot")
    written.push((max(at, written.last()?.0 else 0), text))
  }

  // A command that's given up as soon as it's asked for is never started.
  for process in @processes.filter(it => it.stopped != it.started) {
    processes.push("{process.started} start c{process.command}")
    if process.stopped is some(at) { processes.push("{at} stop c{process.command}") }
  }

  Outcome { written, processes: processes.sorted() }
}

// There's only one, unless refusals tie.
fn right_outcomes(paper: Newspaper) -> List<Outcome> {
  var first = World { paper }
  for include in paper.top { first.ask(include, [], paper.deadline) }

  var worlds: List<World> = [first]
  for _ in 0..paper.deadline {
    var next = List<World>()
    for world in worlds.flat_map(it => it.next_millisecond()) { next.push_unique(world) }
    worlds = next
  }

  var outcomes = List<Outcome>()
  for world in worlds { outcomes.push_unique(world.outcome()) }
  outcomes
}

test "without rings, the two models agree" (draw: Draw, seed: u32) {
  paper = each(draw, Draw.busy(seed)).without_rings()
  expect right_outcomes(paper) == [paper.modeled()]
}

test "with rings, time limits and failures, the page and its processes match the model" (
  draw: Draw,
  seed: u32,
) {
  paper = each(draw, Draw.busy(seed)).with_rings()
  expect right_outcomes(paper).has(paper.played())
}

fn including(commands: [Int], at: Int) -> Plan {
  Plan {
    tags: commands.map(command => Include { at, command, limit: none }),
    exits_at: at,
    succeeds: true,
  }
}

test "of two rings that close together, the inner one cuts the outer only if it's seen first" {
  // c0 includes c1, which includes c2 and c3. Those lead back to c1 and to c0.
  (inner_at, pages) = each((1, "<0(c1)>"), (2, "(c0) or <0(c1)>"), (3, "(c0)"))
  paper = Newspaper {
    top: including([0], 0).tags,
    plans: [including([1], 1), including([2, 3], 1), including([1], inner_at), including([0], 2)],
    deadline: 10,
  }

  expect right_outcomes(paper).map(outcome => outcome.written[0].1).join(" or ") == pages
  expect right_outcomes(paper).has(paper.played())
}

// The model can't grow a tree this large, but the right page is plain. Each fragment includes the
// next several times, so every chain from one of them leads back to it before any other repeats.
test "a ring is refused promptly, however long it is and however its slots multiply" (seed: u32) {
  var rng = random.new(seed)
  length = 2 + rng.below(40)
  var scripts: List<(Text, Script)> = [("logo", prints("L", 1 + rng.below(9)))]
  var page = "", expected = "", slowest_chain = 1
  for n in 0..length {
    var tags = List.filled(2 + rng.below(2), "[s {(n + 1) % length}]")
    tags.append(List.filled(rng.below(3), "[logo]"))
    rng.shuffle(edit tags)

    // The last tags come a little after the first.
    (split, at) = (rng.below(tags.size), 1 + rng.below(3))
    chunks: List<(Int, Text)> = [
      (at, "S" + tags[..split].join("")),
      (at + 1, tags[split..].join("")),
    ]
    scripts.push(("s {n}", Script { prints: chunks, exits_at: at + 1 + rng.below(3) }))
    slowest_chain += at + 1

    // A fragment that only leads to the ring is shown.
    scripts.push(("box {n}", prints("<[s {n}]>", 1)))
    match rng.below(if n == 0 { 2 } else { 4 }) {
      0 => {
        page.add("[s {n}]")
        expected.add("(s)")
      }
      1 => {
        page.add("[box {n}]")
        expected.add("<(s)>")
      }
      else => {}
    }
  }

  played = play(page, scripts, deadline: 400, steps: 500)
  expect played.written.map(((_, text)) => text).join("") == expected

  // A slot that was opened before the ring closed takes about as long to clear away as to open.
  expect played.written.all(((at, _)) => at <= 2 * slowest_chain)
}

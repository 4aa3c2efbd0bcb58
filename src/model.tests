// Compares the Assembly with a model that has no events or queues. A command here only includes
// later ones, so the model can work out each command's slots and runs in turn, from the top down.
import random
import ./playback { Script, play }

const command_count = 4

// With so few times, many things happen in the same millisecond.
pub type Delay = Int where 0 <= it <= 4
pub type Limit = Int where 1 <= it <= 12
pub type Choice = Int where 0 <= it < 12

pub data Ask { delay: Delay, choice: Choice, limit: Limit? }
pub type Asks = List<Ask> where it.size <= 3
pub data Behavior { asks: Asks, last_delay: Delay, choice: Choice }

// What a command does, in milliseconds from its start. It prints <N, its tags, and then >.
pub data Plan { tags: List<Include>, exits_at: Int, succeeds: Bool }
pub data Include { at: Int, command: Int, limit: Int? }

// `first` is the first command that it may include.
fn plan(behavior: Behavior, first: Int) -> Plan {
  var at = 1, tags = List<Include>()
  for ask in behavior.asks {
    if first == command_count { break }
    at += ask.delay
    tags.push(Include {
      at,
      command: first + ask.choice % (command_count - first),
      limit: ask.limit,
    })
  }

  Plan { tags, exits_at: at + behavior.last_delay, succeeds: behavior.choice % 6 != 5 }
}

fn Include.tag(self) -> Text {
  if @limit is some(ms) { "[within={ms}ms c{@command}]" } else { "[c{@command}]" }
}

fn Plan.script(self, command: Int) -> Script {
  var prints: List<(Int, Text)> = [(1, "<{command}")]
  for include in @tags { prints.push((include.at, include.tag())) }
  prints.push((@exits_at, ">"))
  Script { prints, exits_at: @exits_at, code: if @succeeds { 0 } else { 1 } }
}

// A slot wants its command from `asked` to `until`, when it's late or a slot around it gives up.
data ModelSlot {
  command: Int,
  asked: Int,
  deadline: Int,
  until: Int,
  command_ends: Int = 0,
  nested: List<Int> = [],
}

type Model { plans: List<Plan>, slots: List<ModelSlot> = [], processes: List<Text> = [] }

fn Model.add_slot(edit self, include: Include, asked: Int, outer_deadline: Int, outer_until: Int) {
  deadline = if include.limit is some(ms) {
    min(asked + ms, outer_deadline)
  } else {
    outer_deadline
  }

  until = min(deadline, outer_until)
  @slots.push(ModelSlot { command: include.command, asked, deadline, until })
}

fn Model.run_command(edit self, command: Int) {
  length = @plans[command].exits_at
  var ids = List.filled_by(@slots.size, id => id).filter(id => @slots[id].command == command)
  ids.sort_by(id => @slots[id].asked)

  var started = -1, wanted_until = -1
  for id in ids {
    has_a_result = started >= 0 and started + length <= wanted_until
    if not has_a_result and @slots[id].asked > wanted_until {
      if started >= 0 { @processes.push("{wanted_until} stop c{command}") }
      started = @slots[id].asked
      @processes.push("{started} start c{command}")
    }

    wanted_until = max(wanted_until, @slots[id].until)
    @open_nested(id, started)
  }

  if started >= 0 and started + length > wanted_until {
    @processes.push("{wanted_until} stop c{command}")
  }
}

fn Model.open_nested(edit self, id: Int, started: Int) {
  slot = @slots[id]
  its_plan = @plans[slot.command]
  ends = started + its_plan.exits_at
  @slots[id].command_ends = ends
  until = if its_plan.succeeds { slot.until } else { min(slot.until, ends) }
  for include in its_plan.tags {
    asked = max(slot.asked, started + include.at)
    if asked >= until { break }
    @slots[id].nested.push(@slots.size)
    @add_slot(include, asked, slot.deadline, until)
  }
}

// Returns when a slot is settled, and what it holds.
fn Model.settle(self, id: Int) -> (Int, Text) {
  slot = @slots[id]
  if slot.command_ends >= slot.deadline { return (slot.deadline, "(c{slot.command})") }
  var at = max(slot.asked, slot.command_ends), text = "<{slot.command}"
  if not @plans[slot.command].succeeds { return (at, "(c{slot.command})") }
  for inner in slot.nested {
    (inner_at, inner_text) = @settle(inner)
    at = max(at, inner_at)
    text.add(inner_text)
  }

  (at, text + ">")
}

// A page and its commands, c0 to c3, as a test draws them.
pub data Draw { page: Asks, behaviors: [Behavior; 4], deadline: Limit }

// Generated values lean small, so few of their pages are deep. These have more tags and more time.
pub fn Draw.busy(seed: u32) -> Draw {
  var rng = random.new(seed)
  Draw {
    page: busy_asks(edit rng),
    behaviors: [
      busy_behavior(edit rng),
      busy_behavior(edit rng),
      busy_behavior(edit rng),
      busy_behavior(edit rng),
    ],
    deadline: 4 + rng.below(9),
  }
}

fn busy_behavior(edit rng: random.Rng) -> Behavior {
  Behavior { asks: busy_asks(edit rng), last_delay: rng.below(5), choice: rng.below(12) }
}

fn busy_asks(edit rng: random.Rng) -> Asks {
  List.filled_by(1 + rng.below(3), _ => Ask {
    delay: rng.below(3),
    choice: rng.below(12),
    limit: if rng.below(3) == 0 { 1 + rng.below(12) } else { none },
  })
}

pub data Newspaper { top: List<Include>, plans: List<Plan>, deadline: Int }

pub fn Draw.without_rings(self) -> Newspaper {
  Newspaper {
    top: plan(Behavior { asks: @page, last_delay: 0, choice: 0 }, 0).tags,
    plans: List.filled_by(command_count, n => plan(@behaviors[n], n + 1)),
    deadline: 3 * @deadline,
  }
}

pub fn Draw.with_rings(self) -> Newspaper {
  Newspaper {
    ..@without_rings(),
    plans: List.filled_by(command_count, n => plan(@behaviors[n], 0)),
  }
}

// A real loop hears of two things in the same millisecond in either order, so this spreads them
// out. A command's news comes at a sum of times, at most one from each command, and each of those
// gets a different digit in its command's own place. News then comes at multiples of 4 ms, and
// deadlines halfway between.
pub fn Newspaper.without_ties(self) -> Newspaper {
  tick = 4 * 5.pow(command_count)
  var paper = Newspaper { ..self, deadline: @deadline * tick + 2 }
  for edit include in paper.top { include.limit = include.limit.map(ms => ms * tick + 2) }
  for command, edit its_plan in paper.plans {
    place = 4 * 5.pow(command)
    its_plan.exits_at = its_plan.exits_at * tick + 4 * place
    for position, edit include in its_plan.tags {
      include.at = include.at * tick + (position + 1) * place
      include.limit = include.limit.map(ms => ms * tick + 2)
    }
  }

  paper
}

pub fn Newspaper.page(self) -> Text { @top.map(include => include.tag()).join("") }

pub fn Newspaper.scripts(self) -> List<(Text, Script)> {
  List.filled_by(command_count, n => ("c{n}", @plans[n].script(n)))
}

// As in a Playback, but `processes` is sorted.
pub data Outcome { written: List<(Int, Text)>, processes: List<Text> }

fn Newspaper.model(self) -> Model {
  var model = Model { plans: @plans }
  for include in @top { model.add_slot(include, 0, @deadline, @deadline) }
  for command in 0..command_count { model.run_command(command) }
  model
}

// A slot that's on the finished page. `command_ends` is when its command ended, or would have.
pub data ShownSlot {
  command: Int,
  is_fragment: Bool,
  asked: Int,
  started: Int,
  command_ends: Int,
  deadline: Int,
  ready: Int,
  nested: List<ShownSlot>,
}

fn Model.shown(self, id: Int) -> ShownSlot {
  ModelSlot { command, asked, deadline, command_ends, nested, .. } = @slots[id]
  (ready, text) = @settle(id)
  is_fragment = text.starts_with("<")
  ShownSlot {
    command,
    is_fragment,
    asked,
    started: command_ends - @plans[command].exits_at,
    command_ends,
    deadline,
    ready,
    nested: if is_fragment { nested.map(inner => @shown(inner)) } else { [] },
  }
}

pub fn Newspaper.shown_slots(self) -> List<ShownSlot> {
  model = @model()
  List.filled_by(@top.size, id => model.shown(id))
}

pub fn Newspaper.modeled(self) -> Outcome {
  model = @model()
  var written = List<(Int, Text)>(), written_at = 0
  for id in 0..@top.size {
    (at, text) = model.settle(id)
    written_at = max(written_at, at)
    written.push((written_at, text))
  }

  Outcome { written, processes: model.processes.sorted() }
}

pub fn Newspaper.played(self) -> Outcome {
  played = play(@page(), @scripts(), @deadline)
  Outcome { written: played.written, processes: played.processes.sorted() }
}

test "the page, its times and its processes match the model" (draw: Draw, seed: u32) {
  paper = each(draw, Draw.busy(seed)).without_rings()
  expect paper.played() == paper.modeled()
}

// Whether a chain of includes leads from one command to another, without passing through `avoid`.
fn leads_to(plans: [Plan], from: Int, to: Int, avoid: Int = -1) -> Bool {
  var reached: List<Int> = [from]
  for _ in 0..command_count {
    for command in copy reached {
      for include in plans[command].tags {
        if include.command == to { return true }
        if include.command != avoid { reached.push_unique(include.command) }
      }
    }
  }

  false
}

test "where any command may include any other, only those in a ring are refused" (
  behaviors: [Behavior; 4],
) {
  plans = List.filled_by(command_count, n => {
    Plan { tags, exits_at, .. } = plan(behaviors[n], 0)
    Plan { tags: tags.map(include => Include { ..include, limit: none }), exits_at, succeeds: true }
  })

  played =
    play("[c0][c1][c2][c3]", List.filled_by(command_count, n => ("c{n}", plans[n].script(n))))
  for n, (at, text) in played.written {
    expect at < 1000 and text.count("<{n}") + text.count("(c{n})") == 1
    is_refused = text == "(c{n})"
    if is_refused { expect leads_to(plans, n, n) }

    // A ring can be cut short by the refusal of a smaller ring that it passes through.
    has_other_rings = [0, 1, 2, 3].any(other => other != n and leads_to(plans, other, other, n))
    if leads_to(plans, n, n) and not has_other_rings { expect is_refused }
  }
}

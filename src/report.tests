import ./model { Draw, ShownSlot }
import ./playback { Script, play, prints }

fn report_on(page: Str, scripts: [(Text, Script)], deadline: Int = 1000) -> Text {
  played = play(page, scripts, deadline)
  text(played.assembly, played.written.map(((at, _)) => at * 1ms))
}

test "each portion is traced to its command, a slot inside it, or a portion above" {
  expect report_on("<h1>\n[news]\n[within=50ms scores]<hr>", [
    ("news", prints("[story 1][story 2]", 10)),
    ("story 1", prints("[photo]", 20)),
    ("story 2", prints("[scores]", 60)),
    ("photo", prints("", 100)),
    ("scores", prints("", 55)),
  ]) == """
    portion     holds     asked  started  deadline  ready  written  held up by
    "<h1>"      text                                    0        0  nothing
    news        fragment      0        0      1000    130      130  photo, inside it
      story 1   fragment     10       10      1000    130           photo, inside it
        photo   fragment     30       30      1000    130           its command
      story 2   fragment     10       10      1000    125           scores, inside it
        scores  fragment     70       70      1000    125           its command
    scores      fallback      0        0        50     50      130  its command, which was late; then news, above
    "<hr>"      text                                    0      130  news, above
    Times are in milliseconds. The page took 130, and had 6 commands for 6 slots.
    """
}

test "a nested slot isn't blamed if its parent's own command took longer" {
  parent = Script { prints: [(10, "[b]")], exits_at: 90 }
  expect not report_on("[a]", [("a", parent), ("b", prints("", 10))]).contains("inside it")
}

test "a result that was already there isn't blamed" {
  lines = report_on("[b][c][a]", [
    ("a", prints("[b]", 50)),
    ("b", prints("[c]", 10)),
    ("c", prints("", 5)),
  ])
  expect lines.count("a shared command, which had already finished") == 3
  expect not lines.contains("inside it")
}

test "nor is a failure that was already there" {
  lines = report_on("[b][a]", [
    ("a", prints("[b]", 50)),
    ("b", prints("[c]", 10)),
    ("c", Script { prints: [], exits_at: 5, code: 1 }),
  ]).lines()

  expect lines[1].starts_with("b") and lines[1].ends_with("c, inside it")
  expect lines[4].starts_with("  b") and lines[4].ends_with("which had already finished")
}

test "a refusal names its ring, and a failure its cause" {
  lines = report_on("[a][d][e]", [
    ("a", prints("[b]", 1)),
    ("b", prints("[c]", 1)),
    ("c", prints("[a]", 1)),
    ("d", Script { prints: [], exits_at: 9, code: 7 }),
    ("e", prints("\n[]", 9)),
  ])

  expect lines.contains("including itself: a > b > c > a\n")
  expect lines.contains("its command, which exited with 7\n")
  expect lines.contains("which printed a bad tag on line 2: the tag names no command\n")
}

test "a slow reader is told apart from a slow command" {
  played = play("[a]", [("a", prints("A", 20))])
  expect text(played.assembly, [520ms]).contains("its command; then 500 ms of writing\n")
  expect text(played.assembly, [30ms]).contains("its command; then 10 ms of writing\n")
  expect text(played.assembly, [29ms]).contains("its command\n")
}

test "a command that was in time isn't blamed for the slots that couldn't be opened" {
  played = play("[a]", [("a", prints("[b]".repeat(20), 1)), ("b", prints("", 1))], 10, steps: 1)
  expect played.written == [(10, "(a)")]
  expect text(played.assembly, [10ms]).contains("more nested slots than could be opened in time\n")
}

test "a request can't put control characters in the report" {
  request = "a '\u{1b}c'"
  expect not report_on("[{request}]", [(request, prints("", 1))]).contains("\u{1b}")
}

// The slots, from this one down, that were still waiting for their own commands until `time`.
fn waiting_until(slot: ShownSlot, time: Int) -> List<Int> {
  var commands = slot.nested.flat_map(inner => waiting_until(inner, time))
  if slot.asked < time and min(slot.command_ends, slot.deadline) == time {
    commands.push(slot.command)
  }

  commands
}

// There's more than one only if several slots inside this one tie.
fn true_causes(slot: ShownSlot) -> List<Text> {
  if slot.command_ends >= slot.deadline { return ["its command, which was late"] }
  if not slot.is_fragment { return ["its command, which exited with 1"] }
  if slot.ready == slot.asked { return ["a shared command, which had already finished"] }
  if slot.ready == slot.command_ends { return ["its command"] }
  waiting_until(slot, slot.ready).map(command => "c{command}, inside it")
}

// Returns the ways that each row may be right, for a slot and then for those inside it.
fn true_rows(slot: ShownSlot, indent: Str, written: Str, endings: [Text]) -> List<List<Text>> {
  holds = if slot.is_fragment { "fragment" } else { "fallback" }
  cells = "{indent}c{slot.command} {holds} {slot.asked} {slot.started} {slot.deadline} {slot.ready}"
  var rows: List<List<Text>> = [
    true_causes(slot).flat_map(why => endings.map(ending => "{cells} {written}{why}{ending}")),
  ]
  for inner in slot.nested { rows.append(true_rows(inner, "{indent}  ", "", [""])) }
  rows
}

test "every row has the model's times, and blames what was really waited for" (
  draw: Draw,
  seed: u32,
) {
  paper = each(draw, Draw.busy(seed)).without_rings()
  slots = paper.shown_slots()
  var expected = List<List<Text>>(), written = 0
  for at, slot in slots {
    written = max(written, slot.ready)
    endings: List<Text> = if slot.ready == written {
      [""]
    } else {
      slots[..at]
        .filter(above => above.ready == written)
        .map(above => "; then c{above.command}, above")
    }

    expected.append(true_rows(slot, "", "{written} ", endings))
  }

  lines = report_on(paper.page(), paper.scripts(), paper.deadline).lines()
  rows = lines[1..lines.size - 1]
  expect rows.size == expected.size
  for at, row in rows {
    indent = row[..row.skip(0, " ")]
    expect expected[at].has(indent + row.words().list().join(" "))
  }
}

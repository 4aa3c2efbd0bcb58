import ./playback { Script, play, prints }

test "commands run together, and each portion waits only for those above it" {
  played =
    play("<[a][b]-[c]>", [("a", prints("A", 30)), ("b", prints("B", 10)), ("c", prints("C", 50))])
  expect played.written == [(0, "<"), (30, "A"), (30, "B"), (30, "-"), (50, "C"), (50, ">")]
  expect played.processes == ["0 start a", "0 start b", "0 start c"]
}

test "a page with no slots is done at once" {
  expect play("", []).written == []
  expect play("text", []).written == [(0, "text")]
}

test "a late command is stopped, and none of what it printed is shown" {
  script = Script { prints: [(10, "half"), (110, " and the rest")], exits_at: 120 }
  played = play("[within=100ms fallback=old a][b]", [("a", script), ("b", prints("B", 200))])
  expect played.written == [(100, "(old)"), (200, "B")]
  expect played.processes == ["0 start a", "0 start b", "100 stop a"]
}

test "a command that ends exactly at the deadline is late" {
  expect play("[within=100ms a]", [("a", prints("A", 99))]).written == [(99, "A")]
  expect play("[within=100ms a]", [("a", prints("A", 100))]).written == [(100, "(a)")]
}

test "no slot outlasts the page's deadline" {
  expect play("[within=1h a]", [("a", prints("A", 500))], deadline: 50).written == [(50, "(a)")]
}

test "a failure brings the fallback at once" {
  script = Script { prints: [(10, "all of it")], exits_at: 20, code: 1 }
  expect play("[a][a]", [("a", script)]).written == [(20, "(a)"), (20, "(a)")]
}

test "a shared command outlives its first slot, and is stopped with its last" {
  page = "[within=50ms a][within=200ms a]"
  in_time = play(page, [("a", prints("A", 100))])
  expect in_time.written == [(50, "(a)"), (100, "A")] and in_time.processes == ["0 start a"]
  expect play(page, [("a", prints("A", 300))]).processes == ["0 start a", "200 stop a"]
}

test "different arguments make different requests" {
  played = play("[a 1][a 2]", [("a 1", prints("one", 10)), ("a 2", prints("two", 10))])
  expect played.written == [(10, "one"), (10, "two")]
}

test "a nested fragment starts while its parent is still running" {
  parent = Script { prints: [(10, "<[b]"), (40, ">")], exits_at: 50 }
  played = play("[a]", [("a", parent), ("b", prints("B", 60))])
  expect played.processes == ["0 start a", "10 start b"] and played.written == [(70, "<B>")]
}

test "a nested fragment has only the time that its parent has left" {
  played = play("[within=100ms a]", [("a", prints("<[within=1h b]>", 80)), ("b", prints("B", 30))])
  expect played.written == [(100, "<(b)>")]
  expect played.processes == ["0 start a", "80 start b", "100 stop b"]
}

test "a nested fragment's own limit counts from when it's asked for" {
  played = play("[a]", [("a", prints("<[within=20ms b]>", 80)), ("b", prints("B", 30))])
  expect played.written == [(100, "<(b)>")]
}

test "a parent that fails takes its nested fragments with it" {
  parent = Script { prints: [(10, "<[b][c]>")], exits_at: 50, code: 1 }
  played = play("[a]", [("a", parent), ("b", prints("B", 10)), ("c", prints("C", 500))])
  expect played.written == [(50, "(a)")] and played.processes.last() == "50 stop c"
}

test "slots that share a parent each give its nested fragment their own time" {
  scripts: List<(Text, Script)> = [("a", prints("<[b]>", 10)), ("b", prints("B", 100))]
  played = play("[within=50ms a][a]", scripts)
  expect played.written == [(50, "<(b)>"), (110, "<B>")]
  expect played.processes == ["0 start a", "10 start b"]
}

test "a request that comes later shares a result, or a failure" {
  failing = Script { prints: [], exits_at: 10, code: 1 }
  played = play("[b][c][a]", [("a", prints("[b][c]", 50)), ("b", prints("B", 10)), ("c", failing)])
  expect played.written.last() == (50, "B(c)") and played.processes.size == 3
}

test "a command that was stopped is started again for a later request" {
  played = play("[within=20ms b][a]", [("a", prints("[b]", 50)), ("b", prints("B", 40))])
  expect played.written == [(20, "(b)"), (90, "B")]
  expect played.processes == ["0 start b", "0 start a", "20 stop b", "50 start b"]
}

test "a command carries on for a slot that's asked for just as its last one expires" {
  played = play("[within=50ms b][a]", [("a", prints("[b]", 50)), ("b", prints("B", 70))])
  expect played.written == [(50, "(b)"), (70, "B")] and played.processes.size == 2
}

test "a command carries on for a tag that has been printed, and has no slot yet" {
  scripts: List<(Text, Script)> = [
    ("a", prints("1[c]2[c]3[b]", 50)),
    ("b", prints("B", 70)),
    ("c", prints("", 1)),
  ]
  played = play("[within=50ms b][a]", scripts, steps: each(1, 2, 5))
  expect played.written.map(((_, text)) => text) == ["(b)", "123B"]
  expect played.processes.filter(line => line.ends_with(" b")) == ["0 start b"]
}

test "a stop that had to wait for the printed tags isn't forgotten" {
  scripts: List<(Text, Script)> = [
    ("a", prints("1[c]", 50)),
    ("b", prints("B", 500)),
    ("c", prints("C", 100)),
  ]
  played = play("[within=50ms b][a]", scripts, steps: 1)
  expect played.processes == ["0 start b", "0 start a", "51 start c", "54 stop b"]
}

test "a bad tag fails its fragment, and stops the command" {
  running = play("[a]", [("a", Script { prints: [(10, "<[../sh]>")], exits_at: 500 })])
  expect running.written == [(10, "(a)")] and running.processes.last() == "10 stop a"
  expect play("[a]", [("a", prints("<[b", 10))]).written == [(10, "(a)")]
}

test "fragments that multiply without end hold up neither the deadline nor their neighbors" {
  var scripts = List.filled_by(60, n => ("a {n}", prints("[a {n + 1}][a {n + 1}]", 1)))
  scripts.append([("b", prints("<[c]>", 2)), ("c", prints("C", 1))])
  all_levels = List.filled_by(60, n => "[a {n}]").join("")
  scripts.push(("a 60", prints("", 1)))
  played = play("[b]{all_levels}", scripts, deadline: 5)
  expect played.written[0] == (3, "<C>") and played.written[1].0 == 5
}

test "nor do they hold up a neighbor whose news came just before theirs, or just after" {
  var scripts = List.filled_by(60, n => ("a {n}", prints("[a {n + 1}][a {n + 1}]", 1)))
  scripts.append([("a 60", prints("", 1)), ("b", prints("B", 1))])
  all_levels = List.filled_by(61, n => "[a {n}]").join("")
  page = each("[b]{all_levels}", "{all_levels}[b]")
  slots = play(page, scripts, deadline: 5).assembly.board.slots
  expect slots.first_where(slot => slot.tag.request.command == "b")?.state == :fragment(1ms)
}

test "a fragment that includes itself is refused at once, and its command is stopped" {
  played = play("[a]!", [("a", Script { prints: [(10, "<[within=5ms a]>")], exits_at: 500 })])
  expect played.written == [(10, "(a)"), (10, "!")]
  expect played.processes == ["0 start a", "10 stop a"]
}

test "each fragment in a ring is refused, though their commands are shared" {
  ring: List<(Text, Script)> = [
    ("a", prints("A[b]", 10)),
    ("b", prints("B[c]", 20)),
    ("c", prints("C[a]", 30)),
  ]
  expect play("[a][b][c]", ring).written == [(30, "(a)"), (30, "(b)"), (30, "(c)")]
  expect play("[a]", ring).written == [(60, "(a)")]
}

test "forty stories in a ring are refused, though each includes the next two" {
  ring = List.filled_by(40, n => ("s {n}", prints("[s {(n + 1) % 40}][s {(n + 2) % 40}]", 1)))
  played = play(List.filled_by(40, n => "[s {n}]").join(""), ring, deadline: 10)
  expect played.written == List.filled(40, (1, "(s)"))
}

test "a fragment that only leads to a ring is shown" {
  played =
    play("[a]", [("a", prints("<[b]>", 10)), ("b", prints("B[c]", 10)), ("c", prints("C[b]", 10))])
  expect played.written == [(30, "<(b)>")]
}

test "reaching one fragment by two ways, or one command with new arguments, isn't a ring" {
  diamond =
    play("[a]", [("a", prints("[b][c]", 10)), ("b", prints("B[c]", 10)), ("c", prints("C", 10))])
  expect diamond.written == [(20, "BCC")]
  expect play("[a 2]", [("a 2", prints("2[a 1]", 10)), ("a 1", prints("1", 10))]).written
    == [(20, "21")]
}

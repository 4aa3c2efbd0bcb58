import ./playback { Script, play, prints }

test "commands run together, and each portion waits only for those above it" {
  played =
    play("<[a][b]-[c]>", [("a", prints("A", 30)), ("b", prints("B", 10)), ("c", prints("C", 50))])
  expect played.written == [(0, "<"), (30, "A"), (30, "B"), (30, "-"), (50, "C"), (50, ">")]
  expect played.processes == ["0 start a", "0 start b", "0 start c"]
}

test "a page with no slots is done at once" {
  expect play("", []).written == []
  expect play("text", []).written == [(0, "text")]
}

test "a late command is stopped, and none of what it printed is shown" {
  script = Script { prints: [(10, "half"), (110, " and the rest")], exits_at: 120 }
  played = play("[within=100ms fallback=old a][b]", [("a", script), ("b", prints("B", 200))])
  expect played.written == [(100, "(old)"), (200, "B")]
  expect played.processes == ["0 start a", "0 start b", "100 stop a"]
}

test "a command that ends exactly at the deadline is late" {
  expect play("[within=100ms a]", [("a", prints("A", 99))]).written == [(99, "A")]
  expect play("[within=100ms a]", [("a", prints("A", 100))]).written == [(100, "(a)")]
}

test "no slot outlasts the page's deadline" {
  expect play("[within=1h a]", [("a", prints("A", 500))], deadline: 50).written == [(50, "(a)")]
}

test "a failure brings the fallback at once" {
  script = Script { prints: [(10, "all of it")], exits_at: 20, code: 1 }
  expect play("[a][a]", [("a", script)]).written == [(20, "(a)"), (20, "(a)")]
}

test "a shared command outlives its first slot, and is stopped with its last" {
  page = "[within=50ms a][within=200ms a]"
  in_time = play(page, [("a", prints("A", 100))])
  expect in_time.written == [(50, "(a)"), (100, "A")] and in_time.processes == ["0 start a"]
  expect play(page, [("a", prints("A", 300))]).processes == ["0 start a", "200 stop a"]
}

test "different arguments make different requests" {
  played = play("[a 1][a 2]", [("a 1", prints("one", 10)), ("a 2", prints("two", 10))])
  expect played.written == [(10, "one"), (10, "two")]
}

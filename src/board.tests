import ./tags

fn tag(text: Str) -> Frozen<Tag> { Frozen.of(tags.parse(" {text}")) }

test "identical requests share a run, and each slot has its own deadline" {
  var board = Board.new(1s)
  for text in ["within=100ms story 7", "within=1h story '7'", "story 8"] {
    _ = board.open(tag(text))
  }

  expect board.slots.map(slot => (Int(slot.run), slot.deadline)) == [(0, 100ms), (0, 1s), (1, 1s)]
}

test "a run is stopped only after its last slot has gone, and is then no longer shared" {
  var board = Board.new(1s)
  first = board.open(tag("scores"))
  second = board.open(tag("scores"))
  run = board.slots[first].run

  board.fall_back(first, :late, 100ms)
  expect not board.stop_if_unwanted(run)
  board.fall_back(second, :late, 200ms)
  expect board.stop_if_unwanted(run)

  third = board.open(tag("scores"))
  expect board.slots[third].run != run
}

test "a fragment is complete only for the slots whose deadlines it beat" {
  var board = Board.new(1s)
  short = board.open(tag("within=100ms scores"))
  long = board.open(tag("scores"))
  expect not board.complete(long, 50ms)

  board.succeed(board.slots[long].run, 100ms)
  expect not board.complete(short, 100ms)
  expect board.complete(long, 100ms)
}

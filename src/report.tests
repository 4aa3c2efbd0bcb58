import ./playback { Script, play, prints }

fn report_on(page: Str, scripts: [(Text, Script)]) -> Text {
  played = play(page, scripts)
  text(played.assembly, played.written.map(((at, _)) => at * 1ms))
}

test "each portion is traced to its command, a slot inside it, or a portion above" {
  expect report_on("<h1>\n[news]\n[within=50ms scores]<hr>", [
    ("news", prints("[story 1][story 2]", 10)),
    ("story 1", prints("[photo]", 20)),
    ("story 2", prints("[scores]", 60)),
    ("photo", prints("", 100)),
    ("scores", prints("", 55)),
  ]) == """
    portion     holds     asked  started  deadline  ready  written  held up by
    "<h1>"      text                                    0        0  nothing
    news        fragment      0        0      1000    130      130  photo, inside it
      story 1   fragment     10       10      1000    130           photo, inside it
        photo   fragment     30       30      1000    130           its command
      story 2   fragment     10       10      1000    125           scores, inside it
        scores  fragment     70       70      1000    125           its command
    scores      fallback      0        0        50     50      130  its command, which was late; then news, above
    "<hr>"      text                                    0      130  news, above
    Times are in milliseconds. The page took 130, and had 6 commands for 6 slots.
    """
}

test "a nested slot isn't blamed if its parent's own command took longer" {
  parent = Script { prints: [(10, "[b]")], exits_at: 90 }
  expect not report_on("[a]", [("a", parent), ("b", prints("", 10))]).contains("inside it")
}

test "a result that was already there isn't blamed" {
  lines = report_on("[b][c][a]", [
    ("a", prints("[b]", 50)),
    ("b", prints("[c]", 10)),
    ("c", prints("", 5)),
  ])
  expect lines.count("a shared command, which had already finished") == 3
  expect not lines.contains("inside it")
}

test "a refusal names its ring, and a failure its cause" {
  lines = report_on("[a][d][e]", [
    ("a", prints("[b]", 1)),
    ("b", prints("[c]", 1)),
    ("c", prints("[a]", 1)),
    ("d", Script { prints: [], exits_at: 9, code: 7 }),
    ("e", prints("\n[]", 9)),
  ])

  expect lines.contains("including itself: a > b > c > a\n")
  expect lines.contains("its command, which exited with 7\n")
  expect lines.contains("which printed a bad tag on line 2: the tag names no command\n")
}

test "a slow reader is told apart from a slow command" {
  played = play("[a]", [("a", prints("A", 20))])
  expect text(played.assembly, [520ms]).contains("its command; then 500 ms of writing\n")
}

test "a request can't put control characters in the report" {
  request = "a '\u{1b}c'"
  expect not report_on("[{request}]", [(request, prints("", 1))]).contains("\u{1b}")
}

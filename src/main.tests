// These tests run the real main on a simulated machine, with scripted commands.
import exec { Script, ScriptStep }
import sim
import tasks
import unix { SignalKind }
import server/scenarios { CommandResult, read_file, run_command, start_command }
import ./model { Draw }
import ./playback { with_tags }

with scenarios

fn with_page(page: Str, scene: fn()) {
  text = with_tags(page)
  scenarios.run(
    main,
    autostart: false,
    files: [
      ("site/page.html", text),
      ("site/fallbacks/weather", "no weather"),
      ("site/fallbacks/scores", "no scores"),
      ("site/fallbacks/c0", "(c0)"),
      ("site/fallbacks/c1", "(c1)"),
      ("site/fallbacks/c2", "(c2)"),
      ("site/fallbacks/c3", "(c3)"),
    ],
    () => {
      Exec.only_scripts = true
      scene()
    },
  )
}

fn fragment(name: Str, steps: List<ScriptStep>, code: Int = 0) {
  Exec.register("./fragments/{name}", Script { steps, code })
}

test "the page is written from the top as its parts are settled" {
  with_page("top [weather] middle [within=500ms scores] end", () => {
    fragment("weather", [:stdout("sun"), :sleep(200ms), :stdout("ny")])
    fragment("scores", [:stdout("2 -"), :sleep(1h)])
    process = start_command("site")
    _ = tasks.sleep(190ms)
    expect process.stdout() == "top "
    _ = tasks.sleep(300ms)
    expect process.stdout() == "top sunny middle "
    expect process.wait_for_exit(20ms) == 0
    expect process.stdout() == "top sunny middle no scores end"
    expect Exec.signals.has(:term)
  })
}

test "the page has two seconds, unless --deadline says otherwise" {
  sim.set_max_delay(0ms)
  (options, deadline) = each(("", 2s), ("--deadline 50ms", 50ms), ("--deadline 1m", 1m))
  with_page("[within=1h weather]", () => {
    fragment("weather", [:sleep(1h)])
    process = start_command("site {options}")
    _ = tasks.sleep(deadline - 1ms)
    expect process.stdout() == ""
    expect process.wait_for_exit(2ms) == 0 and process.stdout() == "no weather"
  })
}

// The runner starts and stops only a few in each round, and these give it no news to wake it.
test "many slow, silent commands all start at once, and all stop at their deadline" {
  sim.set_max_delay(0ms)
  count = each(16, 17, 100)
  with_page(List.filled_by(count, n => "[within=500ms weather {n}]").join("") + "[scores]", () => {
    Exec.register("./fragments/weather", Script { steps: [:sleep(1h)], ignores_signals: true })
    fragment("scores", [:sleep(1h)])
    process = start_command("site")
    _ = tasks.sleep(1ms)
    expect Exec.calls.size == count + 1
    _ = tasks.sleep(498ms)
    expect Exec.signals.is_empty()
    _ = tasks.sleep(2ms)
    expect Exec.signals.count(signal => signal is :term) == count
    expect process.wait_for_exit(2s) == 0
  })
}

test "commands wait their turn if there are too few file descriptors, and none is lost" {
  sim.set_max_delay(0ms)
  with_page(List.filled_by(25, n => "[weather {n}]").join(""), () => {
    Process.resource_limit.answer_next(:ok(104, 104))  // This leaves room for ten.
    fragment("weather", [:sleep(100ms), :stdout(".")])
    process = start_command("site")
    _ = tasks.sleep(99ms)
    expect Exec.calls.size == 10
    _ = tasks.sleep(2ms)
    expect Exec.calls.size == 20
    expect process.wait_for_exit(200ms) == 0 and process.stdout() == ".".repeat(25)
  })
}

test "the page comes out even if the limit on file descriptors can't be read" {
  with_page("[weather]", () => {
    Process.resource_limit.answer_next(:failed(:other))
    fragment("weather", [:stdout("sunny")])
    expect run_command("site").stdout == "sunny"
  })
}

// Each of these tags takes the Assembly a step, so they need several rounds with no news between.
test "a fragment with very many slots is written as soon as it's complete" {
  sim.set_max_delay(0ms)
  with_page(List.filled(60, "[news]").join(""), () => {
    fragment("news", [:sleep(100ms), :stdout(with_tags("[weather]").repeat(100))])
    fragment("weather", [:stdout(".")])
    process = start_command("site")
    expect process.wait_for_exit(101ms) == 0 and process.stdout() == ".".repeat(6000)
  })
}

test "identical requests start one process" {
  with_page("[weather 'New York'] [weather New\\ York]", () => {
    fragment("weather", [:stdout("snow")])
    expect run_command("site").stdout == "snow snow"
    expect Exec.calls == [["./fragments/weather", "New York"]]
  })
}

test "a command that fails or is missing gives way to its fallback" {
  with_page("[weather] [scores]", () => {
    fragment("weather", [:stdout("sunny")], code: 1)
    result = run_command("site")
    expect result.stdout == "no weather no scores" and result.exit_code == 0
  })
}

test "a missing fallback leaves its slot empty, and the exit code says so" {
  with_page("a[news]b[news]c", () => {
    result = run_command("site")
    expect result.stdout == "abc" and result.exit_code == 1
    expect result.stderr.count("a slot was left empty") == 1
  })
}

test "a mistake in the page or the options stops everything before it starts" {
  with_page("[weather]\n[within=soon scores]", () => {
    expect run_command("site") == CommandResult {
      exit_code: 2,
      stderr: "frontpage: page.html, line 2: within= takes a time above zero, such as 300ms\n",
    }

    expect run_command("elsewhere").exit_code == 2
    expect run_command("site --deadline 0s").stderr.contains("has to be above zero")
    expect Exec.calls.is_empty()
  })
}

test "if the reader goes away, the commands are stopped" {
  sim.set_max_delay(0ms)
  with_page("[weather][scores]", () => {
    fragment("weather", [:sleep(100ms), :stdout("sunny")])
    fragment("scores", [:sleep(1h)])
    process = start_command("site")
    process.close_output()
    expect process.wait_for_exit(110ms) == 3 and Exec.signals.has(:term)
  })
}

test "the report goes to standard error, or to the file that's named" {
  with_page("[scores]", () => {
    cause = "its command, which couldn't start: no such file or folder\n"
    expect run_command("site").stderr.contains(cause)
    expect run_command("site --report times") == CommandResult { stdout: "no scores" }
    expect read_file("times") is some(saved) and saved.contains(cause)
  })
}

test "the report has the times at which things really happened" {
  sim.set_max_delay(0ms)
  with_page("[news][within=150ms scores]", () => {
    fragment("news", [:sleep(100ms), :stdout(with_tags("[weather]")), :sleep(20ms)])
    fragment("weather", [:sleep(200ms)])
    fragment("scores", [:sleep(1h)])
    expect run_command("site").stderr == """
      portion    holds     asked  started  deadline  ready  written  held up by
      news       fragment      0        0      2000    300      300  weather, inside it
        weather  fragment    100      100      2000    300           its command
      scores     fallback      0        0       150    150      300  its command, which was late; then news, above
      Times are in milliseconds. The page took 300, and had 3 commands for 3 slots.

      """
  })
}

test "an exit is timed from when it's seen, and not from the loop's last round" {
  with_page("[weather]", () => {
    fragment("weather", [:sleep(100ms)])
    expect run_command("site").stderr.contains("  its command\n")
  })
}

test "the report never overwrites an input, and the exit code says if it was lost" {
  with_page("text", () => {
    input = each("page.html", "fragments/weather", "fallbacks/scores")
    expect run_command("site --report site/{input}").exit_code == 2
    lost = run_command("site --report nowhere/times")
    expect lost.stdout == "text" and lost.exit_code == 3
  })
}

test "slots that expire before their commands can be started are reported as such" {
  with_page(List.filled_by(40, n => "[within=1ms weather {n}]").join(""), () => {
    fragment("weather", [:sleep(1h)])
    result = run_command("site")
    expect result.stdout == "no weather".repeat(40)
    expect Exec.calls.size < 40
    expect result.stderr.count("still waiting to start") == 40 - Exec.calls.size
  })
}

test "a command is stopped at the first byte past --max-output" {
  with_page("[weather] [scores]", () => {
    fragment("weather", [:stdout("sun"), :sleep(10ms), :stdout("ny")])
    fragment("scores", [:stdout("2 - "), :sleep(10ms), :stdout("10"), :sleep(1h)])
    process = start_command("site --deadline 1h --max-output 5")
    expect process.wait_for_exit(1s) == 0 and process.stdout() == "sunny no scores"
    expect process.stderr().contains("printed more than --max-output") and Exec.signals.has(:term)
  })
}

test "a signal stops the commands, and nothing more is written" {
  with_page("top [weather] end", () => {
    fragment("weather", [:stdout("sun"), :sleep(1h)])
    process = start_command("site")
    _ = tasks.sleep(100ms)
    (signal, exit_code) = each((SignalKind.term, 143), (SignalKind.int, 130), (SignalKind.hup, 129))
    process.signal(signal)
    expect process.wait_for_exit(100ms) == exit_code
    expect process.stdout() == "top " and Exec.signals.has(:term)
  })
}

test "a command that ignores SIGTERM is killed 250 ms later, and the page doesn't wait for that" {
  sim.set_max_delay(0ms)
  with_page("[within=100ms weather]", () => {
    Exec.register("./fragments/weather", Script { steps: [:sleep(1h)], ignores_signals: true })
    process = start_command("site")
    _ = tasks.sleep(101ms)
    expect process.stdout() == "no weather" and Exec.signals.has(:term)
    expect process.wait_for_exit(248ms) is none and not Exec.signals.has(:kill)
    _ = tasks.sleep(3ms)  // The kill comes in the millisecond after the 250 are over.
    expect Exec.signals.has(:kill)
    expect process.wait_for_exit(10ms) == 0
  })
}

test "whenever commands hang, die or fail, each slot is whole or its fallback" {
  with_page("[news]|[weather]", () => {
    fragment("news", [:stdout("top "), :stdout(with_tags("[weather] [scores]")), :stdout(" end")])
    fragment("weather", [:stdout("sun"), :sleep(100ms), :stdout("ny")])
    fragment("scores", [:stdout("2 - "), :stdout("1")])
    result = simulate(() => run_command("site"))

    match result.exit_code {
      0 => expect whole_pages([]).has(result.stdout)
      1 => expect whole_pages([""]).has(result.stdout)
      2 => expect result.stdout == ""  // The page couldn't be read.
      // The simulation failed a write, or sent the program SIGKILL or SIGTERM.
      3 | 137 | 143 => expect whole_pages([""]).any(page => page.starts_with(result.stdout))
      else => panic("it exited with {result.exit_code}")
    }
  })
}

// The pages that the test above may get. `holes` has the empty text if a fallback may be missing.
fn whole_pages(holes: List<Text>) -> List<Text> {
  weathers = holes + ["sunny", "no weather"]
  var news = copy holes
  for weather in weathers {
    for scores in holes + ["2 - 1", "no scores"] { news.push("top {weather} {scores} end") }
  }

  news.flat_map(first => weathers.map(second => "{first}|{second}"))
}

test "what's written, started and stopped matches the model, to the millisecond" (
  draw: Draw,
  seed: u32,
) {
  sim.set_max_delay(0ms)
  paper = each(draw, Draw.busy(seed)).without_rings().without_ties()
  expected = paper.modeled()
  with_page(paper.page(), () => {
    for (name, script) in paper.scripts() { fragment(name, steps_of(script), script.code) }
    began = Clock.monotonic()
    process = start_command("site --deadline {paper.deadline}ms")

    // Nothing is ever undone, so it's enough to look just before and just after each event.
    events = expected.written.map(((at, _)) => at) + expected.processes.map(line => time_of(line))
    for now in events.flat_map(at => [at - 1, at + 1]).filter(at => at > 0).sorted() {
      _ = tasks.sleep(began + now * 1ms - Clock.monotonic())
      expect process.stdout()
        == expected.written.filter(((at, _)) => at < now).map(((_, text)) => text).join("")

      // The fake doesn't say which process got a signal, but the wrong one would spoil the page.
      so_far = expected.processes.filter(line => time_of(line) < now)
      expect Exec.signals.count(signal => signal is :term)
        == so_far.count(line => line.contains(" stop "))
      expect Exec.calls.map(words => words[0].trim_prefix("./fragments/")).sorted()
        == so_far.filter_map(line => line.cut_text(" start ").1).sorted()
    }

    expect process.wait_for_exit(1ms) == 0
  })
}

fn steps_of(script: playback.Script) -> List<ScriptStep> {
  var steps = List<ScriptStep>(), now = 0
  for (at, text) in script.prints {
    steps.append([:sleep((at - now) * 1ms), :stdout(with_tags(text))])
    now = at
  }

  steps.push(:sleep((script.exits_at - now) * 1ms))
  steps
}

// The lines of a Playback's `processes` are such as "100 stop scores".
fn time_of(line: Str) -> Int {
  line.cut(' ').0.to_int() else panic("a line begins with its time")
}

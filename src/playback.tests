// Plays a page and some scripted commands through an Assembly, a millisecond at a time.
import ./assembly { Assembly }
import ./board { RunId }
import ./scanner

// In pages and scripts, [scores] is short for a tag.
pub fn with_tags(text: Str) -> Text { text.replace("[", "<!--#fragment ").replace("]", " -->") }

// The times are milliseconds from the command's start.
pub data Script { prints: List<(Int, Text)>, exits_at: Int, code: Int = 0 }

pub fn prints(text: Str, at: Int) -> Script { Script { prints: [(at, text)], exits_at: at } }

// `written` has each portion and its time, with a fallback as (name). `processes` has lines such as
// "0 start scores" and "100 stop scores".
pub data Playback {
  assembly: Assembly,
  written: List<(Int, Text)> = [],
  processes: List<Text> = [],
}

data Process { run: RunId, started: Int, script: Script }

// `steps` is how much of `catch_up` fits in a millisecond.
pub fn play(
  page: Str,
  scripts: [(Text, Script)],
  deadline: Int = 1000,
  steps: Int = 10_000,
) -> Playback {
  var playback = Playback {
    assembly: Assembly.new(scanner.scan_all(with_tags(page)), deadline * 1ms),
  }

  var processes = List<Process>()
  for now in 0..=deadline {
    edit assembly = playback.assembly
    assembly.advance(now * 1ms)
    for process in processes { deliver(process, now, edit assembly) }
    assembly.catch_up(steps)

    while assembly.next_portion() is some(portion) {
      playback.written.push(
        (
          now,
          portion
            .map(content => match content {
              :bytes(bytes) => bytes.value.utf8_lossy()
              :fallback(name) => "({name})"
            })
            .join(""),
        )
      )
    }

    while assembly.next_to_stop() is some(run) {
      playback.processes.push("{now} stop {assembly.board.runs[run].request.text()}")
    }

    while assembly.next_to_start() is some(run) {
      request = assembly.board.runs[run].request.text()
      (_, script) = scripts.first_where(((name, _)) => name == request) else panic("no script")
      processes.push(Process { run, started: now, script })
      playback.processes.push("{now} start {request}")
    }

    if assembly.is_done() { return playback }
  }

  panic("the page missed its deadline")
}

// A process that was stopped carries on here, like one that ignores its signal.
fn deliver(process: Process, now: Int, edit assembly: Assembly) {
  Process { run, started, script } = process
  for (at, text) in script.prints {
    if started + at == now { assembly.record_output(run, with_tags(text)) }
  }

  if started + script.exits_at != now { return }
  if script.code == 0 {
    assembly.record_success(run)
  } else {
    assembly.record_failure(run, :ended(:exited(script.code)))
  }
}

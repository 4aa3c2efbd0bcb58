// The event loop, which runs the commands that an Assembly asks for and tells it what they do.
import children { Children }
import exec
import tasks
import ./assembly { Assembly, Portion }
import ./board { RunId }
import ./site { Site }

// How long a command has to clean up, between SIGTERM and SIGKILL.
const grace = 250ms

// A start takes a millisecond or so, and deadlines have to be kept while thousands are waiting.
const starts_per_round = 16

// This many steps of an Assembly take about a millisecond too.
const steps_per_round = 10_000

// Passes each portion to `send` as it's settled, until the page is done or the task is canceled.
// Every command has ended when this returns.
pub fn run(edit assembly: Assembly, site: Site, began: MonotonicTime, send: fn(take Portion)) {
  var commands = Children<RunId>.new(max_queued_bytes: 0)
  loop {
    assembly.advance(Clock.monotonic() - began)
    record_news(edit assembly, edit commands)
    assembly.catch_up(steps_per_round)
    while assembly.next_portion() is some(portion) { send(portion) }

    // The portions are written during this yield, before any time is spent on processes.
    if not tasks.yield_now() or assembly.is_done() { break }

    while assembly.next_to_stop() is some(run) { commands.stop(run) }
    has_more_to_start = start_some(edit assembly, edit commands, site)
    until = if has_more_to_start { 0s } else { assembly.next_deadline() }
    tasks.limit_waits(until - (Clock.monotonic() - began), () => commands.wait())
  }

  commands.stop_all()
}

fn record_news(edit assembly: Assembly, edit commands: Children<RunId>) {
  while commands.next() is some(event) {
    match take event {
      :output(run, chunk) => assembly.record_output(run, chunk)
      :exited(run, result) => {
        if result.status is not :exited(0) {
          assembly.record_failure(run, :ended(result.status))
        } else if not result.complete {
          assembly.record_failure(run, :left_processes)
        } else {
          assembly.record_success(run)
        }
      }
      :error(_, _) | :writable(_) => panic("only a command's output is a pipe")
    }
  }
}

// Returns true if there may be more to start.
fn start_some(edit assembly: Assembly, edit commands: Children<RunId>, site: Site) -> Bool {
  var runs = List<RunId>()
  while runs.size < starts_per_round and assembly.next_to_start() is some(run) { runs.push(run) }

  requests = runs.map(run => assembly.board.runs[run].request)
  results = tasks.map(requests, request => site.start(request))
  for at, started in take results {
    if not commands.add(runs[at], started, stop: exec.StopOptions { grace }) {
      panic("a run is only started once")
    }
  }

  runs.size == starts_per_round
}

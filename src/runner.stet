// The event loop, which runs the commands that an Assembly asks for and tells it what they do.
import children { Children }
import exec
import tasks
import unix
import ./assembly { Assembly, Portion }
import ./board { RunId }
import ./site { Site }

// How long a command has to clean up, between SIGTERM and SIGKILL.
const grace = 250ms

// Starting or stopping a process can take a millisecond. While thousands are waiting for that,
// deadlines still have to be kept and portions written.
const processes_per_round = 16

// This many steps of an Assembly take about a millisecond too.
const steps_per_round = 10_000

// A command that's running takes this many file descriptors, and two more while it starts.
const descriptors_per_command = 4

// These are for the commands that are starting, the program's own streams and reading a fallback.
const spare_descriptors = 2 * processes_per_round + 32

// Linux's default limit, for when a sandbox won't tell the real one.
const usual_descriptors = 1024

// If the commands took every descriptor, no fallback could be read. So any more have to wait.
fn max_commands() -> Int {
  limit = if Process.resource_limit(:files) is :ok(soft, _) { soft } else { usual_descriptors }
  max((limit - spare_descriptors) / descriptors_per_command, 1)
}

// Passes each portion to `send` as it's settled, until the page is done or the task is canceled.
// Every command has ended when this returns.
pub fn run(edit assembly: Assembly, site: Site, began: MonotonicTime, send: fn(take Portion)) {
  var commands = Children<RunId>.new(max_queued_bytes: 0), to_stop = Deque<RunId>()

  // How many more commands may start. One that's being stopped keeps its place until it has exited.
  var room = max_commands()
  loop {
    assembly.advance(Clock.monotonic() - began)
    record_news(edit assembly, edit commands, edit room)
    assembly.catch_up(steps_per_round)
    while assembly.next_portion() is some(portion) { send(portion) }

    // The portions are written during this yield, before any time is spent on processes.
    if not tasks.yield_now() { break }

    while assembly.next_to_stop() is some(run) { to_stop.push_back(run) }
    stop_some(edit to_stop, edit commands)
    if assembly.is_done() and to_stop.is_empty() { break }

    is_busy = start_some(edit assembly, edit commands, edit room, site) or not to_stop.is_empty()
    until = if is_busy { 0s } else { assembly.next_deadline() }
    tasks.limit_waits(until - (Clock.monotonic() - began), () => commands.wait())
  }

  commands.stop_all()
}

fn record_news(edit assembly: Assembly, edit commands: Children<RunId>, edit room: Int) {
  while commands.next() is some(event) {
    match take event {
      :output(run, chunk) => assembly.record_output(run, chunk)
      :exited(run, result) => {
        room += 1
        if result.status is not :exited(0) {
          assembly.record_failure(run, :ended(result.status))
        } else if not result.complete {
          assembly.record_failure(run, :left_processes)
        } else {
          assembly.record_success(run)
        }
      }
      :error(_, _) | :writable(_) => panic("only a command's output is a pipe")
    }
  }
}

fn stop_some(edit to_stop: Deque<RunId>, edit commands: Children<RunId>) {
  for _ in 0..processes_per_round {
    run = to_stop.pop_front() else return
    commands.stop(run)
  }
}

// Returns true if there may be more to start.
fn start_some(
  edit assembly: Assembly,
  edit commands: Children<RunId>,
  edit room: Int,
  site: Site,
) -> Bool {
  var runs = List<RunId>()
  while room > 0 and runs.size < processes_per_round and assembly.next_to_start() is some(run) {
    runs.push(run)
    room -= 1
  }

  requests = runs.map(run => assembly.board.runs[run].request)
  results = tasks.map(requests, request => site.start(request))
  for at, started in take results {
    if not commands.add(runs[at], started, stop: exec.StopOptions { grace }) {
      panic("a run is only started once")
    }
  }

  runs.size == processes_per_round
}

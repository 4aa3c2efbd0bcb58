// Writes the page to standard output. It has a task of its own, so a slow reader can't make a
// command miss its deadline.
import io
import tasks
import ./assembly { Portion }
import ./site { Site }
import ./tags { Name }

// A portion is written about this much at a time, whatever the sizes of its pieces.
const write_bytes = 64 << 10

pub type Writer {
  site: Site,
  began: MonotonicTime,
  // When each portion had been written.
  pub readonly times: List<Duration> = [],
  // Each fallback is read once, so it's the same in every slot.
  fallbacks: Map<Name, List<u8>> = Map(),
  pub readonly missed_a_fallback: Bool = false,
}

pub fn Writer.new(site: Site, began: MonotonicTime) -> Writer { Writer { site, began } }

pub fn Writer.write(edit self, portion: Portion) {
  var pending = List<u8>()
  for content in portion {
    match content {
      :bytes(bytes) => add(edit pending, bytes.value)
      :fallback(name) => {
        if not @fallbacks.has(name) { @load_fallback(name) }
        add(edit pending, @fallbacks[name])
      }
    }
  }

  if not pending.is_empty() { io.write_stdout(pending) }
  @times.push(Clock.monotonic() - @began)
}

fn add(edit pending: List<u8>, bytes: [u8]) {
  for chunk in bytes.chunks(write_bytes) {
    pending.extend(chunk)
    if pending.size < write_bytes { continue }
    io.write_stdout(pending)
    pending.clear()

    // A write to a file never waits, and the commands need a turn. After a cancel, the next write
    // fails.
    _ = tasks.yield_now()
  }
}

// A page with a hole is better than no page, so this carries on without a fallback it can't read.
fn Writer.load_fallback(edit self, name: Name) {
  @fallbacks[name] = @site.read_fallback(name) catch e {
    if e.reason is :canceled { fail e }
    Log.line("frontpage: a slot was left empty: {e}")
    @missed_a_fallback = true
    []
  }
}

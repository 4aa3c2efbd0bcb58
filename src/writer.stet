// Writes the page to standard output. It has a task of its own, so a slow reader can't make a
// command miss its deadline.
import io
import ./assembly { Portion }
import ./site { Site }
import ./tags { Name }

// Small pieces of a portion are gathered into writes of about this size.
const write_bytes = 64 << 10

pub type Writer {
  site: Site,
  began: MonotonicTime,
  // When each portion had been written.
  pub readonly times: List<Duration> = [],
  // Each fallback is read once, so it's the same in every slot.
  fallbacks: Map<Name, List<u8>> = Map(),
  pub readonly missed_a_fallback: Bool = false,
}

pub fn Writer.new(site: Site, began: MonotonicTime) -> Writer { Writer { site, began } }

pub fn Writer.write(edit self, portion: Portion) {
  var pending = List<u8>()
  for content in portion {
    match content {
      :bytes(bytes) => pending.extend(bytes.value)
      :fallback(name) => {
        if not @fallbacks.has(name) { @load_fallback(name) }
        pending.extend(@fallbacks[name])
      }
    }

    if pending.size >= write_bytes {
      io.write_stdout(pending)
      pending.clear()
    }
  }

  if not pending.is_empty() { io.write_stdout(pending) }
  @times.push(Clock.monotonic() - @began)
}

// A page with a hole is better than no page, so this carries on without a fallback it can't read.
fn Writer.load_fallback(edit self, name: Name) {
  @fallbacks[name] = @site.read_fallback(name) catch e {
    if e.reason is :canceled { fail e }
    Log.line("frontpage: a slot was left empty: {e}")
    @missed_a_fallback = true
    []
  }
}

// Writes the page to standard output. It has a task of its own, so a slow reader can't make a
// command miss its deadline.
import io
import tasks
import ./assembly { Content, Portion }
import ./site { Site }
import ./tags { Name }

// A portion is written about this much at a time, whatever the sizes of its pieces.
const write_bytes = 64 << 10

pub type Writer {
  site: Site,
  began: MonotonicTime,
  // When each portion had been written.
  pub readonly times: List<Duration> = [],
  // Each fallback is read once, so it's the same in every slot.
  fallbacks: Map<Name, List<u8>> = Map(),
  pub readonly missed_a_fallback: Bool = false,
}

pub fn Writer.new(site: Site, began: MonotonicTime) -> Writer { Writer { site, began } }

spec fn bytes_of(content: Content, fallbacks: Map<Name, List<u8>>) -> [u8] {
  match content {
    :bytes(bytes) => bytes.value
    :fallback(name) => fallbacks.get(name) else []
  }
}

pub fn Writer.write(edit self, portion: Portion) {
  // It prints all of the portion, in order, and nothing else.
  claim if succeeds {
    io.printed() == portion.flat_map(content => bytes_of(content, @fallbacks))
  }

  claim if succeeds {
    every content in portion {
      if content is :fallback(name) { @fallbacks.has(name) }
    }
  }

  // A fallback never changes once it's read.
  claim every name, bytes in old @fallbacks { @fallbacks.get(name) == bytes }

  for at, content in portion {
    invariant every name, bytes in old @fallbacks { @fallbacks.get(name) == bytes }
    invariant every done in portion[..at] {
      if done is :fallback(name) { @fallbacks.has(name) }
    }

    if content is :fallback(name) and not @fallbacks.has(name) { @load_fallback(name) }
  }

  var pending = List<u8>()
  for at, content in portion {
    invariant io.printed() is some(out)
      and out + pending == portion[..at].flat_map(done => bytes_of(done, @fallbacks))

    match content {
      :bytes(bytes) => add(edit pending, bytes.value)
      :fallback(name) => add(edit pending, @fallbacks[name])
    }
  }

  if not pending.is_empty() { io.write_stdout(pending) }
  @times.push(Clock.monotonic() - @began)
}

fn add(edit pending: List<u8>, bytes: [u8]) {
  claim if succeeds {
    io.printed() is some(out) and out + pending == old pending + bytes
  }

  for chunk in bytes.chunks(write_bytes) {
    invariant io.printed() is some(out)
      and out + pending + _rest.remaining().flat_map(left => left) == old pending + bytes

    pending.extend(chunk)
    if pending.size < write_bytes { continue }
    io.write_stdout(pending)
    pending.clear()

    // A write to a file never waits, and the commands need a turn. After a cancel, the next write
    // fails.
    _ = tasks.yield_now()
  }
}

// A page with a hole is better than no page, so this carries on without a fallback it can't read.
fn Writer.load_fallback(edit self, name: Name) {
  // It's what was read from the file of that name, or else nothing, and the exit code says so.
  claim if succeeds {
    @fallbacks.get(name) is some(bytes)
      and ((any Site.read_fallback(_, asked) returned contents {
        asked == name and contents == bytes
      }) or (bytes.is_empty() and @missed_a_fallback and Site.read_fallback failed _))
  }

  @fallbacks[name] = @site.read_fallback(name) catch e {
    if e.reason is :canceled { fail e }
    Log.line("frontpage: a slot was left empty: {e}")
    @missed_a_fallback = true
    []
  }
}

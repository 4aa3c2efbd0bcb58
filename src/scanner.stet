// Splits a page or a command's output into text and tags. It takes the bytes as they arrive, so
// that a fragment can be started while the command that asked for it is still running.
import ./tags { Mistake, Tag }

const opener = "<!--#fragment"
const closer = "-->"

// Many slots may show one command's output, so they share its parts. `inside` is what was between a
// tag's opener and its closer.
pub type Part = text(Frozen<List<u8>>) | tag(Frozen<Tag>, inside: ProofOnly<List<u8>>)

spec fn source_of(part: Part) -> [u8] {
  match part {
    :text(bytes) => bytes.value
    :tag(_, inside) => opener.bytes + inside + closer.bytes
  }
}

// The bytes that some parts were made from.
pub spec fn source(parts: [Part]) -> [u8] { parts.flat_map(part => source_of(part)) }

pub data BadTag { line: Int, mistake: Mistake }

pub type Scanner {
  pub readonly bytes_added: Int = 0,
  // The bytes that aren't in a part yet, and the line that they begin on.
  rest: List<u8> = [],
  line: Int = 1,
  // If this is true, `rest` begins just after an opener.
  is_in_tag: Bool = false,
  // The next marker doesn't begin before this position in `rest`, so nothing is searched twice.
  searched: Int = 0,
}
  claim 0 <= @searched <= @rest.size
  claim every at in 0..@searched { not can_begin(@rest, next_marker(@is_in_tag), at) }
  claim lacks(@rest, next_marker(@is_in_tag))

spec fn next_marker(is_in_tag: Bool) -> [u8] {
  if is_in_tag { closer.bytes } else { opener.bytes }
}

// Whether a marker begins at a position, or may yet when more bytes come.
spec fn can_begin(bytes: [u8], marker: [u8], at: Int) -> Bool {
  at + marker.size > bytes.size or appears_at(bytes, marker, at)
}

spec fn lacks(bytes: [u8], marker: [u8]) -> Bool {
  every at in 0..bytes.size { not appears_at(bytes, marker, at) }
}

// No tag is passed over as text, and a tag ends at its first closer.
spec fn hides_no_marker(part: Part) -> Bool {
  match part {
    :text(bytes) => lacks(bytes.value, opener.bytes)
    :tag(_, inside) => lacks(inside, closer.bytes)
  }
}

// The bytes that have been added, and aren't in a part yet.
pub spec fn Scanner.held_back(self) -> [u8] {
  if @is_in_tag { opener.bytes + @rest } else { @rest }
}

pub fn Scanner.new() -> Scanner {
  claim result.held_back() == []

  Scanner {}
}

// Takes more bytes, which may end anywhere, and returns the parts that they complete.
pub fn Scanner.add(edit self, chunk: [u8]) -> List<Part> fails BadTag {
  // No byte is lost, repeated or moved.
  claim if succeeds { source(result) + @held_back() == old @held_back() + chunk }

  // Each tag is what its own bytes say.
  claim if succeeds {
    every part in result {
      if part is :tag(tag, inside) { tags.parse(inside) returns parsed and parsed == tag.value }
    }
  }

  claim if succeeds {
    every part in result { hides_no_marker(part) }
  }

  spec unscanned = @held_back() + chunk
  @bytes_added += chunk.size
  @rest.extend(chunk)
  var parts = List<Part>(), start = 0
  loop {
    invariant 0 <= start <= @searched <= @rest.size
    invariant every at in start..@searched { not can_begin(@rest, next_marker(@is_in_tag), at) }
    invariant every part in parts { hides_no_marker(part) }
    invariant source(parts)
        + (if @is_in_tag { opener.bytes + @rest[start..] } else { @rest[start..] })
      == unscanned

    marker = if @is_in_tag { closer } else { opener }
    offset = @rest[@searched..].find_bytes(marker) else {
      @searched = max(@rest.size - marker.size + 1, start) - start
      @rest.remove_range(0, start)
      return parts
    }

    between = @rest[start..@searched + offset]
    if @is_in_tag {
      tag = tags.parse(between) catch mistake {
        // Nothing after a bad tag is of any use.
        @rest.clear()
        @searched = 0
        fail BadTag { line: @line, mistake }
      }

      parts.push(:tag(Frozen.of(tag), proof_only(between)))
    } else if not between.is_empty() {
      parts.push(:text(Frozen.of(copy between)))
    }

    @line += between.count(byte => byte == '\n')
    start += between.size + marker.size
    @searched = start
    @is_in_tag = not @is_in_tag
  }
}

// Returns the text after the last tag, if there is any.
pub fn Scanner.finish(take self) -> List<Part> fails BadTag {
  claim if succeeds { source(result) == old @held_back() }
  claim if succeeds {
    every part in result { hides_no_marker(part) }
  }

  if @is_in_tag { fail BadTag { line: @line, mistake: :unclosed } }
  if @rest.is_empty() { [] } else { [:text(Frozen.of(take @rest))] }
}

pub fn scan_all(bytes: [u8]) -> List<Part> fails BadTag {
  claim if succeeds { source(result) == bytes }

  var scanner = Scanner.new()
  parts = scanner.add(bytes)
  parts + scanner.finish()
}

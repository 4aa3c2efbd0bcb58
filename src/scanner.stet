// Splits a page or a command's output into text and tags. It takes the bytes as they arrive, so
// that a fragment can be started while the command that asked for it is still running.
import ./tags { Mistake, Tag }

const opener = "<!--#fragment"
const closer = "-->"

// Many slots may show one command's output, so they share its parts.
pub type Part = text(Frozen<List<u8>>) | tag(Frozen<Tag>)

pub data BadTag { line: Int, mistake: Mistake }

pub type Scanner {
  pub readonly bytes_added: Int = 0,
  // The bytes that aren't in a part yet, and the line that they begin on.
  rest: List<u8> = [],
  line: Int = 1,
  // If this is true, `rest` begins just after an opener.
  is_in_tag: Bool = false,
  // The next marker doesn't begin before this position in `rest`, so nothing is searched twice.
  searched: Int = 0,
}

pub fn Scanner.new() -> Scanner { Scanner {} }

// Takes more bytes, which may end anywhere, and returns the parts that they complete.
pub fn Scanner.add(edit self, chunk: [u8]) -> List<Part> fails BadTag {
  @bytes_added += chunk.size
  @rest.extend(chunk)
  var parts = List<Part>(), start = 0
  loop {
    marker = if @is_in_tag { closer } else { opener }
    offset = @rest[@searched..].find_bytes(marker) else {
      @searched = max(@rest.size - marker.size + 1, start) - start
      @rest.remove_range(0, start)
      return parts
    }

    before = @rest[start..@searched + offset]
    if @is_in_tag {
      tag = tags.parse(before) catch mistake { fail BadTag { line: @line, mistake } }
      parts.push(:tag(Frozen.of(tag)))
    } else if not before.is_empty() {
      parts.push(:text(Frozen.of(copy before)))
    }

    @line += before.count(byte => byte == '\n')
    start += before.size + marker.size
    @searched = start
    @is_in_tag = not @is_in_tag
  }
}

// Returns the text after the last tag, if there is any.
pub fn Scanner.finish(take self) -> List<Part> fails BadTag {
  if @is_in_tag { fail BadTag { line: @line, mistake: :unclosed } }
  if @rest.is_empty() { [] } else { [:text(Frozen.of(take @rest))] }
}

pub fn scan_all(bytes: [u8]) -> List<Part> fails BadTag {
  var scanner = Scanner.new()
  parts = scanner.add(bytes)
  parts + scanner.finish()
}

fn describe(parts: [Part]) -> List<Text> {
  parts.map(part => match part {
    :text(bytes) => bytes.value.utf8_lossy()
    :tag(tag, _) => "[{tag.request.text()}]"
  })
}

test "text is kept as it is, with any other comments" {
  page = "<p>a --> b<!-- c --><!--#fragment story 7--><!--#fragment scores -->\r\n<!--#frag"
  expect describe(scan_all(page))
    == ["<p>a --> b<!-- c -->", "[story 7]", "[scores]", "\r\n<!--#frag"]
  expect scan_all("").is_empty()
  expect scan_all([0xff, 0]) is [:text(bytes)] and bytes.value == [0xff, 0]
}

test "a tag is returned as soon as its last byte arrives" {
  var scanner = Scanner.new()
  expect describe(scanner.add("a<!--#fragment scores --")) == ["a"]
  expect describe(scanner.add(">b")) == ["[scores]"]
  expect describe(scanner.finish()) == ["b"]
}

test "a mistake is reported on the line where its tag begins" {
  expect scan_all("a\n<!--#fragment\nb -->\n<!--#fragment\n../c -->") fails BadTag {
    line: 4,
    mistake: :bad_name,
  }

  expect scan_all("\n<!--#fragment a\n\n") fails BadTag { line: 2, mistake: :unclosed }
}

table Word     | text: Str {
  whole_tag    | "<!--#fragment a -->"
  open         | "<!--#fragment b "
  close        | "-->"
  almost_open  | "<!--#fragmen"
  almost_close | "--"
  line_break   | "\n"
}

fn scan_in_chunks(bytes: [u8], size: Size) -> List<Part> {
  var scanner = Scanner.new(), parts = List<Part>()
  for chunk in bytes.chunks(size) { parts.append(scanner.add(chunk)) }
  parts + scanner.finish()
}

test "it doesn't matter where the chunks end" (words: List<Word>, size: u8) {
  page = words.map(word => word.text).join("")
  whole = describe(scan_all(page)) catch e { ["{e}"] }
  chunked = describe(scan_in_chunks(page, 1 + Int(size) % 20)) catch e { ["{e}"] }
  expect chunked == whole
}

test "any bytes around a tag come back unchanged" (before: List<u8>, after: List<u8>) {
  // Without a #, neither can hold a tag of its own.
  (head, tail) = (before.filter(byte => byte != '#'), after.filter(byte => byte != '#'))
  found = scan_all(concat([head, "<!--#fragment a-->", tail])).map(part => match part {
    :text(bytes) => bytes.value
    :tag(_, _) => copy "#".bytes
  })

  expect found.flat_map(bytes => bytes) == concat([head, "#", tail])
}

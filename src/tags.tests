test "a plain tag has its command's fallback, and no limit of its own" {
  expect parse(" scores ") == Tag { request: Request { command: "scores" }, fallback: "scores" }
}

test "options come before the command, and all that follows it is arguments" {
  expect parse(" fallback=rain.html\n within=1.5s weather 'New York' within=2s") == Tag {
    request: Request { command: "weather", arguments: ["New York", "within=2s"] },
    fallback: "rain.html",
    time_limit: 1500ms,
  }
}

test "requests are the same however they're quoted, but not however they're split" {
  expect parse(` story "7"`).request == parse(" within=1s story  7 ").request
  expect parse(" story 'a b'").request != parse(" story a b").request
}

test "a name can't lead out of its folder" {
  name = each("/bin/sh", "../sh", "a/b", "..", ".", ".hidden", "-rf", "''", "a;b")
  expect parse(" {name}") fails Mistake.bad_name
  expect parse(" fallback={name} scores") fails Mistake.bad_name
}

test "each mistake is named" {
  expect parse("s scores") fails Mistake.no_space
  expect parse([' ', 0xff]) fails Mistake.not_utf8
  expect parse(" weather 'New York") fails Mistake.open_quote
  expect parse(each("", " ", " within=1s")) fails Mistake.no_command
  expect parse(" within={each("", "0s", "-1s", "300", "soon")} a") fails Mistake.bad_time
  expect parse(
    " {each("speed=1", "within=1s within=2s", "fallback=a fallback=b")} a"
  ) fails Mistake.bad_option
}

test "a request's text reads back as the same request" (arguments: List<Text>) {
  request = Request { command: "story", arguments }
  expect parse(" {request.text()}").request == request
}

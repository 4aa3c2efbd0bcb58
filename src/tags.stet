// A tag marks a slot, and says what goes in it:
//
//     <!--#fragment within=300ms fallback=no-weather weather "New York" -->
import shlex
import time

// The name of a command or a fallback. A fragment's output chooses these, so one can't be a path.
pub type Name = Text where is_name(it)

// Two slots share a command if their requests are equal, however their tags were spelled.
pub data Request { command: Name, arguments: List<Text> = [] }

pub type TimeLimit = Duration where it > 0s

// `time_limit` is `forever` if the tag has none, and the slot then has all that its parent has
// left.
pub data Tag { request: Request, fallback: Name, time_limit: TimeLimit = forever }

pub table Mistake | message: Str {
  unclosed        | "the tag has no -->"
  no_space        | "a space has to follow <!--#fragment"
  not_utf8        | "the tag isn't UTF-8"
  open_quote      | "the tag ends in a quote or a backslash"
  no_command      | "the tag names no command"
  bad_name        | "a name has only letters, digits, _, - and ., and can't begin with - or ."
  bad_time        | "within= takes a time above zero, such as 300ms"
  bad_option      | "the options are within= and fallback=, and each is given at most once"
}

const name_bytes = ascii_set_where(c => c is 'a'..='z' | 'A'..='Z' | '0'..='9' | '_' | '-' | '.')

fn is_name(text: Str) -> Bool {
  // A name stays inside its folder.
  claim if result {
    not text.bytes.has('/') and text != "" and text != "." and text != ".."
  }

  text.size > 0 and text[0] is not '.' | '-' and text.bytes.all(byte => name_bytes.has(byte))
}

fn parse_name(text: Str) -> Name { Name.of(copy text) else fail Mistake.bad_name }

fn parse_time_limit(text: Str) -> TimeLimit {
  limit = time.parse_duration(text) else fail Mistake.bad_time
  TimeLimit.of(limit) else fail Mistake.bad_time
}

// Parses what's between `<!--#fragment` and `-->`.
pub fn parse(inside: [u8]) -> Tag fails Mistake {
  if inside.first() is some(byte) and not byte.is_space() { fail Mistake.no_space }
  text = inside.utf8() else fail Mistake.not_utf8
  words = shlex.split(text) else fail Mistake.open_quote

  var time_limit: TimeLimit? = none, fallback: Name? = none
  for at, word in words {
    match word.cut('=') {
      (_, none) => {
        request = Request { command: parse_name(word), arguments: copy words[at + 1..] }
        return Tag {
          fallback: fallback else request.command,
          time_limit: time_limit else forever,
          request,
        }
      }
      ("within", some(value)) if time_limit is none => time_limit = parse_time_limit(value)
      ("fallback", some(value)) if fallback is none => fallback = parse_name(value)
      else => fail Mistake.bad_option
    }
  }

  fail Mistake.no_command
}

// Returns the request as it could be written in a tag.
pub fn Request.text(self) -> Text {
  var text: Text = @command
  for argument in @arguments { text.add(" {shlex.quote(argument)}") }
  text
}

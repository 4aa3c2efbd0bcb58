// The folder that a page is made from. It has page.html, fragments/ and fallbacks/.
import exec
import io
import ./tags { Name, Request }

// How long a command's own processes may outlast it. Ordinary scripts need this, since bash doesn't
// wait for the second command in `head <(command)`.
const straggler_time = 250ms

pub type Site { folder: Path }

pub fn Site.new(folder: Path) -> Site { Site { folder } }

pub fn Site.page_file(self) -> Path { "{@folder}/page.html" }

pub fn Site.read_fallback(self, name: Name) -> List<u8> { io.read("{@folder}/fallbacks/{name}") }

pub fn Site.has_input(self, path: Path) -> Bool {
  inputs: [Path; 3] = [@page_file(), "{@folder}/fragments", "{@folder}/fallbacks"]

  // A pipe's path, such as /dev/fd/63, leads nowhere that this program may look.
  inputs.any(input => io.is_within(path, input) catch io.Error { reason: :denied, .. } { false })
}

// A fragment's output chooses requests, so only the programs in fragments/ can be started, and no
// shell sees the arguments.
pub fn Site.start(self, request: Request) -> exec.StartResult {
  options = exec.Start {
    output: :pipe,
    error: :inherit,
    folder: @folder,
    // Whatever the command starts ends with it, even in a session of its own.
    group: :tree(straggler_time),
  }

  exec.start(exec.any_program("./fragments/{request.command}", request.arguments), options)
}

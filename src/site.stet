// The folder that a page is made from. It has page.html, fragments/ and fallbacks/.
import exec
import file_details
import io
import ./tags { Name, Request }

// How long a command's own processes may outlast it. Ordinary scripts need this, since bash doesn't
// wait for the second command in `head <(command)`.
const straggler_time = 250ms

pub type Site { folder: Path }

pub fn Site.new(folder: Path) -> Site { Site { folder } }

pub fn Site.page_file(self) -> Path { "{@folder}/page.html" }

pub fn Site.read_fallback(self, name: Name) -> List<u8> { io.read("{@folder}/fallbacks/{name}") }

pub fn Site.has_input(self, path: Path) -> Bool {
  folders: [Path; 2] = ["{@folder}/fragments", "{@folder}/fallbacks"]
  leads_into(path, @page_file())
    or folders.any(folder => leads_into(path, folder) or is_entry_of(path, folder))
}

fn leads_into(path: Path, place: Path) -> Bool {
  // A pipe's path, such as /dev/fd/63, leads nowhere that this program may look.
  io.is_within(path, place) catch io.Error { reason: :denied, .. } { false }
}

// This finds a link that's in the folder, wherever it leads.
fn is_entry_of(path: Path, folder: Path) -> Bool {
  name = path.name() else return false
  entry = file_details.metadata("{folder}/{name}", follow: false) else return false
  file_details.metadata(path, follow: false) is some(found) and found.is_same_file(entry)
}

// A fragment's output chooses requests, so only the programs in fragments/ can be started, and no
// shell sees the arguments.
pub fn Site.start(self, request: Request) -> exec.StartResult {
  options = exec.Start {
    output: :pipe,
    error: :inherit,
    folder: @folder,
    // Whatever the command starts ends with it, even in a session of its own.
    group: :tree(straggler_time),
  }

  exec.start(exec.any_program("./fragments/{request.command}", request.arguments), options)
}

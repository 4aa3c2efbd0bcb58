// frontpage FOLDER [--deadline TIME] [--max-output BYTES] [--report FILE]
//
// Writes FOLDER/page.html to standard output, with each of its slots filled in, and then reports
// on the timing.
import cli
import io
import queue { Queue }
import sockets
import system
import tasks
import ./assembly { Assembly, Portion }
import ./report
import ./runner
import ./scanner { BadTag }
import ./site { Site }
import ./writer { Writer }

// Assembles a page from fragment commands, and uses fallbacks for those that are late.
data Options {
  folder: cli.File,         // has page.html, fragments/ and fallbacks/
  deadline: Deadline = 2s,  // the time for the whole page
  max_output: ByteCount?,   // a command that prints more than this fails
  report: cli.File?,        // where to write the timing report, in place of standard error
}

Options is cli.Cli {
  folder as "FOLDER",
  deadline as "--deadline TIME",
  max_output as "--max-output BYTES",
  report as "--report FILE"
}

type Deadline = Duration where it > 0s, "has to be above zero"
type ByteCount = Int where it >= 0, "can't be negative"

const exit_empty_slot: u8 = 1
const exit_bad_input: u8 = 2
const exit_output_lost: u8 = 3

// After a signal, this is enough to stop the commands and finish a write that has begun.
const time_to_stop = 5s

// Runs the commands in this task, and writes the page in another.
fn assemble(edit assembly: Assembly, site: Site) -> Writer {
  // Nothing else gets into the page.
  claim never uses Stdout except [Writer.write]

  began = Clock.monotonic()

  // The queue has room for the whole page, so the runner never waits for the writer.
  Queue<Portion>.new(assembly.page.size).with_handle(portions => {
    (_, writer) = tasks.all(
      () => {
        runner.run(edit assembly, site, began, (take portion) => {
          if not queue.try_put(portions, portion) { panic("the queue is full") }
        })

        queue.close(portions)
      },
      () => {
        var page_writer = Writer.new(site, began)
        while queue.pop(portions) is :ok(portion) { page_writer.write(portion) }
        page_writer
      },
    )

    writer
  })
}

fn write_report(text: Str, file: Path?) {
  if file is some(path) {
    io.save_or_print(path, add => add("{text}\n"))
  } else if Stderr.write("{text}\n") is :failed(reason) {
    fail io.Error { path: "standard error", reason }
  }
}

fn publish(site: Site, deadline: Duration, max_output: Int?, report_file: Path?) -> u8 {
  if report_file is some(file) and site.has_input(file) {
    return io.report(exit_bad_input, "frontpage: the report would overwrite part of the site")
  }

  page = scanner.scan_all(io.read(site.page_file())) catch BadTag(bad) {
    mistake = system.unquoted_line(bad.mistake.message)
    return io.report(exit_bad_input, "frontpage: page.html, line {bad.line}: {mistake}")
  }

  var assembly = Assembly.new(page, deadline, max_output)
  writer = assemble(edit assembly, site) catch e {
    return io.report(exit_output_lost, "frontpage: the page is incomplete: {e}")
  }

  if tasks.is_canceled() { return io.report(exit_output_lost, "frontpage: interrupted") }

  write_report(report.text(assembly, writer.times), report_file) catch e {
    return io.report(exit_output_lost, "frontpage: the report wasn't written: {e}")
  }

  if writer.missed_a_fallback { exit_empty_slot } else { 0 }
}

fn main() -> u8 {
  options = cli.read<Options>("frontpage") catch e { return cli.report(e) }
  site = Site.new(options.folder.path())
  (exit_code, received) = sockets.until_signal([:int, :term, :hup], time_to_stop, () => {
    publish(site, options.deadline, options.max_output, options.report?.path()) catch e {
      io.report(exit_bad_input, "frontpage: {e}")
    }
  })

  if received is some(signal) { Signals.exit_with_signal(signal) }
  exit_code
}

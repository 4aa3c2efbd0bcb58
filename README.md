# Front Page on Deadline

Assembles a page from fragment commands, which run together and may ask for further fragments. It
writes the page from the top as each part is settled, uses a stored fallback for any part that's
late or fails, and then reports what held up each portion. It runs on Linux.

    stet build                                       # writes tmp/main
    tmp/main demo                                    # the page, and the report on standard error
    tmp/main demo --deadline 200ms --report tmp/times > tmp/page.html

| Option | What it does |
|-|-|
| `--deadline TIME` | The time for the whole page, 2s by default |
| `--max-output BYTES` | A command that prints more than this fails. Output is held in memory, so set it if a command might run away |
| `--report FILE` | Where the report goes, in place of standard error |

It exits with 0 if every slot was filled, even by a fallback, 1 if one was left empty because its
fallback couldn't be read, 2 for a mistake in the options or the page, and 3 if output was lost.

## Making a page
The folder has `page.html`, programs in `fragments/`, and files in `fallbacks/`. A tag, in the page
or in a command's output, marks a slot:

    <!--#fragment weather London -->
    <!--#fragment within=300ms fallback=no-weather weather "New York" -->

- The command is the program of that name in `fragments/`. Its arguments are quoted as in a shell,
  but no shell sees them. All that it prints is the fragment, if it exits with 0 in time.
- `within=` counts from when the slot is asked for. A slot never has longer than its parent has left.
- `fallback=` names a file in `fallbacks/`. By default it has the command's name.
- Tags with the same command and arguments share one run, and each keeps its own deadline.
- A fragment that includes itself, through any chain, is replaced by its fallback.

A command that prints other people's text has to escape `<` in it, as for any HTML. Otherwise that
text could ask for any program in `fragments/`.

## The report
These are some of the demo's rows. Times are in milliseconds, and nested slots are indented.

    portion             holds     asked  started  deadline  ready  written  held up by
    weather London      fallback      0        0       100    101      101  its command, which was late
    headlines           fragment      0        0       800    801      801  markets, inside it
      story storm       fragment      1        1       800    302           weather London, inside it
        weather London  fragment      2        0       800    302           its command
      story budget      fragment    102      102       800    801           markets, inside it
        markets         fallback    103      103       800    801           its command, which was late
    "</main>"           text                                    0      801  headlines, above

## What's proved
The proofs take the time, and what the commands print, as the event loop reports them. They say
nothing of a run that panics or runs out of memory.

**A whole fragment or its fallback, never a mixture.** Each step of the way is proved:
- Splitting output or the page into text and tags loses, repeats and moves no byte, wherever the
  chunks end. No piece of text has a tag's opener in it, and each tag is what the tag parser makes
  of its own bytes. A command that succeeded has parts for exactly the chunks that were reported.
- A slot is settled with a fragment only if its command succeeded before the slot's deadline. It
  then has every part, in order, and each slot inside it is settled. A slot that meets those
  conditions is never turned down when it's checked.
- The page's portions are handed out once each, in order, and one that's next and settled is never
  withheld. In a portion, each slot is all of its fragment or just its own fallback, at every depth.
- The writer, if it succeeds, has printed exactly that portion. A fallback is what was first read
  for its name, or nothing if that failed. No other code prints to standard output meanwhile.

**Deadlines.**
- A slot's deadline is its own limit or its parent's deadline, whichever comes first, and is never
  after the page's.
- No slot is called late before its deadline, and none is still open once the loop has reported
  that time. The loop is never told that it may sleep past an open slot's deadline.

**Fallbacks and rings.**
- A slot falls back only if it's late, its command failed, the slot around it fell back, or its
  request was printed again by its own command or by one inside a slot with that request.
- No slot is ever inside another with the same request. That a ring is found before its slots run
  out of time is only tested.

**Shared commands.**
- Apart from runs that were stopped, a request has one run.
- The loop is told to stop a command only if it has failed or no slot is waiting for it. None is
  given up as unwanted while an open slot has yet to take in a tag that has been read.
- Once the slots have caught up and there's nothing more to stop, every run that's still marked as
  running has a slot waiting for it. That each command is really started, and really stopped, is
  only tested.

**Blame,** given the times that were recorded.
- The portion above that's picked was really ready later, and was the last of those above.
- A nested slot is picked only if it's shown inside the fragment, and was settled after the fragment
  was asked for and its command had exited. Whatever the slots directly inside it had to wait for
  was settled no later than the one that's picked, or if none is, than the later of those two times.

A name that passes the check on names can't be a path.

## What's checked as it runs
Time never goes backward, only an open slot is settled, only a running command's output is recorded,
and no open slot is written. A slip there would stop the program with a panic.

## What's only tested
- That a fragment which was in time is shown, and at once; that a failure or a ring brings its
  fallback at once; and which fragment of a ring is refused. src/model.tests compares random pages
  with an independent model. src/rings.tests has a second one for pages with rings, which allows
  either order only when two refusals tie. It also draws rings that are too large for a model.
- The event loop, which joins the proved steps: it reads the clock, starts and stops processes,
  reports their output and passes portions to the writer. src/main.tests compares the real main
  with the first model on a simulated machine, on pages with no rings and no ties, and runs it
  under faults.
- What a tag means, which tags are mistakes, and that one is found when it's split between chunks.
- The report's times and words. src/report.tests checks each row against the first model.
- Real processes and signals. test/run.sh checks that no process is left behind,
  test/descriptors.sh that fallbacks can be read however many commands there are,
  test/links.sh that the report can't overwrite an input, and test/large.sh tries large pages.

Nothing checks that the loop still gets its turn while millions of slots are being opened, or while
a huge portion is being written to a file. And a fragment that asks for more slots or commands than
the machine can handle in time can make other fragments miss their deadlines (see NOTES.md).

# Front Page on Deadline

Assembles a page from fragment commands, which run together and may ask for further fragments. It
writes the page from the top as each part is settled, uses a stored fallback for any part that's
late or fails, and then reports what held up each portion. It runs on Linux.

    stet build                                       # writes tmp/main
    tmp/main demo                                    # the page, and the report on standard error
    tmp/main demo --deadline 200ms --report tmp/times > tmp/page.html

| Option | What it does |
|-|-|
| `--deadline TIME` | The time for the whole page, 2s by default |
| `--max-output BYTES` | A command that prints more than this fails. Output is held in memory, so set it if a command might run away |
| `--report FILE` | Where the report goes, in place of standard error |

It exits with 0 if every slot was filled, even by a fallback, 1 if one was left empty because its
fallback couldn't be read, 2 for a mistake in the options or the page, and 3 if output was lost.

## Making a page
The folder has `page.html`, programs in `fragments/`, and files in `fallbacks/`. A tag, in the page
or in a command's output, marks a slot:

    <!--#fragment weather London -->
    <!--#fragment within=300ms fallback=no-weather weather "New York" -->

- The command is the program of that name in `fragments/`. Its arguments are quoted as in a shell,
  but no shell sees them. All that it prints is the fragment, if it exits with 0 in time.
- `within=` counts from when the slot is asked for. A slot never has longer than its parent has left.
- `fallback=` names a file in `fallbacks/`. By default it has the command's name.
- Tags with the same command and arguments share one run, and each keeps its own deadline.
- A fragment that includes itself, through any chain, is replaced by its fallback.

A command that prints other people's text has to escape `<` in it, as for any HTML. Otherwise that
text could ask for any program in `fragments/`.

## The report
These are some of the demo's rows. Times are in milliseconds, and nested slots are indented.

    portion             holds     asked  started  deadline  ready  written  held up by
    weather London      fallback      0        0       100    101      101  its command, which was late
    headlines           fragment      0        0       800    801      801  markets, inside it
      story storm       fragment      1        1       800    302           weather London, inside it
        weather London  fragment      2        0       800    302           its command
      story budget      fragment    102      102       800    801           markets, inside it
        markets         fallback    103      103       800    801           its command, which was late
    "</main>"           text                                    0      801  headlines, above

## What's proved
The record of slots and runs in src/board.stet is proved to keep these rules:
- A slot is settled with a fragment only if its command succeeded before the slot's deadline. It
  then has every recorded part of the output, in order, and each slot inside it is settled. A slot
  that meets those conditions is never turned down when it's checked.
- A slot's deadline is its own limit or its parent's deadline, whichever comes first, and is never
  after the page's.
- No slot is ever inside another with the same request, and the search for such a repeat finds one
  only if it's there.
- Apart from runs that were stopped, a request has one run. A run is never marked as stopped while
  a slot is waiting for it, and always is if it's checked while it's running and none is.

It's also proved that a name which passes the check on names can't be a path. And given the times
at which the portions were ready, the one above that's picked for blame was really ready later, and
was the last of those above.

## What's only tested
- Acting on that record at the right moment: expiring slots, giving a ring's fragment its fallback,
  choosing what to start and stop, and putting the page together in order. src/model.tests compares
  all but rings with an independent model on random pages, and tries random rings apart.
- Reading tags, and the rest of the report.
- Processes, signals and output. src/main.tests simulates them, with faults. test/run.sh uses real
  ones, and checks that none is left behind. test/large.sh tries large pages.

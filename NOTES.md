# Notes

## Open questions about the spec
- **Is a fragment with a nested fallback "a mixture"?** Taken as no. The rule is about each slot, so a command that finished is shown whole, and each slot inside it holds its own fragment or fallback.
- **What is refused when a fragment includes itself?** Taken as the fragment, and not just the innermost request. If a includes b and b includes a, a's slot holds a's fallback. So no part of a fragment is written until all the slots inside it are settled.
- **Who stores the fallbacks?** Taken as the page's owner, in files. The program never writes them.
- **Should a fragment have a limit on the slots and commands inside it?** Taken as no, since any number would be made up. But then one that asks for ever more can spoil its neighbors, whose nested slots wait in the same queues and may fall back. It can also make the page seconds late, with a report of hundreds of megabytes that calls the delay "writing". A limit would fail just that fragment. In the same way, `--max-output` has no default, and a runaway command takes about 1.4 GB in 2 s.
- **Is a fragment refused if its ring passes through one that falls back?** Taken as only if its own ring closes first. If a includes b, and b prints a tag for b and then one for a, a is shown with b's fallback in it. With the tags the other way round, a is refused, even if b goes on to fail. The alternative is to refuse a whenever the tags that were read lead back to it.
- **May a command leave a process in the background?** Taken as no, even if that process has let go of the output. So a command that starts a cache refresh or a connection helper always gets its fallback. The alternative is to accept its output once that's closed.
- **Should a restarted command wait for its stopped copy to exit?** Taken as no, so the two can overlap for 250 ms, and the new one may fail on a lock that the old one holds. Waiting would cost the new slot that time.

## Rules that must always hold
1. A slot holds all that its command printed, or its fallback. I never see half of a fragment, or the output of a command that failed.
2. The page comes out in order. Each part is written as soon as it and those above it are settled, and no slot waits past its deadline.
3. A nested fragment never gets more time than its parent has left.
4. A fragment that includes itself, through any chain, is refused, and the rest of the page still comes out.
5. Identical requests share one command, and it keeps running as long as any slot still has time to use it.
6. A command that no slot can use is stopped, and nothing is left running when the program ends.
7. The report blames what really held each portion up.

## Other rules
- A command that ends exactly at a slot's deadline is late. What counts is when the assembler sees it end.
- A nested slot that runs out of its parent's time falls back first, so the parent is still shown.
- A result or a failure is shared with later identical requests, and nothing is retried. But a command that was stopped, because no slot had time for it, is started again for a later request.
- A chain is followed only through open slots. So if a ring passes through a fragment that's already late, failed or refused, it ends at that fallback, and the fragments around it are shown. If a ring closes at the very moment that a fragment in it is refused or fails, either may count as first.
- A command that has lost its last slot isn't stopped until every tag that has been read has its slot, since one of those may want it.
- A command runs in the page's folder, with no input, and with the assembler's standard error and environment, apart from variables that begin with `STET_`.
- A command that's no longer wanted gets SIGTERM, and 250 ms later SIGKILL, along with all that it started. SIGINT, SIGTERM and SIGHUP stop every command that way, and there's then no report.
- A command fails if a process that it started is still running 250 ms after it exits, since its output may be incomplete. That process is killed. A command that exits with an error isn't seen to end until then either, so it may be called late.
- Commands start in the order they're asked for. Only so many run at once that file descriptors are left for reading fallbacks, which is 240 under a hard limit of 1,024, and the rest wait. That allows for about 20 inherited descriptors.
- A command that can't start, as when the system is out of processes, fails.
- A tag ends at the first `-->`, even in quotes. A bad tag in a command's output fails that command. One in the page stops the program before anything is run or written.
- A name has only ASCII letters, digits, `_`, `-` and `.`, and doesn't begin with `-` or `.`.
- A fallback is written as it is, and tags in it aren't filled. It can't be a link that leaves fallbacks/, nor the page one that leaves the folder. A command can be a link to anywhere, and so can fragments/ and fallbacks/ themselves.
- Only the deadline limits the total number of slots and commands. Fragments that multiply into millions of slots can take gigabytes, and seconds past the deadline to write and report.
- The report has no rows for blank text, or for the slots inside one that fell back. It names writing as a holdup from 10 ms. It can't be saved over the page, or in fragments/ or fallbacks/. A file elsewhere, which a link in one of those leads to, is protected only under that link's name.

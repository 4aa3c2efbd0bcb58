# Notes

## Open questions about the spec
- **Is a fragment with a nested fallback "a mixture"?** Taken as no. The rule is about each slot, so a command that finished is shown whole, and each slot inside it holds its own fragment or fallback.
- **What is refused when a fragment includes itself?** Taken as the fragment, and not just the innermost request. If a includes b and b includes a, a's slot holds a's fallback. So no part of a fragment is written until all the slots inside it are settled.
- **Who stores the fallbacks?** Taken as the page's owner, in files. The program never writes them.

## Rules that must always hold
1. A slot holds all that its command printed, or its fallback. I never see half of a fragment, or the output of a command that failed.
2. The page comes out in order. Each part is written as soon as it and those above it are settled, and no slot waits past its deadline.
3. A nested fragment never gets more time than its parent has left.
4. A fragment that includes itself, through any chain, is refused, and the rest of the page still comes out.
5. Identical requests share one command, and it keeps running as long as any slot still has time to use it.
6. A command that no slot can use is stopped, and nothing is left running when the program ends.
7. The report blames what really held each portion up.

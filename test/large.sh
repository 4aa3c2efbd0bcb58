#!/bin/sh
# Tries the built program, $PROGRAM, on large pages. It runs in an empty folder.
set -eu

mkdir -p site/fragments site/fallbacks

fail() { echo "$*"; exit 1; }

fragment() {
  printf '#!/bin/sh\n%s\n' "$2" > "site/fragments/$1"
  chmod +x "site/fragments/$1"
}

# Makes a page with a slot for each line of input.
page() { sed 's/.*/<!--#fragment & -->/' | tr -d '\n' > site/page.html; }

assemble() { timeout 100 "$PROGRAM" site --report report "$@" > out; }

echo "A thousand commands come out in order."
fragment number 'echo "$1"'
seq 1000 | sed 's/^/number /' | page
assemble --deadline 90s
seq 1000 | cmp - out

echo "A late slot gets its fallback, though the other commands want every file descriptor."
fragment hangs 'exec sleep 60'
printf . > site/fallbacks/hangs
{ echo 'within=500ms hangs 0'; seq -f 'hangs %g' 99; } | page
(ulimit -n 256; assemble --deadline 1s) || fail "exit code $?"
[ "$(cat out)" = "$(printf '.%.0s' $(seq 100))" ] || fail "a slot is empty: $(cat out)"

echo "A hundred thousand slots share one command."
seq 100000 | sed 's/.*/number 7/' | page
assemble --deadline 90s
[ "$(grep -c '^7$' out)" = 100000 ] || fail "some slots are wrong"
grep -q '1 command for 100,000 slots' report || fail "$(tail -n 1 report)"

echo "A ring of a thousand is refused."
fragment link 'echo "<!--#fragment link $((($1 + 1) % 1000)) -->"'
printf refused > site/fallbacks/link
echo 'link 0' | page
assemble --deadline 90s
[ "$(cat out)" = refused ] && grep -q 'including itself' report || fail "$(tail -n 1 report)"

echo "A fragment of 100 MB arrives whole."
fragment large 'seq 12000000'
echo large | page
assemble --deadline 90s
seq 12000000 | cmp - out

echo "Fragments that ask for ever more fragments end at the deadline."
fragment forks 'echo "<!--#fragment forks $1a --><!--#fragment forks $1b -->"'
: > site/fallbacks/forks
echo 'forks x' | page
assemble --deadline 500ms

echo "A command that prints without end is cut off by --max-output."
fragment floods 'exec yes'
printf quiet > site/fallbacks/floods
echo floods | page
assemble --deadline 3s --max-output 1000000
[ "$(cat out)" = quiet ] && grep -q 'printed more than' report || fail "$(cat report)"

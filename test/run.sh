#!/bin/sh
# Tries the built program, $PROGRAM, with real processes. It runs in an empty folder.
set -eu

mkdir -p site/fragments site/fallbacks

fail() { echo "$*"; exit 1; }

# In pages and fragments, {{scores}} is short for a tag.
with_tags() { sed 's/{{/<!--#fragment /g; s/}}/ -->/g'; }

page() { printf '%s' "$1" | with_tags > site/page.html; }

# Writes a shell script as a fragment, with the fallback (NAME).
fragment() {
  printf '#!/bin/sh\n%s\n' "$2" | with_tags > "site/fragments/$1"
  chmod +x "site/fragments/$1"
  printf '(%s)' "$1" > "site/fallbacks/$1"
}

expect_page() {
  "$PROGRAM" site --deadline 30s > out 2> err || fail "exit code $?: $(cat err)"
  [ "$(cat out)" = "$1" ] || fail "expected '$1', but got '$(cat out)': $(cat err)"
}

# Checks that the process whose id is in a file has ended.
expect_gone() {
  [ -s "$1" ] || fail "$1 was never written"
  if kill -0 "$(cat "$1")" 2> /dev/null; then fail "the process in $1 is still running"; fi
}

echo "Commands run together, since each of these waits for the other."
fragment meet 'touch "here-$1"; until [ -e "here-$2" ]; do sleep 0.01; done; printf "$1"'
page '{{meet a b}} {{meet b a}}'
expect_page 'a b'

echo "So do a hundred, though none prints or ends until the last has started."
fragment gathers 'if [ "$1" = 100 ]; then touch all-here; fi
until [ -e all-here ]; do sleep 0.2; done; printf .'
page "$(seq -f '{{gathers %g}}' -s '' 100)"
expect_page "$(seq 100 | sed 's/.*/./' | tr -d '\n')"

echo "No shell sees the arguments, and a shared command runs once."
fragment show 'echo run >> runs; printf "[%s]" "$@"'
page '{{show "$(id)" ";" -n}}{{show "$(id)" \; -n}}'
expect_page '[$(id)][;][-n][$(id)][;][-n]'
[ "$(cat site/runs)" = run ] || fail "it ran more than once"

echo "Nothing is shown of a command that fails, crashes, can't start or leaves a process behind."
fragment fails 'printf half; exit 1'
fragment crashes 'printf half; kill -KILL $$'
fragment locked 'printf never'
chmod -x site/fragments/locked
fragment leaves 'printf half; sleep 60 & echo $! > left'
page '{{fails}}{{crashes}}{{locked}}{{leaves}}'
expect_page '(fails)(crashes)(locked)(leaves)'
expect_gone site/left

echo "A process that ends just after its command still counts as part of it."
fragment straggles '(sleep 0.01; printf " and the rest") & printf half'
page '{{straggles}}'
expect_page 'half and the rest'

echo "But not one that takes seconds."
fragment dawdles '(sleep 4; printf " and the rest") & printf half'
page '{{dawdles}}'
expect_page '(dawdles)'

echo "A command has the assembler's environment and standard error, but not its input."
fragment looks 'cat; printf "$EDITION"; echo grumble >&2'
page '{{looks}}'
echo typed | { export EDITION=late; expect_page late; }
grep -q grumble err || fail "its standard error was lost"

echo "A fallback is written as it is, and can't be a link that leaves the folder."
page '{{fallback=tagged fails}}'
cp site/page.html site/fallbacks/tagged
expect_page "$(cat site/page.html)"
echo private > outside
ln -sf ../../outside site/fallbacks/tagged
code=0
"$PROGRAM" site > out 2> err || code=$?
[ "$code" = 1 ] && [ ! -s out ] || fail "exit code $code, and '$(cat out)'"

echo "A late command gets SIGTERM, and is killed with all that it started if it ignores that."
fragment polite 'trap "touch cleaned; exit 0" TERM; printf half; sleep 60 & wait'
fragment stubborn 'trap "" TERM; echo $$ > stubborn; setsid sleep 60 & echo $! > escaped; wait'
page '{{within=2s polite}}{{within=2s stubborn}}'
expect_page '(polite)(stubborn)'
[ -e site/cleaned ] || fail "there was no chance to clean up"
expect_gone site/stubborn
expect_gone site/escaped

echo "The top of the page is out while a lower command is still waiting for it to be read."
fragment follows 'until [ -e top-was-read ]; do sleep 0.01; done; printf bottom'
page 'top
{{follows}}'
"$PROGRAM" site --deadline 30s 2> err | { read -r _; touch site/top-was-read; cat > out; }
[ "$(cat out)" = bottom ] || fail "the top wasn't streamed: $(cat out err)"

echo "Commands are still read and started while nobody reads the page."
fragment large 'head -c 1000000 /dev/zero'
fragment later 'sleep 0.3; head -c 1000000 /dev/zero; touch later-is-done'
page '{{large}}{{later}}'
timeout 30 "$PROGRAM" site --deadline 20s 2> err | {
  timeout 20 sh -c 'until [ -e site/later-is-done ]; do sleep 0.01; done'
  wc -c > out
}
[ "$(cat out)" = 2000000 ] || fail "a slow reader cost a fragment: $(cat out err)"

echo "A signal ends the program, and even SIGKILL leaves no command behind."
fragment lingers 'trap "touch cleaned; exit" TERM; setsid sleep 60 & echo $! > escaped; wait'
page 'top {{lingers}}'
for signal in KILL TERM; do
  rm -f site/cleaned site/escaped
  "$PROGRAM" site --deadline 60s > out 2> err &
  assembler=$!
  timeout 20 sh -c 'until [ -s site/escaped ]; do sleep 0.01; done'
  kill -s "$signal" "$assembler"
  code=0
  wait "$assembler" || code=$?
  [ "$(kill -l "$code")" = "$signal" ] || fail "SIG$signal gave exit code $code"
  [ "$(cat out)" = 'top ' ] || fail "SIG$signal left '$(cat out)'"
  timeout 10 sh -c 'while kill -0 "$(cat site/escaped)" 2> /dev/null; do sleep 0.01; done' \
    || fail "a process outlived SIG$signal"
done
[ -e site/cleaned ] || fail "SIGTERM left no chance to clean up"

echo "The report can go to a pipe."
page 'text'
{ "$PROGRAM" site --report /dev/fd/3 3>&1 > /dev/null; } | cat > out
grep -q 'held up by' out || fail "the report didn't arrive"

echo "The report can't replace a command, though fragments/ is a link."
mv site/fragments shared
ln -s ../shared site/fragments
code=0
"$PROGRAM" site --report site/fragments/show > out 2> err || code=$?
[ "$code" = 2 ] && grep -q printf shared/show || fail "exit code $code: $(cat shared/show)"

echo "The exit code says so if the report is lost on standard error."
code=0
"$PROGRAM" site > out 2> /dev/full || code=$?
[ "$code" = 3 ] && [ "$(cat out)" = text ] || fail "exit code $code, and '$(cat out)'"

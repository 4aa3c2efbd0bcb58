#!/bin/sh
# Tries the built program, $PROGRAM, under limits on open files. It runs in an empty folder.
set -eu

mkdir -p site/fragments site/fallbacks

fragment() {
  printf '#!/bin/sh\n%s\n' "$2" > "site/fragments/$1"
  chmod +x "site/fragments/$1"
}

# Slot N should hold N, whether that comes from its command or from its own fallback. The limits are
# spread out, so that fallbacks are read while commands are starting, running and being stopped.
count=300
tag() { printf '<!--#fragment within=%sms fallback=%s %s %s -->' $((100 + 2 * $2)) "$2" "$1" "$2"; }
for n in $(seq "$count"); do echo "$n" > "site/fallbacks/$n"; done

fragment hangs 'exec sleep 60'
fragment stubborn 'trap "" TERM; exec sleep 60'
fragment slow 'sleep 0.2; echo "$1"'
fragment nests 'printf "<!--#fragment fallback=$1 hangs $1 -->"'

for limit in 32 100 256 1024; do
  for command in hangs stubborn slow nests; do
    echo "No slot is left empty by $count of '$command', with $limit descriptors."
    for n in $(seq "$count"); do tag "$command" "$n"; done > site/page.html
    (ulimit -n "$limit"; timeout 60 "$PROGRAM" site --report report > out)
    seq "$count" | cmp - out
  done
done

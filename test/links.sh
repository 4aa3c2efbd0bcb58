#!/bin/sh
# Tries the built program, $PROGRAM, on sites with links in them. It runs in an empty folder. This
# is a script because the program's limits decide which links it may follow.
set -eu

fail() { echo "$*"; exit 1; }

# Makes a site, and then moves one part of it elsewhere and leaves a link.
make_site() {
  rm -rf site elsewhere alias
  mkdir -p site/fragments site/fallbacks elsewhere
  ln -s site alias
  printf '<!--#fragment news -->' > site/page.html
  printf '#!/bin/sh\nprintf news\n' > site/fragments/news
  chmod +x site/fragments/news
  printf old > site/fallbacks/news
  mv "$1" "$2/moved"
  ln -s "$PWD/$2/moved" "$1"
}

contents() { cat site/page.html site/fragments/* site/fallbacks/*; }

for part in page.html fragments fallbacks fragments/news fallbacks/news; do
  for place in site elsewhere; do
    echo "No report changes a site whose $part has moved to $place."
    make_site "site/$part" "$place"
    before=$(contents)
    for folder in site alias "$PWD/elsewhere/../site"; do
      for input in page.html fragments/news fallbacks/news fragments/new fallbacks/new; do
        code=0
        "$PROGRAM" site --report "$folder/$input" > out 2> err || code=$?
        [ "$code" = 2 ] && [ "$(contents)" = "$before" ] || fail "$folder/$input: exit code $code"
      done
    done

    # The page can't be read through a link that leaves the folder. Any other site takes a report,
    # even one that's named like an input.
    [ "$part $place" != "page.html elsewhere" ] || continue
    for report in news site/news; do
      "$PROGRAM" site --report "$report" > out 2> err || fail "$report: $(cat err)"
      [ "$(cat out)" = news ] && [ -s "$report" ] && [ ! -s err ] || fail "$report: $(cat out err)"
    done
  done
done

#!/bin/sh
# The description isn't overwritten under another name, either.
set -eu
cp "$(dirname "$0")/../examples/hochjoch.json" original.json
cp original.json site.json
ln -s site.json soft.json
ln site.json hard.json
ln -s . folder

refused() {
  status=0
  "$PROGRAM" table "$1" --out "$2" 2>complaint || status=$?
  test "$status" = 2
  grep -q "would overwrite the site's description" complaint
  cmp site.json original.json
}

for other in soft.json hard.json folder/site.json "$PWD/site.json"; do
  refused site.json "$other"
  refused "$other" site.json
done

#!/bin/sh
# The program's limits have to let it reach a host that's named without a port. Every other test names
# one. It doesn't matter whether anything listens there.
set -e
for scheme in "" --http; do
  "$PROGRAM" --site 127.0.0.1 $scheme --tries 1 --timeout 2s --max-addresses 1 > output 2>&1 || true
  cat output
  grep -Eq "^Crawled|the home page is" output
  if grep -Eq "denied|isn't allowed" output; then exit 1; fi
done

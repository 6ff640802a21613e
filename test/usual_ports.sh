#!/bin/sh
# The program's limits have to let it reach a host that's named without a port, and send it its
# password. Every other test names one. It doesn't matter whether anything listens there.
set -e
export LINKCHECK_SITE_PASSWORD=secret LINKCHECK_DOCS_PASSWORD=other
for options in "" --http "--site-user ann" "--http --site-user ann --docs localhost --docs-user bob"; do
  "$PROGRAM" --site 127.0.0.1 $options --tries 1 --timeout 2s --max-addresses 1 > output 2>&1 || true
  cat output
  grep -Eq "^Crawled|the home page is" output
  if grep -Eq "denied|isn't allowed|couldn't be asked" output; then exit 1; fi
done

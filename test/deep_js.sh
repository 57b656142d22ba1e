#!/bin/sh
# Runs the tests of the depth that README.md calls safe as JavaScript, as a web page would.
if ! command -v node > /dev/null; then
  echo "it needs node" > "$SKIP_FILE"
  exit 0
fi

stet test tests/deep.tests --js

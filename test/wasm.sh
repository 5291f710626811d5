#!/bin/sh
# Tests get 64 MiB of stack, but an app that's built for a browser has far less.
set -eu

if ! command -v node > /dev/null; then
  echo "running Wasm needs node" > "$SKIP_FILE"
  exit 0
fi

stet test tests/deep.tests --wasm

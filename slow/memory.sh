#!/bin/sh
# Writes the largest answer of each kind that is let through, under a cap of 4 GB. Run it from the
# package's folder after a change to the rule in src/limit.stet, or to what a cell or a line holds.
set -eu

stet build --lib rust cube.stet -o dist/rust
cargo test --offline --manifest-path hosts/rust/Cargo.toml --test memory -- \
  --ignored --nocapture --test-threads 1 "$@"

#!/bin/sh
# Builds the library for Rust, and runs the caller's tests. It runs in the package's folder.
set -e

stet build --lib rust referee.stet -o dist/rust
cargo test --offline --quiet --manifest-path hosts/rust/Cargo.toml

# README.md has to show the example as it is, and what it prints.
block() { sed -n "/^\`\`\`$1\$/,/^\`\`\`\$/p" README.md | sed '1d;$d'; }
block rust | diff - hosts/rust/examples/one_card.rs
printed=$(cargo run --quiet --offline --manifest-path hosts/rust/Cargo.toml --example one_card)
if [ "$printed" != "$(block text)" ]; then
  echo "README.md doesn't show what the example prints: $printed"
  exit 1
fi

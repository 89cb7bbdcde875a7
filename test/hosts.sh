#!/bin/sh
# Builds the library for Rust, and runs the Rust caller's tests and its demo.
set -e

stet build --lib rust recheck.stet -o dist/rust
cargo test --offline --quiet --manifest-path hosts/rust/Cargo.toml
cargo run --offline --quiet --manifest-path hosts/rust/Cargo.toml

//! A small editor server that leaves its scheduling to stet_recheck.

pub mod blocks;
pub mod checker;
pub mod line;
pub mod server;

/// This has `cargo test` run the example in the library's README.md.
#[cfg(doctest)]
#[doc = include_str!("../../../README.md")]
struct Readme;

//! A small editor server that leaves its scheduling to stet_recheck.

pub mod blocks;
pub mod checker;
pub mod line;
pub mod server;

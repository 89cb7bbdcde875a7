[package]
name = "toy_editor"
version = "0.1.0"
edition = "2021"

[dependencies]
stet_recheck = { path = "../../dist/rust" }

[package]
name = "preview"
version = "0.1.0"
edition = "2021"

[dependencies]
stet_postsplit = { path = "../../dist/rust" }

[package]
name = "download"
version = "0.1.0"
edition = "2021"

[dependencies]
stet_cube = { path = "../../dist/rust" }

[package]
name = "station"
version = "0.1.0"
edition = "2021"

[dependencies]
stet_referee = { path = "../../dist/rust" }

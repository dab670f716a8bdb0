[package]
name = "trainer"
version = "0.1.0"
edition = "2021"

[dependencies]
stet_tour = { path = "../../dist/rust" }

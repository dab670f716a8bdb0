//! The sample's tests. Those of the library as Rust sees it are in the tests/ beside src/.

mod careful;
mod debrief;
mod fetching;
mod gathering;
mod hasty;
mod helpers;
mod waiting;

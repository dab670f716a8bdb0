//! What a trainee needs of a tour.

use crate::Result;
use std::ops::Deref;
use stet_tour::{Choice, Outcome, Tour};

/// A tour that can be read like any other, but is only played through this `step`. So whatever wraps
/// the tour sees every second, and the trainees needn't know what it does with them.
pub trait Playable: Deref<Target = Tour> {
    fn step(&mut self, choice: &Choice) -> Result<Outcome>;
}

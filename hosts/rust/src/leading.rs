//! Two ways to walk on to a place: without looking back, or waiting for stragglers.

use crate::gathering::gather;
use crate::playable::Playable;
use crate::room::has_room_to_wait;
use crate::Result;
use stet_tour::{Choice, Outcome, Stretch};

/// Walks on to `place`, and only waits for lights.
pub fn stride_to(tour: &mut impl Playable, place: i64, pace: i64) -> Result<()> {
    loop {
        let left = place - tour.scene()?.guide;
        if left == 0 {
            return Ok(());
        }
        take_step(tour, left.min(pace))?;
    }
}

/// Walks on to `place`, and before each step waits for guests who are over `allowed` centimeters
/// behind. It doesn't wait where that would leave anyone standing on a crossing, even if walking on
/// loses a guest.
pub fn lead_to(
    tour: &mut impl Playable,
    route: &[Stretch],
    place: i64,
    pace: i64,
    allowed: usize,
) -> Result<()> {
    loop {
        let scene = tour.scene()?;
        let left = place - scene.guide;
        if left == 0 {
            return Ok(());
        }
        if has_room_to_wait(route, &scene) {
            gather(tour, allowed)?;
        }
        take_step(tour, left.min(pace))?;
    }
}

/// Walks for a second, as soon as the light allows. A trainee who gathered the group again between
/// tries could miss every green.
fn take_step(tour: &mut impl Playable, pace: i64) -> Result<()> {
    while tour.step(&Choice::Walk(pace))? == Outcome::HeldAtLight {}
    Ok(())
}

//! Waiting for the group to catch up.

use crate::playable::Playable;
use crate::Result;
use stet_tour::{Activity, Choice, Figure};

/// A guest who is more than this many centimeters behind is a straggler.
pub const STRAGGLING: usize = 1000;

/// Waits until nobody is more than `allowed` centimeters behind, or else until nobody can come any
/// closer, since the tail of a large group may never be that near. A guest at a curb is only
/// `Standing` while its light is green, so it's enough that each has been standing at some time
/// since anyone last stirred.
pub fn gather(tour: &mut impl Playable, allowed: usize) -> Result<()> {
    let mut before = tour.scene()?.guests;
    let mut settled = vec![false; before.len()];
    while settled.contains(&false) && !tour.stragglers(allowed)?.is_empty() {
        tour.step(&Choice::Wait)?;
        let after = tour.scene()?.guests;
        if before.iter().zip(&after).any(has_stirred) {
            settled.fill(false);
        } else {
            for (is_settled, guest) in settled.iter_mut().zip(&after) {
                *is_settled |= guest.activity != Activity::AtRedLight;
            }
        }
        before = after;
    }
    Ok(())
}

/// Whether a guest moved, looked at a window or got lost in one second, which may let others move.
fn has_stirred((before, after): (&Figure, &Figure)) -> bool {
    match (&before.activity, &after.activity) {
        (Activity::Lost(_), _) => false,
        (Activity::Browsing(_), _) | (_, Activity::Lost(_)) => true,
        _ => before.place != after.place,
    }
}

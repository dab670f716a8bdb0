//! How the fetching trainee goes back for guests who are missing from a head count.

use crate::gathering::{gather, STRAGGLING};
use crate::leading::lead_to;
use crate::playable::Playable;
use crate::trainee::HASTY_PACE;
use crate::Result;
use stet_tour::{Activity, Choice, Outcome, Stretch};

/// The loudest that the guide can call, in decibels. A shout is only about 80.
const TOP_OF_VOICE: i64 = 90;

/// Counts heads, fetches anyone who's missing and returns to the same place. Some guests can't be
/// brought into sight, such as the tail of a long queue, so there are at most two trips. The second
/// keeps the group closed up, in case the first lost someone on the way back.
pub fn fetch_missing(tour: &mut impl Playable, route: &[Stretch]) -> Result<()> {
    for allowed in [STRAGGLING, 0] {
        let (scene, seen) = (tour.scene()?, tour.head_count()?);
        let everyone = 0..scene.guests.len();
        let missing: Vec<_> = everyone.filter(|guest| !seen.contains(guest)).collect();
        if missing.is_empty() {
            break;
        }

        go_back_for(tour, missing)?;
        lead_to(tour, route, scene.guide, HASTY_PACE, allowed)?;
        gather(tour, 0)?;
    }
    Ok(())
}

/// Walks back to each of these guests, and calls on reaching one who's lost or browsing.
fn go_back_for(tour: &mut impl Playable, mut missing: Vec<usize>) -> Result<()> {
    loop {
        let scene = tour.scene()?;
        let is_reached = |guest: usize| scene.guests[guest].place >= scene.guide;
        let needs_call = |guest: usize| {
            matches!(
                scene.guests[guest].activity,
                Activity::Lost(_) | Activity::Browsing(_)
            )
        };
        if missing
            .iter()
            .any(|&guest| is_reached(guest) && needs_call(guest))
        {
            call_out(tour)?;
        }

        missing.retain(|&guest| !is_reached(guest));
        if missing.is_empty() {
            return Ok(());
        }
        // A junction ends a second's walk, so this never overshoots a lost guest.
        while tour.step(&Choice::WalkBack(HASTY_PACE))? == Outcome::HeldAtLight {}
    }
}

/// Calls once, and waits for as long as anyone is walking up a side street.
fn call_out(tour: &mut impl Playable) -> Result<()> {
    let mut choice = Choice::Call(TOP_OF_VOICE);
    loop {
        let before = tour.scene()?.guests;
        tour.step(&choice)?;
        let mut moves = before.iter().zip(tour.scene()?.guests);
        if !moves.any(|(before, after)| after.off_route < before.off_route) {
            return Ok(());
        }
        choice = Choice::Wait;
    }
}

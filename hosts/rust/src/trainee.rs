//! The three trainees, who stand in for a player.

use crate::fetching::fetch_missing;
use crate::gathering::{gather, STRAGGLING};
use crate::leading::{lead_to, stride_to};
use crate::playable::Playable;
use crate::Result;
use stet_tour::Stretch;

pub const HASTY_PACE: i64 = 160;
const CAREFUL_PACE: i64 = 110;

#[derive(Clone, Copy, Debug, PartialEq)]
pub enum Trainee {
    /// Strides ahead, and starts talking on arrival.
    Hasty,
    /// Waits for stragglers while that helps, once the group has room to stand clear of the road.
    /// Lets the group gather before a story.
    Careful,
    /// Strides ahead too, but counts heads before a story, and goes back for anyone who's missing.
    Fetching,
}

impl Trainee {
    /// Takes the group on to `place`.
    pub fn walk_to(self, tour: &mut impl Playable, route: &[Stretch], place: i64) -> Result<()> {
        match self {
            Trainee::Hasty | Trainee::Fetching => stride_to(tour, place, HASTY_PACE),
            Trainee::Careful => lead_to(tour, route, place, CAREFUL_PACE, STRAGGLING),
        }
    }

    /// Does whatever this trainee does between reaching a stop and beginning its story.
    pub fn get_ready(self, tour: &mut impl Playable, route: &[Stretch]) -> Result<()> {
        match self {
            Trainee::Hasty => Ok(()),
            Trainee::Careful => gather(tour, 0),
            Trainee::Fetching => fetch_missing(tour, route),
        }
    }
}

//! The library only says who is in the road now, so the game has to look after every second.

use crate::playable::Playable;
use crate::Result;
use std::collections::btree_map::{BTreeMap, Entry};
use std::ops::Deref;
use stet_tour::{Choice, Guest, Outcome, Story, Stretch, Tour};

/// A tour that remembers who was ever in the road on red.
pub struct WatchedTour {
    tour: Tour,
    first_in_the_road: BTreeMap<usize, usize>,
}

impl WatchedTour {
    pub fn new(route: &[Stretch], guests: &[Guest], stories: &[Story]) -> Result<Self> {
        Ok(Self {
            tour: Tour::new(route, guests, stories)?,
            first_in_the_road: BTreeMap::new(),
        })
    }

    /// Each guest who was ever in the road, with the first such time.
    pub fn first_in_the_road(&self) -> &BTreeMap<usize, usize> {
        &self.first_in_the_road
    }
}

impl Playable for WatchedTour {
    fn step(&mut self, choice: &Choice) -> Result<Outcome> {
        let outcome = self.tour.step(choice)?;
        for guest in self.tour.in_the_road()? {
            if let Entry::Vacant(first) = self.first_in_the_road.entry(guest) {
                first.insert(self.tour.scene()?.time);
            }
        }
        Ok(outcome)
    }
}

impl Deref for WatchedTour {
    type Target = Tour;

    fn deref(&self) -> &Tour {
        &self.tour
    }
}

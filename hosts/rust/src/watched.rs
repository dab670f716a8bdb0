//! The library only says who is in the road now, so the game has to look after every second.

use crate::Result;
use std::collections::btree_map::{BTreeMap, Entry};
use std::ops::Deref;
use stet_tour::{Choice, Guest, Outcome, Story, Stretch, Tour};

/// A tour that remembers who was ever in the road on red. It can be read like any
/// other, but only played through its own `step`, so that no second is missed.
pub struct WatchedTour {
    tour: Tour,
    first_in_the_road: BTreeMap<usize, usize>,
    /// Each choice so far, with the scene before it.
    #[cfg(test)]
    pub history: Vec<(stet_tour::Scene, Choice)>,
}

impl WatchedTour {
    pub fn new(route: &[Stretch], guests: &[Guest], stories: &[Story]) -> Result<Self> {
        Ok(Self {
            tour: Tour::new(route, guests, stories)?,
            first_in_the_road: BTreeMap::new(),
            #[cfg(test)]
            history: Vec::new(),
        })
    }

    pub fn step(&mut self, choice: &Choice) -> Result<Outcome> {
        #[cfg(test)]
        self.history.push((self.tour.scene()?, choice.clone()));

        let outcome = self.tour.step(choice)?;
        for guest in self.tour.in_the_road()? {
            if let Entry::Vacant(first) = self.first_in_the_road.entry(guest) {
                first.insert(self.tour.scene()?.time);
            }
        }
        Ok(outcome)
    }

    /// Each guest who was ever in the road, with the first such time.
    pub fn first_in_the_road(&self) -> &BTreeMap<usize, usize> {
        &self.first_in_the_road
    }
}

impl Deref for WatchedTour {
    type Target = Tour;

    fn deref(&self) -> &Tour {
        &self.tour
    }
}

//! The game's loop: a trainee walks to each of the old town's stops, and tells its story.

use crate::gathering::gather;
use crate::playable::Playable;
use crate::trainee::Trainee;
use crate::watched::WatchedTour;
use crate::{debrief, old_town, Result};
use stet_tour::{Choice, Guest, Outcome, Speech, Stretch};

/// How loud every trainee tells a story, in decibels.
const VOICE: i64 = 72;

/// Plays the whole tour, and returns it with a log of what the trainee found at each stop.
pub fn play(trainee: Trainee) -> Result<(WatchedTour, Vec<String>)> {
    play_with(trainee, &old_town::route(), old_town::guests())
}

/// Plays the old town's stops with any route and named guests.
pub fn play_with(
    trainee: Trainee,
    route: &[Stretch],
    guests: Vec<(&str, Guest)>,
) -> Result<(WatchedTour, Vec<String>)> {
    let (names, guests): (Vec<_>, Vec<_>) = guests.into_iter().unzip();
    let stops = old_town::stops();
    let stories: Vec<_> = stops.iter().map(|stop| stop.story.clone()).collect();

    let mut tour = WatchedTour::new(route, &guests, &stories)?;
    let mut log = Vec::new();
    for (story, stop) in stops.iter().enumerate() {
        trainee.walk_to(&mut tour, route, stop.place)?;
        trainee.get_ready(&mut tour, route)?;
        debug_assert_eq!(tour.scene()?.guide, stop.place);
        log.extend(debrief::describe_stop(&tour, stop.title, &names)?);

        for passage in 0..stop.story.passages.len() {
            let speak = Choice::Speak(Speech {
                story,
                passage,
                voice: VOICE,
            });
            while tour.step(&speak)? != Outcome::FinishedPassage {}
        }
    }

    // Someone who is still on the way may yet get lost, so the debrief waits for them.
    gather(&mut tour, 0)?;
    Ok((tour, log))
}

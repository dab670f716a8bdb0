//! Checks that the game can read what everyone has heard in every frame. test/hosts.sh runs this in
//! a release build.

mod common;

use common::three_hours_of_stories;
use std::time::{Duration, Instant};
use stet_tour::{Choice, Guest, Speech, Story, Stretch, Tour};

/// Returns the time of the quickest of many readings, so that a busy machine doesn't count.
fn reading_time(tour: &Tour) -> Duration {
    let times = (0..50).map(|_| {
        let start = Instant::now();
        tour.heard().unwrap();
        start.elapsed()
    });
    times.min().unwrap()
}

#[test]
#[cfg_attr(debug_assertions, ignore = "the limit is for a release build")]
fn a_reading_after_three_hours_with_two_hundred_guests_takes_under_two_milliseconds() {
    let tour = three_hours_of_stories(Stretch::with_defaults(1000), 90, 95);
    let heard = tour.heard().unwrap();
    let seconds: i64 = heard.iter().flatten().map(|heard| heard.seconds).sum();
    assert_eq!(seconds, 1_075_110);

    let time = reading_time(&tour);
    assert!(time < Duration::from_millis(2), "{time:?}");
}

/// Returns a tour in which everyone has heard the first `told` seconds of each passage.
fn tour_after_telling(guests: usize, passages: usize, length: i64, told: i64) -> Tour {
    let story = Story {
        passages: vec![length; passages],
    };
    let guests = vec![Guest::with_defaults(); guests];
    let mut tour = Tour::new(&[Stretch::with_defaults(1000)], &guests, &[story]).unwrap();
    for passage in 0..passages {
        let speak = Choice::Speak(Speech {
            story: 0,
            passage,
            voice: 72,
        });
        for _ in 0..told {
            tour.step(&speak).unwrap();
        }
    }
    tour
}

#[test]
#[cfg_attr(
    debug_assertions,
    ignore = "a debug build's own work could hide the library's"
)]
fn a_reading_takes_no_longer_for_long_passages_however_much_of_them_was_heard() {
    for (guests, passages) in [(200, 1), (20, 10), (1, 200)] {
        for (length, told) in [(180, 0), (180, 180), (3600, 3600), (86_400, 1)] {
            let short = tour_after_telling(guests, passages, 1, told.min(1));
            let long = tour_after_telling(guests, passages, length, told);

            // The two take turns, so that a spell of load can't fall on just one of them.
            let (mut short_time, mut long_time) = (Duration::MAX, Duration::MAX);
            for _ in 0..10 {
                short_time = short_time.min(reading_time(&short));
                long_time = long_time.min(reading_time(&long));
            }
            assert!(
                long_time < 3 * short_time,
                "{guests} {passages} {length} {told}: {long_time:?} and {short_time:?}"
            );
        }
    }
}

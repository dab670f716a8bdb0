//! Checks that the game can read what everyone has heard in every frame. test/hosts.sh runs this in
//! a release build.

use std::time::{Duration, Instant};
use stet_tour::{Choice, Guest, Speech, Story, Stretch, Tour};

/// Returns the time of the quickest of many readings, so that a busy machine doesn't count.
fn reading_time(tour: &Tour) -> Duration {
    let times = (0..50).map(|_| {
        let start = Instant::now();
        tour.heard().unwrap();
        start.elapsed()
    });
    times.min().unwrap()
}

#[test]
#[cfg_attr(debug_assertions, ignore = "the limit is for a release build")]
fn a_reading_after_three_hours_with_two_hundred_guests_takes_under_two_milliseconds() {
    let route = vec![Stretch::with_defaults(1000); 500];
    let stories = vec![
        Story {
            passages: vec![180]
        };
        30
    ];
    let mut tour = Tour::new(&route, &vec![Guest::with_defaults(); 200], &stories).unwrap();
    for story in 0..30 {
        let speak = Choice::Speak(Speech {
            story,
            passage: 0,
            voice: 95,
        });
        for choice in [Choice::Walk(90), speak] {
            for _ in 0..180 {
                tour.step(&choice).unwrap();
            }
        }
    }

    let heard = tour.heard().unwrap();
    let seconds: i64 = heard.iter().flatten().map(|heard| heard.seconds).sum();
    assert_eq!(seconds, 1_075_110);

    let time = reading_time(&tour);
    assert!(time < Duration::from_millis(2), "{time:?}");
}

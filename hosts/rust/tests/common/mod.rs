//! What long_tours.rs and speed.rs share.

use stet_tour::{Choice, Guest, Speech, Story, Stretch, Tour};

/// Plays three hours with 200 guests on 500 copies of `street`. The guide walks for three minutes and
/// tells a story for three, 30 times over.
pub fn three_hours_of_stories(street: Stretch, pace: i64, voice: i64) -> Tour {
    let guests = vec![Guest::with_defaults(); 200];
    let story = Story {
        passages: vec![180],
    };
    let mut tour = Tour::new(&vec![street; 500], &guests, &vec![story; 30]).unwrap();
    for story in 0..30 {
        let speak = Choice::Speak(Speech {
            story,
            passage: 0,
            voice,
        });
        for choice in [Choice::Walk(pace), speak] {
            for _ in 0..180 {
                tour.step(&choice).unwrap();
            }
        }
    }
    tour
}

//! Checks that the library's values and errors reach Rust as they should.

use stet_tour::{
    stet, BadRoute, Choice, Ground, Guest, Light, Outcome, Speech, Story, Stretch, Tour,
};

fn street(length: i64) -> Stretch {
    Stretch::with_defaults(length)
}

#[test]
fn the_guide_walks_to_the_end() {
    let mut tour = Tour::new(&[street(100)], &[], &[]).unwrap();
    assert_eq!(tour.step(&Choice::Walk(120)).unwrap(), Outcome::Walked);
    assert_eq!(tour.step(&Choice::Walk(120)).unwrap(), Outcome::AtEnd);
    assert_eq!(tour.scene().unwrap().guide, 100);
}

#[test]
fn the_readme_shows_the_example_as_it_is() {
    let example = include_str!("../examples/first_tour.rs");
    assert!(include_str!("../../../README.md").contains(example));
}

#[test]
fn the_example_in_the_readme_gives_the_numbers_that_it_says() {
    let slow = Guest {
        pace: 70,
        ..Guest::with_defaults()
    };
    let guests = [Guest::with_defaults(), slow];
    let mut tour = Tour::new(&[street(5000)], &guests, &[Story { passages: vec![30] }]).unwrap();

    while tour.step(&Choice::Walk(130)).unwrap() != Outcome::AtEnd {}
    let stragglers = tour.stragglers(1000).unwrap();
    assert_eq!(stragglers.len(), 1);
    assert_eq!((stragglers[0].guest, stragglers[0].behind / 100), (1, 22));

    let speak = Choice::Speak(Speech {
        story: 0,
        passage: 0,
        voice: 72,
    });
    while tour.step(&speak).unwrap() != Outcome::FinishedPassage {}
    let heard = &tour.heard().unwrap()[0];
    assert_eq!((heard[0].seconds, heard[1].seconds), (30, 7));
}

#[test]
fn a_bad_route_is_refused() {
    assert!(matches!(
        Tour::new(&[], &[], &[]),
        Err(stet::Error::Failed(BadRoute::Empty))
    ));
    assert!(matches!(
        Tour::new(&[street(0)], &[], &[]),
        Err(stet::Error::Call(_))
    ));
}

#[test]
fn a_pace_out_of_range_is_rejected_and_the_tour_goes_on() {
    let mut tour = Tour::new(&[street(100)], &[], &[]).unwrap();
    let refused = tour.step(&Choice::Walk(-1));
    assert!(matches!(refused, Err(stet::Error::Call(error)) if !error.handles_closed));
    assert_eq!(tour.scene().unwrap().time, 0);
}

#[test]
fn a_missing_passage_is_refused_with_a_message() {
    let mut tour = Tour::new(&[street(100)], &[], &[Story { passages: vec![5] }]).unwrap();
    let refused = tour.step(&Choice::Speak(Speech {
        story: 0,
        passage: 1,
        voice: 70,
    }));
    assert_eq!(
        refused.unwrap_err().to_string(),
        "there's no passage 1 of story 0"
    );
}

#[test]
fn the_largest_numbers_are_safe() {
    let (far, day) = (4_000_000_000, 86_400);
    let light = Light {
        green: day,
        red: day,
        offset: u32::MAX,
    };
    let stretch = Stretch {
        ground: Ground::Crossing(light),
        abreast: i64::MAX,
        sight: far,
        noise: 0,
        ..street(far)
    };
    let guest = Guest {
        pace: far,
        ..Guest::with_defaults()
    };
    let mut tour = Tour::new(
        &[stretch],
        &[guest],
        &[Story {
            passages: vec![day],
        }],
    )
    .unwrap();

    assert_eq!(tour.step(&Choice::Walk(far)).unwrap(), Outcome::Walked);
    assert_eq!(tour.head_count().unwrap(), [0]);
    tour.step(&Choice::Speak(Speech {
        story: 0,
        passage: 0,
        voice: 194,
    }))
    .unwrap();
    assert_eq!(tour.heard().unwrap()[0][0].seconds, 1);
    assert_eq!(tour.stragglers(0).unwrap()[0].behind, 80);
}

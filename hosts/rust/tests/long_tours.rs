//! Plays tours of three hours, with 200 guests and 500 stretches.

mod common;

use common::three_hours_of_stories;
use stet_tour::{Choice, Ground, Guest, Light, Outcome, Stretch, Tour};

#[test]
fn two_hundred_guests_tour_five_hundred_streets_for_three_hours() {
    let street = Stretch {
        abreast: 10,
        noise: 40,
        ends_in_junction: true,
        ..Stretch::with_defaults(1000)
    };
    let tour = three_hours_of_stories(street, 100, 80);

    assert_eq!(tour.scene().unwrap().guide, 500_000);
    assert_eq!(tour.head_count().unwrap().len(), 200);
    assert!(tour
        .heard()
        .unwrap()
        .iter()
        .flatten()
        .all(|heard| heard.seconds == 180));
}

#[test]
fn two_hundred_guests_are_called_back_and_turn_wrong_for_three_hours() {
    let fork = Stretch {
        abreast: 200,
        ends_in_junction: true,
        ..Stretch::with_defaults(1000)
    };
    let guests = vec![Guest::with_defaults(); 200];
    let mut tour = Tour::new(&vec![fork; 500], &guests, &[]).unwrap();
    for _ in 0..20 {
        tour.step(&Choice::Walk(1000)).unwrap();
    }
    for _ in 0..10_800 {
        assert_eq!(tour.step(&Choice::Call(194)).unwrap(), Outcome::Called);
    }
    while tour.step(&Choice::WalkBack(4_000_000_000)).unwrap() != Outcome::AtStart {}

    // From the first call on, each guest gets back in one second and turns wrong in the next.
    let turns = tour.wrong_turns().unwrap();
    assert!(turns.len() > 200 * 5300);
    assert_eq!(
        turns.iter().filter(|lost| lost.got_back.is_none()).count(),
        200
    );
}

#[test]
fn two_hundred_guests_are_called_over_a_single_file_crossing_for_three_hours() {
    let mut route = vec![Stretch::with_defaults(1); 499];
    route.push(Stretch {
        ground: Ground::Crossing(Light::with_defaults(1000, 86_400)),
        abreast: 1,
        ..Stretch::with_defaults(1_000_000)
    });
    let guests: Vec<_> = (100..300)
        .map(|pace| Guest {
            pace,
            ..Guest::with_defaults()
        })
        .collect();
    let mut tour = Tour::new(&route, &guests, &[]).unwrap();
    for _ in 0..800 {
        tour.step(&Choice::Walk(1_000_000)).unwrap();
    }
    for _ in 0..10_000 {
        tour.step(&Choice::Call(194)).unwrap();
    }

    let scene = tour.scene().unwrap();
    assert!(scene.guests.iter().all(|guest| guest.place == 1_000_499));
    assert!(tour.in_the_road().unwrap().is_empty());
}

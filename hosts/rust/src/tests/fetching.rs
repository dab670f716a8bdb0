//! Tests the fetching trainee, in the old town and on small routes.

use super::helpers::{begin, in_time, length_of};
use crate::fetching::fetch_missing;
use crate::game::play;
use crate::playable::Playable;
use crate::trainee::Trainee;
use crate::watched::WatchedTour;
use stet_tour::{Choice, Ground, Guest, Light, Stretch};

#[test]
fn the_fetching_trainee_begins_each_story_at_its_stop_with_everyone_in_sight() {
    let (tour, log) = play(Trainee::Fetching).unwrap();
    let stories = log.iter().filter(|line| line.contains("begins"));
    let is_full: Vec<_> = stories
        .map(|line| line.ends_with("8 of 8 in sight"))
        .collect();
    assert_eq!(is_full, [true; 3]);
    assert_eq!(tour.scene().unwrap().guide, 24_000);
    assert_eq!(tour.head_count().unwrap().len(), 8);
    assert!(tour
        .wrong_turns()
        .unwrap()
        .iter()
        .all(|lost| lost.got_back.is_some()));
}

fn guest(pace: i64) -> Guest {
    Guest {
        pace,
        ..Guest::with_defaults()
    }
}

/// A street that ends in a junction, from which one can see `sight` over the next 10 m.
fn fork(ground: Ground, sight: i64) -> Vec<Stretch> {
    let street = Stretch {
        ends_in_junction: true,
        ..Stretch::with_defaults(2000)
    };
    let beyond = Stretch {
        ground,
        sight,
        ..Stretch::with_defaults(1000)
    };
    vec![street, beyond, Stretch::with_defaults(2000)]
}

/// Hurries to the end of the route, dawdles there and then fetches whoever is missing.
fn hurry_and_fetch(route: &[Stretch], guests: &[Guest], dawdle: usize) -> WatchedTour {
    let (route, end) = (route.to_vec(), length_of(route));
    let mut tour = begin(&route, guests);
    in_time(move || {
        Trainee::Fetching.walk_to(&mut tour, &route, end).unwrap();
        for _ in 0..dawdle {
            tour.step(&Choice::Wait).unwrap();
        }
        assert_ne!(
            tour.head_count().unwrap().len(),
            tour.scene().unwrap().guests.len()
        );

        fetch_missing(&mut tour, &route).unwrap();
        assert_eq!(tour.scene().unwrap().guide, end);
        tour
    })
}

#[test]
fn guests_are_fetched_from_two_side_streets() {
    let route = [fork(Ground::Level, 1500), fork(Ground::Level, 1500)].concat();
    let tour = hurry_and_fetch(&route, &[guest(160), guest(40), guest(110)], 60);
    assert_eq!(tour.head_count().unwrap(), [0, 1, 2]);

    let turns = tour.wrong_turns().unwrap();
    let stretches: Vec<_> = turns.iter().map(|lost| lost.turn.stretch).collect();
    assert_eq!(stretches, [0, 3]);
    assert!(turns.iter().all(|lost| lost.got_back.is_some()));
}

fn fetch_over_crossing(light: Light, sight: i64, dawdle: usize) -> WatchedTour {
    let route = fork(Ground::Crossing(light), sight);
    hurry_and_fetch(&route, &[guest(20), guest(30), guest(70)], dawdle)
}

#[test]
fn everyone_is_fetched_whatever_the_light_and_wherever_they_have_got_to() {
    for (green, red, sight) in [
        (1, 1, 500),
        (1, 1, 1500),
        (1, 5, 1500),
        (20, 40, 500),
        (20, 40, 1500),
    ] {
        for dawdle in 0..60 {
            let tour = fetch_over_crossing(Light::with_defaults(green, red), sight, dawdle);
            assert_eq!(
                tour.head_count().unwrap(),
                [0, 1, 2],
                "{green} {red} {sight} {dawdle}"
            );
        }
    }
}

/// The light holds the guests at the junction, from which they can only see halfway across.
#[test]
fn guests_who_could_only_be_kept_by_waiting_in_the_road_are_given_up() {
    for dawdle in 0..60 {
        let tour = fetch_over_crossing(Light::with_defaults(1, 5), 500, dawdle);
        let guests = tour.scene().unwrap().guests;
        assert!(guests.iter().all(|guest| guest.off_route > 0), "{dawdle}");
        assert!(tour.first_in_the_road().is_empty(), "{dawdle}");
    }
}

#[test]
fn a_guest_who_hears_no_call_is_given_up_and_the_others_are_fetched() {
    let deaf = Guest {
        hearing_loss: 100,
        ..guest(40)
    };
    let tour = hurry_and_fetch(&fork(Ground::Level, 1500), &[deaf, guest(40)], 60);
    assert_eq!(tour.head_count().unwrap(), [1]);
}

#[test]
fn the_trainee_begins_though_the_tail_of_a_long_queue_is_out_of_sight() {
    let lane = Stretch {
        abreast: 1,
        sight: 800,
        ..Stretch::with_defaults(5000)
    };
    let tour = hurry_and_fetch(&[lane], &vec![guest(130); 30], 0);
    assert_eq!(tour.head_count().unwrap().len(), 10);
}

//! Tests that gathering the group always ends, and never too soon.

use super::helpers::{begin, in_time, light, places};
use crate::gathering::gather;
use crate::playable::Playable;
use crate::trainee::Trainee;
use crate::watched::WatchedTour;
use stet_tour::{Choice, Ground, Guest, Light, Stretch};

/// Leads twelve guests to `place` on a road that's crossed in two halves, and gathers them.
fn gather_on_divided_road(first: Light, second: Light, place: i64) -> WatchedTour {
    let half = |light, abreast| Stretch {
        ground: Ground::Crossing(light),
        abreast,
        ..Stretch::with_defaults(400)
    };
    let street = Stretch::with_defaults(1000);
    let route = [street.clone(), half(first, 2), half(second, 1), street];
    let mut tour = begin(&route, &vec![Guest::with_defaults(); 12]);
    Trainee::Hasty.walk_to(&mut tour, &route, place).unwrap();

    in_time(move || {
        gather(&mut tour, 0).unwrap();
        tour
    })
}

#[test]
fn a_group_gathers_at_two_lights_that_are_never_green_together() {
    let tour = gather_on_divided_road(light(20, 0), light(20, 30), 1480);
    assert_eq!(
        places(&tour),
        [1400, 1400, 1320, 1320, 1240, 1240, 1160, 1160, 1080, 1080, 1000, 1000]
    );
}

#[test]
fn gathering_ends_with_nobody_left_to_come_whatever_the_lights() {
    for green in [1, 20, 59] {
        for offset in [0, 10, 30] {
            for place in (1000..2400).step_by(40) {
                let (first, second) = (light(green, 0), light(green, offset));
                let mut tour = gather_on_divided_road(first, second, place);
                let gathered = places(&tour);
                for _ in 0..120 {
                    tour.step(&Choice::Wait).unwrap();
                }
                assert_eq!(places(&tour), gathered, "{green} {offset} {place}");
            }
        }
    }
}

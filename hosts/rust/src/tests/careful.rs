//! Tests the careful trainee, in the old town and on small routes.

use super::helpers::{begin, in_time, length_of, light, places};
use crate::game::{play, play_with};
use crate::gathering::{gather, STRAGGLING};
use crate::old_town;
use crate::trainee::Trainee;
use crate::watched::WatchedTour;
use stet_tour::{Ground, Guest, Light, Stretch, Window};

/// Has the careful trainee lead this many default guests to the end of the route.
fn lead_carefully(route: &[Stretch], guests: usize) -> WatchedTour {
    let (route, end) = (route.to_vec(), length_of(route));
    let mut tour = begin(&route, &vec![Guest::with_defaults(); guests]);
    in_time(move || {
        Trainee::Careful.walk_to(&mut tour, &route, end).unwrap();
        tour
    })
}

#[test]
fn the_careful_trainee_walks_on_when_the_tail_of_a_closed_up_group_is_far_back() {
    for (abreast, guests) in [(3, 37), (1, 13)] {
        let street = Stretch {
            abreast,
            ..Stretch::with_defaults(5000)
        };
        let mut tour = lead_carefully(&[street], guests);
        assert_eq!(tour.scene().unwrap().guide, 5000);

        gather(&mut tour, 0).unwrap();
        let stragglers = tour.stragglers(STRAGGLING).unwrap();
        assert_eq!(stragglers.len(), 1);
        assert_eq!(stragglers[0].behind, 1040);
    }
}

#[test]
fn the_careful_trainee_gets_to_the_end_whatever_the_group_and_the_lights() {
    let brief = |red, offset| Light {
        green: 1,
        red,
        offset,
    };
    for guests in [0, 1, 12, 13, 37, 100] {
        for abreast in [1, 3] {
            for (first, second) in [
                (brief(1, 0), brief(1, 0)),
                (brief(1, 0), brief(1, 1)),
                (brief(5, 0), brief(5, 3)),
                (light(20, 0), light(20, 30)),
            ] {
                let stretch = |length, ground| Stretch {
                    ground,
                    abreast,
                    ..Stretch::with_defaults(length)
                };
                let route = [
                    stretch(1200, Ground::Level),
                    stretch(400, Ground::Crossing(first)),
                    stretch(400, Ground::Crossing(second)),
                    stretch(300, Ground::Stairs),
                ];
                assert_eq!(lead_carefully(&route, guests).scene().unwrap().guide, 2300);
            }
        }
    }
}

#[test]
fn the_careful_trainee_only_leaves_a_straggler_once_the_group_has_closed_up() {
    let street = Stretch {
        windows: vec![Window {
            at: 1500,
            wares: "books".into(),
        }],
        ..Stretch::with_defaults(5000)
    };
    let route = [street];
    for size in [2, 37, 60] {
        let mut guests = vec![Guest::with_defaults(); size];
        guests[0].pace = 20;
        guests[1].temptations = [("books".to_string(), 90)].into();
        let mut tour = begin(&route, &guests);
        for from in (0..4900).step_by(100) {
            let route = route.clone();
            tour = in_time(move || {
                Trainee::Careful
                    .walk_to(&mut tour, &route, from + 100)
                    .unwrap();
                tour
            });

            // Three fit abreast, so a guest has no room within 80 cm of the third person ahead.
            let mut queue = [vec![from; 3], places(&tour)].concat();
            queue.sort_by_key(|place| -place);
            let is_closed_up = queue.windows(4).all(|four| four[0] - four[3] <= 80);
            let is_near = from - queue.last().unwrap() <= 1000;
            assert!(is_near || is_closed_up, "{from} {queue:?}");
        }
    }
}

#[test]
fn the_careful_trainee_leaves_nobody_in_the_ring_road_whatever_the_light_and_the_group() {
    for copies in [1, 2, 5] {
        for offset in 0..60 {
            let mut route = old_town::route();
            route[1].ground = Ground::Crossing(light(15, offset));
            let guests = vec![old_town::guests(); copies].concat();
            let (tour, _) = in_time(move || play_with(Trainee::Careful, &route, guests).unwrap());

            assert_eq!(tour.scene().unwrap().guide, 24_000);
            assert_eq!(tour.first_in_the_road(), &[].into(), "{copies} {offset}");
            assert_eq!(tour.wrong_turns().unwrap(), [], "{copies} {offset}");
        }
    }
}

#[test]
fn the_careful_trainee_brings_a_slow_guest_over_a_crossing_with_nobody_left_in_the_road() {
    for abreast in [3, 1] {
        for offset in 0..60 {
            let road = Stretch {
                ground: Ground::Crossing(light(15, offset)),
                abreast,
                ..Stretch::with_defaults(1500)
            };
            let route = [
                Stretch::with_defaults(3000),
                road,
                Stretch::with_defaults(4000),
            ];
            let mut guests = vec![Guest::with_defaults(); 12];
            guests[11].pace = 60;
            let mut tour = begin(&route, &guests);
            let tour = in_time(move || {
                Trainee::Careful.walk_to(&mut tour, &route, 8500).unwrap();
                gather(&mut tour, 0).unwrap();
                tour
            });

            assert_eq!(places(&tour).iter().min(), Some(&8180));
            assert_eq!(tour.first_in_the_road(), &[].into(), "{abreast} {offset}");
        }
    }
}

#[test]
fn the_careful_trainee_loses_a_guest_in_a_crowd_rather_than_wait_in_the_road() {
    let lost_in_the_crowd = vec![(1, 53, None)];
    for (sight, expected) in [(1500, lost_in_the_crowd), (5000, vec![])] {
        let route = [
            Stretch {
                ends_in_junction: true,
                ..Stretch::with_defaults(3000)
            },
            Stretch {
                ground: Ground::Crossing(light(15, 30)),
                ..Stretch::with_defaults(1500)
            },
            Stretch {
                sight,
                ..Stretch::with_defaults(4000)
            },
        ];
        let mut guests = vec![Guest::with_defaults(); 2];
        guests[1].pace = 60;
        let mut tour = begin(&route, &guests);
        let tour = in_time(move || {
            Trainee::Careful.walk_to(&mut tour, &route, 8500).unwrap();
            gather(&mut tour, 0).unwrap();
            tour
        });

        let turns = tour.wrong_turns().unwrap();
        let lost: Vec<_> = turns
            .iter()
            .map(|lost| (lost.guest, lost.turn.time, lost.got_back))
            .collect();
        assert_eq!(lost, expected);
        assert!(tour.first_in_the_road().is_empty(), "{sight}");
    }
}

#[test]
fn the_careful_trainee_waits_no_longer_than_the_old_town_needs() {
    let (_, log) = play(Trainee::Careful).unwrap();
    let times: Vec<_> = log.iter().map(|line| &line[..4]).collect();
    assert_eq!(times, ["2:17", "6:51", "9:44"]);
}

#[test]
fn the_careful_trainee_keeps_everyone_and_is_heard_by_all() {
    let (tour, _) = play(Trainee::Careful).unwrap();
    assert_eq!(tour.wrong_turns().unwrap(), []);
    assert_eq!(tour.head_count().unwrap(), [0, 1, 2, 3, 4, 5, 6, 7]);
    assert!(tour
        .heard()
        .unwrap()
        .iter()
        .flatten()
        .all(|heard| heard.seconds == heard.length));
}

//! Tests where the trainees wait for stragglers, in invented towns. To see what a wait does to the
//! group, the tour is played again up to that second, and the guide then stays until everyone has
//! closed up.

use super::helpers::{begin, in_time, length_of};
use crate::fetching::fetch_missing;
use crate::gathering::{gather, STRAGGLING};
use crate::playable::Playable;
use crate::trainee::Trainee;
use crate::watched::WatchedTour;
use crate::Result;
use std::ops::Deref;
use stet_tour::{Choice, Ground, Guest, Light, Outcome, Scene, Stretch, Tour, Window};

struct Rng(u64);

impl Rng {
    fn below(&mut self, limit: i64) -> i64 {
        self.0 = self
            .0
            .wrapping_mul(6_364_136_223_846_793_005)
            .wrapping_add(1);
        (self.0 >> 33) as i64 % limit
    }
}

/// A tour that keeps each choice, with the scene before it.
struct RecordedTour {
    tour: WatchedTour,
    history: Vec<(Scene, Choice)>,
}

impl Playable for RecordedTour {
    fn step(&mut self, choice: &Choice) -> Result<Outcome> {
        self.history.push((self.tour.scene()?, choice.clone()));
        self.tour.step(choice)
    }
}

impl Deref for RecordedTour {
    type Target = Tour;

    fn deref(&self) -> &Tour {
        &self.tour
    }
}

struct Town {
    route: Vec<Stretch>,
    guests: Vec<Guest>,
}

impl Town {
    /// Invents crossings, stairs and streets of all widths, where guests only have to queue.
    fn plain(rng: &mut Rng) -> Self {
        let route = (0..2 + rng.below(6)).map(|_| Stretch {
            ground: match rng.below(6) {
                0 => Ground::Stairs,
                1 | 2 => Ground::Crossing(Light {
                    green: 3 + rng.below(15),
                    red: 1 + rng.below(30),
                    offset: rng.below(60) as u32,
                }),
                _ => Ground::Level,
            },
            abreast: 1 + rng.below(5),
            sight: 200 + rng.below(2000),
            ends_in_corner: rng.below(3) == 0,
            ..Stretch::with_defaults(100 + rng.below(1200))
        });
        let route = route.collect();
        let guests = (0..1 + rng.below(20)).map(|_| Guest {
            pace: 40 + rng.below(120),
            stair_pace: 20 + rng.below(60),
            ..Guest::with_defaults()
        });
        let guests = guests.collect();
        Self { route, guests }
    }

    /// Adds junctions, shoppers, and crowds in which one can hardly see the next row.
    fn distracting(rng: &mut Rng) -> Self {
        let mut town = Self::plain(rng);
        for stretch in &mut town.route {
            stretch.ends_in_junction = rng.below(4) == 0;
            stretch.windows = vec![Window {
                at: 1 + rng.below(stretch.length),
                wares: "books".into(),
            }];
            if rng.below(4) == 0 {
                stretch.sight = 60 + rng.below(140);
            }
        }
        for guest in &mut town.guests {
            if rng.below(8) == 0 {
                guest.temptations = [("books".to_string(), 1 + rng.below(30))].into();
            }
        }
        town
    }

    fn end(&self) -> i64 {
        length_of(&self.route)
    }

    /// Has the trainee lead the group to the end, and returns each choice with the scene before it.
    fn lead(&self, trainee: Trainee) -> Vec<(Scene, Choice)> {
        let mut tour = RecordedTour {
            tour: begin(&self.route, &self.guests),
            history: Vec::new(),
        };
        let (route, end) = (self.route.clone(), self.end());
        let tour = in_time(move || {
            trainee.walk_to(&mut tour, &route, end).unwrap();
            if trainee == Trainee::Fetching {
                fetch_missing(&mut tour, &route).unwrap();
            }
            tour
        });
        assert_eq!(tour.scene().unwrap().guide, end);
        tour.history
    }

    /// Returns how things end up if the guide stays where this history leads.
    fn stay_after(&self, history: &[(Scene, Choice)]) -> Scene {
        let mut tour = begin(&self.route, &self.guests);
        for (_, choice) in history {
            tour.step(choice).unwrap();
        }
        gather(&mut tour, 0).unwrap();
        tour.scene().unwrap()
    }

    /// Whether the guide, or anyone behind the guide, is between the curbs of a crossing.
    fn is_road_occupied(&self, scene: &Scene) -> bool {
        let mut places: Vec<_> = scene.guests.iter().map(|guest| guest.place).collect();
        places.retain(|&place| place < scene.guide);
        places.push(scene.guide);

        let mut end = 0;
        self.route.iter().any(|stretch| {
            let start = end;
            end += stretch.length;
            matches!(stretch.ground, Ground::Crossing(_))
                && places.iter().any(|&place| start < place && place < end)
        })
    }
}

/// Whether someone walked up a side street between these scenes, and so is what the guide waits for.
fn is_anyone_returning(before: &Scene, after: &Scene) -> bool {
    let mut moves = before.guests.iter().zip(&after.guests);
    moves.any(|(before, after)| after.off_route < before.off_route)
}

/// Checks every place where the trainee waits for stragglers on the way, and returns how many.
fn check_waits(trainee: Trainee) -> usize {
    let mut waits = 0;
    for seed in 0..400 {
        let invent = [Town::plain, Town::distracting][seed % 2];
        let town = invent(&mut Rng(seed as u64));
        let history = town.lead(trainee);
        let mut checked = None;
        for (time, (scene, choice)) in history.iter().enumerate().skip(1) {
            let is_on_the_way = scene.guide < town.end() && checked != Some(scene.guide);
            if *choice == Choice::Wait
                && is_on_the_way
                && !is_anyone_returning(&history[time - 1].0, scene)
            {
                let closed_up = town.stay_after(&history[..time]);
                assert!(!town.is_road_occupied(&closed_up), "town {seed} at {time}");
                checked = Some(scene.guide);
                waits += 1;
            }
        }
    }
    waits
}

#[test]
fn the_careful_trainee_never_waits_where_the_group_would_stand_in_the_road() {
    assert!(check_waits(Trainee::Careful) > 100);
}

#[test]
fn the_fetching_trainee_never_waits_on_its_way_where_the_group_would_stand_in_the_road() {
    assert!(check_waits(Trainee::Fetching) > 100);
}

#[test]
fn the_careful_trainee_only_walks_on_from_a_straggler_to_clear_the_road_or_once_closed_up() {
    let places =
        |scene: &Scene| -> Vec<_> { scene.guests.iter().map(|guest| guest.place).collect() };
    for seed in 0..200 {
        let town = Town::plain(&mut Rng(seed));
        let history = town.lead(Trainee::Careful);
        for (time, (scene, choice)) in history.iter().enumerate().skip(1) {
            let (before, last_choice) = &history[time - 1];
            let is_held_at_light = *last_choice != Choice::Wait && before.guide == scene.guide;
            let has_straggler = places(scene)
                .iter()
                .any(|place| scene.guide - place > STRAGGLING as i64);
            if *choice != Choice::Wait && has_straggler && !is_held_at_light {
                let closed_up = town.stay_after(&history[..time]);
                assert!(
                    town.is_road_occupied(&closed_up) || places(&closed_up) == places(scene),
                    "town {seed} at {time}"
                );
            }
        }
    }
}

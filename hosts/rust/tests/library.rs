//! Checks that the library's values and errors reach Rust as they should.

use stet_tour::{
    stet, BadRoute, Choice, Ground, Guest, Light, Outcome, Speech, Story, Stretch, Tour,
};

fn street(length: i64) -> Stretch {
    Stretch::with_defaults(length)
}

#[test]
fn the_guide_walks_to_the_end() {
    let mut tour = Tour::new(&[street(100)], &[], &[]).unwrap();
    assert_eq!(tour.step(&Choice::Walk(120)).unwrap(), Outcome::Walked);
    assert_eq!(tour.step(&Choice::Walk(120)).unwrap(), Outcome::AtEnd);
    assert_eq!(tour.scene().unwrap().guide, 100);
}

#[test]
fn the_example_in_the_readme_gives_the_numbers_that_it_says() {
    let slow = Guest {
        pace: 70,
        ..Guest::with_defaults()
    };
    let guests = [Guest::with_defaults(), slow];
    let mut tour = Tour::new(&[street(5000)], &guests, &[Story { passages: vec![30] }]).unwrap();

    while tour.step(&Choice::Walk(130)).unwrap() != Outcome::AtEnd {}
    let stragglers = tour.stragglers(1000).unwrap();
    assert_eq!(stragglers.len(), 1);
    assert_eq!((stragglers[0].guest, stragglers[0].behind / 100), (1, 22));

    let speak = Choice::Speak(Speech {
        story: 0,
        passage: 0,
        voice: 72,
    });
    while tour.step(&speak).unwrap() != Outcome::FinishedPassage {}
    let heard = &tour.heard().unwrap()[0];
    assert_eq!((heard[0].seconds, heard[1].seconds), (30, 7));
}

#[test]
fn a_bad_route_is_refused() {
    assert!(matches!(
        Tour::new(&[], &[], &[]),
        Err(stet::Error::Failed(BadRoute::Empty))
    ));
    assert!(matches!(
        Tour::new(&[street(0)], &[], &[]),
        Err(stet::Error::Call(_))
    ));
}

#[test]
fn a_pace_out_of_range_is_rejected_and_the_tour_goes_on() {
    let mut tour = Tour::new(&[street(100)], &[], &[]).unwrap();
    let refused = tour.step(&Choice::Walk(-1));
    assert!(matches!(refused, Err(stet::Error::Call(error)) if !error.handles_closed));
    assert_eq!(tour.scene().unwrap().time, 0);
}

#[test]
fn a_missing_passage_is_refused_with_a_message() {
    let mut tour = Tour::new(&[street(100)], &[], &[Story { passages: vec![5] }]).unwrap();
    let refused = tour.step(&Choice::Speak(Speech {
        story: 0,
        passage: 1,
        voice: 70,
    }));
    assert_eq!(
        refused.unwrap_err().to_string(),
        "there's no passage 1 of story 0"
    );
}

#[test]
fn the_largest_numbers_are_safe() {
    let (far, day) = (4_000_000_000, 86_400);
    let light = Light {
        green: day,
        red: day,
        offset: u32::MAX,
    };
    let stretch = Stretch {
        ground: Ground::Crossing(light),
        abreast: i64::MAX,
        sight: far,
        noise: 0,
        ..street(far)
    };
    let guest = Guest {
        pace: far,
        ..Guest::with_defaults()
    };
    let mut tour = Tour::new(
        &[stretch],
        &[guest],
        &[Story {
            passages: vec![day],
        }],
    )
    .unwrap();

    assert_eq!(tour.step(&Choice::Walk(far)).unwrap(), Outcome::Walked);
    assert_eq!(tour.head_count().unwrap(), [0]);
    tour.step(&Choice::Speak(Speech {
        story: 0,
        passage: 0,
        voice: 194,
    }))
    .unwrap();
    assert_eq!(tour.heard().unwrap()[0][0].seconds, 1);
    assert_eq!(tour.stragglers(0).unwrap()[0].behind, 80);
}

#[test]
fn two_hundred_guests_tour_five_hundred_streets_for_three_hours() {
    let route = vec![
        Stretch {
            abreast: 10,
            noise: 40,
            ends_in_junction: true,
            ..street(1000)
        };
        500
    ];
    let guests = vec![Guest::with_defaults(); 200];
    let mut tour = Tour::new(
        &route,
        &guests,
        &vec![
            Story {
                passages: vec![180]
            };
            30
        ],
    )
    .unwrap();
    for story in 0..30 {
        let speak = Choice::Speak(Speech {
            story,
            passage: 0,
            voice: 80,
        });
        for choice in [Choice::Walk(100), speak] {
            for _ in 0..180 {
                tour.step(&choice).unwrap();
            }
        }
    }

    assert_eq!(tour.scene().unwrap().guide, 500_000);
    assert_eq!(tour.head_count().unwrap().len(), 200);
    assert!(tour
        .heard()
        .unwrap()
        .iter()
        .flatten()
        .all(|heard| heard.seconds == 180));
}

#[test]
fn two_hundred_guests_are_called_back_and_turn_wrong_for_three_hours() {
    let fork = Stretch {
        abreast: 200,
        ends_in_junction: true,
        ..street(1000)
    };
    let guests = vec![Guest::with_defaults(); 200];
    let mut tour = Tour::new(&vec![fork; 500], &guests, &[]).unwrap();
    for _ in 0..20 {
        tour.step(&Choice::Walk(1000)).unwrap();
    }
    for _ in 0..10_800 {
        assert_eq!(tour.step(&Choice::Call(194)).unwrap(), Outcome::Called);
    }
    while tour.step(&Choice::WalkBack(4_000_000_000)).unwrap() != Outcome::AtStart {}

    // From the first call on, each guest gets back in one second and turns wrong in the next.
    let turns = tour.wrong_turns().unwrap();
    assert!(turns.len() > 200 * 5300);
    assert_eq!(
        turns.iter().filter(|lost| lost.got_back.is_none()).count(),
        200
    );
}

#[test]
fn two_hundred_guests_are_called_over_a_single_file_crossing_for_three_hours() {
    let mut route = vec![street(1); 499];
    route.push(Stretch {
        ground: Ground::Crossing(Light::with_defaults(1000, 86_400)),
        abreast: 1,
        ..street(1_000_000)
    });
    let guests: Vec<_> = (100..300)
        .map(|pace| Guest {
            pace,
            ..Guest::with_defaults()
        })
        .collect();
    let mut tour = Tour::new(&route, &guests, &[]).unwrap();
    for _ in 0..800 {
        tour.step(&Choice::Walk(1_000_000)).unwrap();
    }
    for _ in 0..10_000 {
        tour.step(&Choice::Call(194)).unwrap();
    }

    let scene = tour.scene().unwrap();
    assert!(scene.guests.iter().all(|guest| guest.place == 1_000_499));
    assert!(tour.in_the_road().unwrap().is_empty());
}

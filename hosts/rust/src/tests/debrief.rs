//! Tests what the debrief says.

use super::helpers::{begin, light};
use crate::debrief::{describe_turn, road_warnings};
use crate::fetching::fetch_missing;
use crate::game::play;
use crate::old_town;
use crate::playable::Playable;
use crate::trainee::Trainee;
use stet_tour::{Choice, Ground, Guest, Stretch, Tour};

#[test]
fn the_debrief_names_each_guest_who_was_ever_in_the_road_with_the_first_time() {
    let street = Stretch::with_defaults(1000);
    let road = Stretch {
        ground: Ground::Crossing(light(30, 0)),
        ..street.clone()
    };
    let mut guests = vec![Guest::with_defaults(); 5];
    guests[0].pace = 50;
    let names = ["Ada", "Bruno", "Chiyo", "Dev", "Elke"];

    // The guide stands through two red lights. Ada is still walking when the first one begins.
    let route = [street.clone(), road, street];
    let mut tour = begin(&route, &guests);
    Trainee::Hasty.walk_to(&mut tour, &route, 2100).unwrap();
    while tour.scene().unwrap().time < 100 {
        tour.step(&Choice::Wait).unwrap();
    }
    Trainee::Hasty.walk_to(&mut tour, &route, 3000).unwrap();

    assert_eq!(tour.in_the_road().unwrap(), []);
    assert_eq!(
        road_warnings(&tour, &names),
        [
            "Ada was left in the road on red, first at 0:41",
            "Elke was left in the road on red, first at 0:30",
        ]
    );
}

#[test]
fn the_debrief_says_when_a_lost_guest_got_back() {
    let (mut tour, _) = play(Trainee::Hasty).unwrap();
    let line = |tour: &Tour| describe_turn(&tour.wrong_turns().unwrap()[0], "Elke", "Needle Lane");
    let left = "Elke took a wrong turn after Needle Lane, at 5:06";
    assert_eq!(line(&tour), left);

    fetch_missing(&mut tour, &old_town::route()).unwrap();
    assert_eq!(line(&tour), format!("{left}, and got back at 6:18"));
    assert_eq!(tour.head_count().unwrap().len(), 8);
}

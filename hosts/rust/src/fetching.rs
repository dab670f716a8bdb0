//! How the third trainee goes back for guests who are missing from a head count.

use crate::watched::WatchedTour;
use crate::{gather, lead_to, Result, HASTY_PACE, STRAGGLING};
use stet_tour::{Activity, Choice, Outcome};

/// A call at the top of the guide's voice, in decibels.
const SHOUT: i64 = 90;

/// Counts heads, fetches anyone who's missing and returns to the same place. Some guests can't be
/// brought into sight, such as the tail of a long queue, so there are at most two trips. The second
/// keeps the group closed up, in case the first lost someone on the way back.
pub fn fetch_missing(tour: &mut WatchedTour) -> Result<()> {
    for allowed in [STRAGGLING, 0] {
        let (scene, seen) = (tour.scene()?, tour.head_count()?);
        let everyone = 0..scene.guests.len();
        let missing: Vec<_> = everyone.filter(|guest| !seen.contains(guest)).collect();
        if missing.is_empty() {
            break;
        }

        go_back_for(tour, missing)?;
        lead_to(tour, scene.guide, HASTY_PACE, Some(allowed))?;
        gather(tour, 0)?;
    }
    Ok(())
}

/// Walks back to each of these guests, and calls on reaching one who's lost or browsing.
fn go_back_for(tour: &mut WatchedTour, mut missing: Vec<usize>) -> Result<()> {
    loop {
        let scene = tour.scene()?;
        let is_reached = |guest: usize| scene.guests[guest].place >= scene.guide;
        let needs_call = |guest: usize| {
            matches!(
                scene.guests[guest].activity,
                Activity::Lost(_) | Activity::Browsing(_)
            )
        };
        if missing
            .iter()
            .any(|&guest| is_reached(guest) && needs_call(guest))
        {
            call_out(tour)?;
        }

        missing.retain(|&guest| !is_reached(guest));
        if missing.is_empty() {
            return Ok(());
        }
        // A junction ends a second's walk, so this never overshoots a lost guest.
        while tour.step(&Choice::WalkBack(HASTY_PACE))? == Outcome::HeldAtLight {}
    }
}

/// Calls once, and waits for as long as anyone is walking up a side street.
fn call_out(tour: &mut WatchedTour) -> Result<()> {
    let mut choice = Choice::Call(SHOUT);
    loop {
        let before = tour.scene()?.guests;
        tour.step(&choice)?;
        let mut moves = before.iter().zip(tour.scene()?.guests);
        if !moves.any(|(before, after)| after.off_route < before.off_route) {
            return Ok(());
        }
        choice = Choice::Wait;
    }
}

#[cfg(test)]
mod tests {
    use super::*;
    use crate::tests::{begin, in_time};
    use crate::{walk_to, Trainee};
    use stet_tour::{Ground, Guest, Light, Stretch};

    fn guest(pace: i64) -> Guest {
        Guest {
            pace,
            ..Guest::with_defaults()
        }
    }

    /// A street that ends in a junction, from which one can see `sight` over the next 10 m.
    fn fork(ground: Ground, sight: i64) -> Vec<Stretch> {
        let street = Stretch {
            ends_in_junction: true,
            ..Stretch::with_defaults(2000)
        };
        let beyond = Stretch {
            ground,
            sight,
            ..Stretch::with_defaults(1000)
        };
        vec![street, beyond, Stretch::with_defaults(2000)]
    }

    /// Hurries to the end of the route, dawdles there and then fetches whoever is missing.
    fn hurry_and_fetch(route: &[Stretch], guests: &[Guest], dawdle: usize) -> WatchedTour {
        let end = route.iter().map(|stretch| stretch.length).sum();
        let mut tour = begin(route, guests);
        in_time(move || {
            walk_to(&mut tour, end, Trainee::Fetching).unwrap();
            for _ in 0..dawdle {
                tour.step(&Choice::Wait).unwrap();
            }
            assert_ne!(
                tour.head_count().unwrap().len(),
                tour.scene().unwrap().guests.len()
            );

            fetch_missing(&mut tour).unwrap();
            assert_eq!(tour.scene().unwrap().guide, end);
            tour
        })
    }

    #[test]
    fn guests_are_fetched_from_two_side_streets() {
        let route = [fork(Ground::Level, 1500), fork(Ground::Level, 1500)].concat();
        let tour = hurry_and_fetch(&route, &[guest(160), guest(40), guest(110)], 60);
        assert_eq!(tour.head_count().unwrap(), [0, 1, 2]);

        let turns = tour.wrong_turns().unwrap();
        let stretches: Vec<_> = turns.iter().map(|lost| lost.turn.stretch).collect();
        assert_eq!(stretches, [0, 3]);
        assert!(turns.iter().all(|lost| lost.got_back.is_some()));
    }

    fn fetch_over_crossing(light: Light, sight: i64, dawdle: usize) -> WatchedTour {
        let route = fork(Ground::Crossing(light), sight);
        hurry_and_fetch(&route, &[guest(20), guest(30), guest(70)], dawdle)
    }

    #[test]
    fn everyone_is_fetched_whatever_the_light_and_wherever_they_have_got_to() {
        for (green, red, sight) in [
            (1, 1, 500),
            (1, 1, 1500),
            (1, 5, 1500),
            (20, 40, 500),
            (20, 40, 1500),
        ] {
            for dawdle in 0..60 {
                let tour = fetch_over_crossing(Light::with_defaults(green, red), sight, dawdle);
                assert_eq!(
                    tour.head_count().unwrap(),
                    [0, 1, 2],
                    "{green} {red} {sight} {dawdle}"
                );
            }
        }
    }

    /// The light holds the guests at the junction, from which they can only see halfway across.
    #[test]
    fn guests_who_could_only_be_kept_by_waiting_in_the_road_are_given_up() {
        for dawdle in 0..60 {
            let tour = fetch_over_crossing(Light::with_defaults(1, 5), 500, dawdle);
            let guests = tour.scene().unwrap().guests;
            assert!(guests.iter().all(|guest| guest.off_route > 0), "{dawdle}");
            assert!(tour.first_in_the_road().is_empty(), "{dawdle}");
        }
    }

    #[test]
    fn a_guest_who_hears_no_call_is_given_up_and_the_others_are_fetched() {
        let deaf = Guest {
            hearing_loss: 100,
            ..guest(40)
        };
        let tour = hurry_and_fetch(&fork(Ground::Level, 1500), &[deaf, guest(40)], 60);
        assert_eq!(tour.head_count().unwrap(), [1]);
    }

    #[test]
    fn the_trainee_begins_though_the_tail_of_a_long_queue_is_out_of_sight() {
        let lane = Stretch {
            abreast: 1,
            sight: 800,
            ..Stretch::with_defaults(5000)
        };
        let tour = hurry_and_fetch(&[lane], &vec![guest(130); 30], 0);
        assert_eq!(tour.head_count().unwrap().len(), 10);
    }
}

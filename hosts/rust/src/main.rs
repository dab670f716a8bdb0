//! A small training game: three trainees lead the same group through the old town, and each gets a
//! debrief.

mod fetching;
#[cfg(test)]
mod invented_towns;
mod old_town;
mod room;
mod watched;

use room::has_room_to_wait;
use std::error::Error;
use stet_tour::{Activity, Choice, Figure, Guest, LostGuest, Outcome, Speech, Stretch};
use watched::WatchedTour;

type Result<T> = std::result::Result<T, Box<dyn Error>>;

/// A guest who is more than this many centimeters behind is a straggler.
const STRAGGLING: usize = 1000;
const VOICE: i64 = 72;
const HASTY_PACE: i64 = 160;
const CAREFUL_PACE: i64 = 110;

#[derive(Clone, Copy, Debug, PartialEq)]
enum Trainee {
    /// Strides ahead, and starts talking on arrival.
    Hasty,
    /// Waits for stragglers while that helps, once the group has room to stand clear of the road.
    /// Lets the group gather before a story.
    Careful,
    /// Strides ahead too, but counts heads before a story, and goes back for anyone who's missing.
    Fetching,
}

fn walk_to(tour: &mut WatchedTour, place: i64, trainee: Trainee) -> Result<()> {
    match trainee {
        Trainee::Hasty | Trainee::Fetching => lead_to(tour, place, HASTY_PACE, None),
        Trainee::Careful => lead_to(tour, place, CAREFUL_PACE, Some(STRAGGLING)),
    }
}

/// Walks on to `place`. If guests are only `allowed` so far behind, it gathers them before each step,
/// except where that would leave anyone standing on a crossing.
fn lead_to(tour: &mut WatchedTour, place: i64, pace: i64, allowed: Option<usize>) -> Result<()> {
    loop {
        let scene = tour.scene()?;
        let left = place - scene.guide;
        if left == 0 {
            return Ok(());
        }
        if let Some(allowed) = allowed {
            if has_room_to_wait(tour.route(), &scene) {
                gather(tour, allowed)?;
            }
        }
        // A trainee who gathered the group again between tries could miss every green.
        while tour.step(&Choice::Walk(left.min(pace)))? == Outcome::HeldAtLight {}
    }
}

/// Waits until nobody is more than `allowed` centimeters behind, or else until nobody can come any
/// closer, since the tail of a large group may never be that near. A guest at a curb is only
/// `Standing` while its light is green, so it's enough that each has been standing at some time
/// since anyone last stirred.
fn gather(tour: &mut WatchedTour, allowed: usize) -> Result<()> {
    let mut before = tour.scene()?.guests;
    let mut settled = vec![false; before.len()];
    while settled.contains(&false) && !tour.stragglers(allowed)?.is_empty() {
        tour.step(&Choice::Wait)?;
        let after = tour.scene()?.guests;
        if before.iter().zip(&after).any(has_stirred) {
            settled.fill(false);
        } else {
            for (is_settled, guest) in settled.iter_mut().zip(&after) {
                *is_settled |= guest.activity != Activity::AtRedLight;
            }
        }
        before = after;
    }
    Ok(())
}

/// Whether a guest moved, looked at a window or got lost in one second, which may let others move.
fn has_stirred((before, after): (&Figure, &Figure)) -> bool {
    match (&before.activity, &after.activity) {
        (Activity::Lost(_), _) => false,
        (Activity::Browsing(_), _) | (_, Activity::Lost(_)) => true,
        _ => before.place != after.place,
    }
}

/// Plays the whole tour, and returns it with a log of what the trainee found at each stop.
fn play(trainee: Trainee) -> Result<(WatchedTour, Vec<String>)> {
    play_with(trainee, &old_town::route(), old_town::guests())
}

fn play_with(
    trainee: Trainee,
    route: &[Stretch],
    guests: Vec<(&str, Guest)>,
) -> Result<(WatchedTour, Vec<String>)> {
    let (names, guests): (Vec<_>, Vec<_>) = guests.into_iter().unzip();
    let stops = old_town::stops();
    let stories: Vec<_> = stops.iter().map(|stop| stop.story.clone()).collect();

    let mut tour = WatchedTour::new(route, &guests, &stories)?;
    let mut log = Vec::new();
    for (story, stop) in stops.iter().enumerate() {
        walk_to(&mut tour, stop.place, trainee)?;
        match trainee {
            Trainee::Hasty => {}
            Trainee::Careful => gather(&mut tour, 0)?,
            Trainee::Fetching => fetching::fetch_missing(&mut tour)?,
        }

        debug_assert_eq!(tour.scene()?.guide, stop.place);

        let (time, seen) = (clock(tour.scene()?.time), tour.head_count()?.len());
        log.push(format!(
            "{time} begins {}, with {seen} of {} in sight",
            stop.title,
            names.len()
        ));
        for straggler in tour.stragglers(STRAGGLING)? {
            let (name, meters) = (names[straggler.guest], straggler.behind / 100);
            log.push(format!(
                "     {name} is {meters} m back, {}",
                describe(&straggler.activity)
            ));
        }

        for passage in 0..stop.story.passages.len() {
            let speak = Choice::Speak(Speech {
                story,
                passage,
                voice: VOICE,
            });
            while tour.step(&speak)? != Outcome::FinishedPassage {}
        }
    }

    // Someone who is still on the way may yet get lost, so the debrief waits for them.
    gather(&mut tour, 0)?;
    Ok((tour, log))
}

fn clock(seconds: usize) -> String {
    format!("{}:{:02}", seconds / 60, seconds % 60)
}

fn describe(activity: &Activity) -> &'static str {
    match activity {
        Activity::Standing => "standing",
        Activity::Walking => "walking",
        Activity::OnStairs => "on the stairs",
        Activity::AtRedLight => "at a red light",
        Activity::Browsing(_) => "at a shop window",
        Activity::Lost(_) => "lost",
    }
}

/// Returns a line for each guest who was ever in the road on red.
fn road_warnings(tour: &WatchedTour, names: &[&str]) -> Vec<String> {
    let firsts = tour.first_in_the_road().iter();
    firsts
        .map(|(&guest, &time)| {
            let (name, time) = (names[guest], clock(time));
            format!("{name} was left in the road on red, first at {time}")
        })
        .collect()
}

fn describe_turn(lost: &LostGuest, name: &str, street: &str) -> String {
    let left = format!(
        "{name} took a wrong turn after {street}, at {}",
        clock(lost.turn.time)
    );
    match lost.got_back {
        Some(time) => format!("{left}, and got back at {}", clock(time)),
        None => left,
    }
}

fn debrief(trainee: Trainee) -> Result<()> {
    let (tour, log) = play(trainee)?;
    let streets = old_town::streets();
    let names: Vec<_> = old_town::guests().iter().map(|(name, _)| *name).collect();
    println!("{trainee:?} trainee\n{}", log.join("\n"));
    for warning in road_warnings(&tour, &names) {
        println!("{warning}");
    }
    for lost in tour.wrong_turns()? {
        let (name, street) = (names[lost.guest], streets[lost.turn.stretch].name);
        println!("{}", describe_turn(&lost, name, street));
    }

    let heading: String = names.iter().map(|name| format!("{name:>6}")).collect();
    println!("{:18}{heading}", "Heard");
    for (stop, row) in old_town::stops().iter().zip(tour.heard()?) {
        let shares: String = row
            .iter()
            .map(|heard| format!("{:>5}%", 100 * heard.seconds / heard.length))
            .collect();
        println!("{:18}{shares}", stop.title);
    }
    Ok(())
}

fn main() -> Result<()> {
    debrief(Trainee::Hasty)?;
    println!();
    debrief(Trainee::Careful)?;
    println!();
    debrief(Trainee::Fetching)
}

#[cfg(test)]
mod tests {
    use super::*;
    use std::{sync::mpsc, thread, time::Duration};
    use stet_tour::{Ground, Light, Tour, Window};

    pub fn begin(route: &[Stretch], guests: &[Guest]) -> WatchedTour {
        WatchedTour::new(route, guests, &[]).unwrap()
    }

    /// Fails the test if `work` seems to go on forever.
    pub fn in_time<T: Send + 'static>(work: impl FnOnce() -> T + Send + 'static) -> T {
        let (done, result) = mpsc::channel();
        thread::spawn(move || _ = done.send(work()));
        result
            .recv_timeout(Duration::from_secs(20))
            .expect("the trainee never stopped waiting")
    }

    /// Leads twelve guests to `place` on a road that's crossed in two halves, and gathers them.
    fn gather_on_divided_road(first: Light, second: Light, place: i64) -> WatchedTour {
        let half = |light, abreast| Stretch {
            ground: Ground::Crossing(light),
            abreast,
            ..Stretch::with_defaults(400)
        };
        let street = Stretch::with_defaults(1000);
        let route = [street.clone(), half(first, 2), half(second, 1), street];
        let mut tour = begin(&route, &vec![Guest::with_defaults(); 12]);
        walk_to(&mut tour, place, Trainee::Hasty).unwrap();

        in_time(move || {
            gather(&mut tour, 0).unwrap();
            tour
        })
    }

    fn light(green: i64, offset: u32) -> Light {
        Light {
            green,
            red: 60 - green,
            offset,
        }
    }

    fn places(tour: &Tour) -> Vec<i64> {
        let guests = tour.scene().unwrap().guests;
        guests.iter().map(|guest| guest.place).collect()
    }

    #[test]
    fn a_group_gathers_at_two_lights_that_are_never_green_together() {
        let tour = gather_on_divided_road(light(20, 0), light(20, 30), 1480);
        assert_eq!(
            places(&tour),
            [1400, 1400, 1320, 1320, 1240, 1240, 1160, 1160, 1080, 1080, 1000, 1000]
        );
    }

    #[test]
    fn gathering_ends_with_nobody_left_to_come_whatever_the_lights() {
        for green in [1, 20, 59] {
            for offset in [0, 10, 30] {
                for place in (1000..2400).step_by(40) {
                    let (first, second) = (light(green, 0), light(green, offset));
                    let mut tour = gather_on_divided_road(first, second, place);
                    let gathered = places(&tour);
                    for _ in 0..120 {
                        tour.step(&Choice::Wait).unwrap();
                    }
                    assert_eq!(places(&tour), gathered, "{green} {offset} {place}");
                }
            }
        }
    }

    /// Has the careful trainee lead this many default guests to the end of the route.
    fn lead_carefully(route: &[Stretch], guests: usize) -> WatchedTour {
        let end = route.iter().map(|stretch| stretch.length).sum();
        let mut tour = begin(route, &vec![Guest::with_defaults(); guests]);
        in_time(move || {
            walk_to(&mut tour, end, Trainee::Careful).unwrap();
            tour
        })
    }

    #[test]
    fn the_careful_trainee_walks_on_when_the_tail_of_a_closed_up_group_is_far_back() {
        for (abreast, guests) in [(3, 37), (1, 13)] {
            let street = Stretch {
                abreast,
                ..Stretch::with_defaults(5000)
            };
            let mut tour = lead_carefully(&[street], guests);
            assert_eq!(tour.scene().unwrap().guide, 5000);

            gather(&mut tour, 0).unwrap();
            let stragglers = tour.stragglers(STRAGGLING).unwrap();
            assert_eq!(stragglers.len(), 1);
            assert_eq!(stragglers[0].behind, 1040);
        }
    }

    #[test]
    fn the_careful_trainee_gets_to_the_end_whatever_the_group_and_the_lights() {
        let brief = |red, offset| Light {
            green: 1,
            red,
            offset,
        };
        for guests in [0, 1, 12, 13, 37, 100] {
            for abreast in [1, 3] {
                for (first, second) in [
                    (brief(1, 0), brief(1, 0)),
                    (brief(1, 0), brief(1, 1)),
                    (brief(5, 0), brief(5, 3)),
                    (light(20, 0), light(20, 30)),
                ] {
                    let stretch = |length, ground| Stretch {
                        ground,
                        abreast,
                        ..Stretch::with_defaults(length)
                    };
                    let route = [
                        stretch(1200, Ground::Level),
                        stretch(400, Ground::Crossing(first)),
                        stretch(400, Ground::Crossing(second)),
                        stretch(300, Ground::Stairs),
                    ];
                    assert_eq!(lead_carefully(&route, guests).scene().unwrap().guide, 2300);
                }
            }
        }
    }

    #[test]
    fn the_careful_trainee_only_leaves_a_straggler_once_the_group_has_closed_up() {
        let street = Stretch {
            windows: vec![Window {
                at: 1500,
                wares: "books".into(),
            }],
            ..Stretch::with_defaults(5000)
        };
        for size in [2, 37, 60] {
            let mut guests = vec![Guest::with_defaults(); size];
            guests[0].pace = 20;
            guests[1].temptations = [("books".to_string(), 90)].into();
            let mut tour = begin(&[street.clone()], &guests);
            for from in (0..4900).step_by(100) {
                tour = in_time(move || {
                    walk_to(&mut tour, from + 100, Trainee::Careful).unwrap();
                    tour
                });

                // Three fit abreast, so a guest has no room within 80 cm of the third person ahead.
                let mut queue = [vec![from; 3], places(&tour)].concat();
                queue.sort_by_key(|place| -place);
                let is_closed_up = queue.windows(4).all(|four| four[0] - four[3] <= 80);
                let is_near = from - queue.last().unwrap() <= 1000;
                assert!(is_near || is_closed_up, "{from} {queue:?}");
            }
        }
    }

    #[test]
    fn the_careful_trainee_leaves_nobody_in_the_ring_road_whatever_the_light_and_the_group() {
        for copies in [1, 2, 5] {
            for offset in 0..60 {
                let mut route = old_town::route();
                route[1].ground = Ground::Crossing(light(15, offset));
                let guests = vec![old_town::guests(); copies].concat();
                let (tour, _) =
                    in_time(move || play_with(Trainee::Careful, &route, guests).unwrap());

                assert_eq!(tour.scene().unwrap().guide, 24_000);
                assert_eq!(tour.first_in_the_road(), &[].into(), "{copies} {offset}");
                assert_eq!(tour.wrong_turns().unwrap(), [], "{copies} {offset}");
            }
        }
    }

    #[test]
    fn the_careful_trainee_brings_a_slow_guest_over_a_crossing_with_nobody_left_in_the_road() {
        for abreast in [3, 1] {
            for offset in 0..60 {
                let road = Stretch {
                    ground: Ground::Crossing(light(15, offset)),
                    abreast,
                    ..Stretch::with_defaults(1500)
                };
                let route = [
                    Stretch::with_defaults(3000),
                    road,
                    Stretch::with_defaults(4000),
                ];
                let mut guests = vec![Guest::with_defaults(); 12];
                guests[11].pace = 60;
                let mut tour = begin(&route, &guests);
                let tour = in_time(move || {
                    walk_to(&mut tour, 8500, Trainee::Careful).unwrap();
                    gather(&mut tour, 0).unwrap();
                    tour
                });

                assert_eq!(places(&tour).iter().min(), Some(&8180));
                assert_eq!(tour.first_in_the_road(), &[].into(), "{abreast} {offset}");
            }
        }
    }

    #[test]
    fn the_careful_trainee_loses_a_guest_in_a_crowd_rather_than_wait_in_the_road() {
        let lost_in_the_crowd = vec![(1, 53, None)];
        for (sight, expected) in [(1500, lost_in_the_crowd), (5000, vec![])] {
            let route = [
                Stretch {
                    ends_in_junction: true,
                    ..Stretch::with_defaults(3000)
                },
                Stretch {
                    ground: Ground::Crossing(light(15, 30)),
                    ..Stretch::with_defaults(1500)
                },
                Stretch {
                    sight,
                    ..Stretch::with_defaults(4000)
                },
            ];
            let mut guests = vec![Guest::with_defaults(); 2];
            guests[1].pace = 60;
            let mut tour = begin(&route, &guests);
            let tour = in_time(move || {
                walk_to(&mut tour, 8500, Trainee::Careful).unwrap();
                gather(&mut tour, 0).unwrap();
                tour
            });

            let turns = tour.wrong_turns().unwrap();
            let lost: Vec<_> = turns
                .iter()
                .map(|lost| (lost.guest, lost.turn.time, lost.got_back))
                .collect();
            assert_eq!(lost, expected);
            assert!(tour.first_in_the_road().is_empty(), "{sight}");
        }
    }

    #[test]
    fn the_careful_trainee_waits_no_longer_than_the_old_town_needs() {
        let (_, log) = play(Trainee::Careful).unwrap();
        let times: Vec<_> = log.iter().map(|line| &line[..4]).collect();
        assert_eq!(times, ["2:17", "6:51", "9:44"]);
    }

    #[test]
    fn the_careful_trainee_keeps_everyone_and_is_heard_by_all() {
        let (tour, _) = play(Trainee::Careful).unwrap();
        assert_eq!(tour.wrong_turns().unwrap(), []);
        assert_eq!(tour.head_count().unwrap(), [0, 1, 2, 3, 4, 5, 6, 7]);
        assert!(tour
            .heard()
            .unwrap()
            .iter()
            .flatten()
            .all(|heard| heard.seconds == heard.length));
    }

    #[test]
    fn the_hasty_trainee_talks_across_the_street_and_loses_the_book_lover() {
        let (tour, log) = play(Trainee::Hasty).unwrap();
        assert!(log.iter().any(|line| line.ends_with("at a red light")));

        let first_story = &tour.heard().unwrap()[0];
        let missed_most = first_story
            .iter()
            .filter(|heard| 2 * heard.seconds < heard.length);
        assert_eq!(missed_most.count(), 5);

        let turns = tour.wrong_turns().unwrap();
        let lost: Vec<_> = turns
            .iter()
            .map(|lost| (lost.guest, lost.turn.stretch))
            .collect();
        assert_eq!(lost, [(4, 3)]);
    }

    #[test]
    fn the_fetching_trainee_begins_each_story_at_its_stop_with_everyone_in_sight() {
        let (tour, log) = play(Trainee::Fetching).unwrap();
        let stories = log.iter().filter(|line| line.contains("begins"));
        let is_full: Vec<_> = stories
            .map(|line| line.ends_with("8 of 8 in sight"))
            .collect();
        assert_eq!(is_full, [true; 3]);
        assert_eq!(tour.scene().unwrap().guide, 24_000);
        assert_eq!(tour.head_count().unwrap().len(), 8);
        assert!(tour
            .wrong_turns()
            .unwrap()
            .iter()
            .all(|lost| lost.got_back.is_some()));
    }

    #[test]
    fn the_hasty_trainee_never_goes_back() {
        let (_, log) = play(Trainee::Hasty).unwrap();
        let stories: Vec<_> = log.iter().filter(|line| line.contains("begins")).collect();
        assert_eq!(
            stories,
            [
                "1:04 begins The Fish Market, with 8 of 8 in sight",
                "2:49 begins The Needle Makers, with 3 of 8 in sight",
                "4:16 begins The Siege, with 3 of 8 in sight",
            ]
        );
    }

    #[test]
    fn the_debrief_names_each_guest_who_was_ever_in_the_road_with_the_first_time() {
        let street = Stretch::with_defaults(1000);
        let road = Stretch {
            ground: Ground::Crossing(light(30, 0)),
            ..street.clone()
        };
        let mut guests = vec![Guest::with_defaults(); 5];
        guests[0].pace = 50;
        let names = ["Ada", "Bruno", "Chiyo", "Dev", "Elke"];

        // The guide stands through two red lights. Ada is still walking when the first one begins.
        let mut tour = begin(&[street.clone(), road, street], &guests);
        walk_to(&mut tour, 2100, Trainee::Hasty).unwrap();
        while tour.scene().unwrap().time < 100 {
            tour.step(&Choice::Wait).unwrap();
        }
        walk_to(&mut tour, 3000, Trainee::Hasty).unwrap();

        assert_eq!(tour.in_the_road().unwrap(), []);
        assert_eq!(
            road_warnings(&tour, &names),
            [
                "Ada was left in the road on red, first at 0:41",
                "Elke was left in the road on red, first at 0:30",
            ]
        );
    }

    #[test]
    fn the_debrief_says_when_a_lost_guest_got_back() {
        let (mut tour, _) = play(Trainee::Hasty).unwrap();
        let line =
            |tour: &Tour| describe_turn(&tour.wrong_turns().unwrap()[0], "Elke", "Needle Lane");
        let left = "Elke took a wrong turn after Needle Lane, at 5:06";
        assert_eq!(line(&tour), left);

        fetching::fetch_missing(&mut tour).unwrap();
        assert_eq!(line(&tour), format!("{left}, and got back at 6:18"));
        assert_eq!(tour.head_count().unwrap().len(), 8);
    }

    #[test]
    fn the_same_choices_give_the_same_tour() {
        let (first, _) = play(Trainee::Hasty).unwrap();
        let (second, _) = play(Trainee::Hasty).unwrap();
        assert_eq!(first.scene().unwrap(), second.scene().unwrap());
        assert_eq!(first.heard().unwrap(), second.heard().unwrap());
    }
}

//! A small training game: three trainees lead the same group through the old town, and each gets a
//! debrief.

mod fetching;
mod old_town;
mod room;
#[cfg(test)]
mod tests;
mod watched;

use room::has_room_to_wait;
use std::error::Error;
use stet_tour::{Activity, Choice, Figure, Guest, LostGuest, Outcome, Speech, Stretch};
use watched::WatchedTour;

type Result<T> = std::result::Result<T, Box<dyn Error>>;

/// A guest who is more than this many centimeters behind is a straggler.
const STRAGGLING: usize = 1000;
const VOICE: i64 = 72;
const HASTY_PACE: i64 = 160;
const CAREFUL_PACE: i64 = 110;

#[derive(Clone, Copy, Debug, PartialEq)]
enum Trainee {
    /// Strides ahead, and starts talking on arrival.
    Hasty,
    /// Waits for stragglers while that helps, once the group has room to stand clear of the road.
    /// Lets the group gather before a story.
    Careful,
    /// Strides ahead too, but counts heads before a story, and goes back for anyone who's missing.
    Fetching,
}

fn walk_to(tour: &mut WatchedTour, place: i64, trainee: Trainee) -> Result<()> {
    match trainee {
        Trainee::Hasty | Trainee::Fetching => lead_to(tour, place, HASTY_PACE, None),
        Trainee::Careful => lead_to(tour, place, CAREFUL_PACE, Some(STRAGGLING)),
    }
}

/// Walks on to `place`. If guests are only `allowed` so far behind, it gathers them before each step,
/// except where that would leave anyone standing on a crossing.
fn lead_to(tour: &mut WatchedTour, place: i64, pace: i64, allowed: Option<usize>) -> Result<()> {
    loop {
        let scene = tour.scene()?;
        let left = place - scene.guide;
        if left == 0 {
            return Ok(());
        }
        if let Some(allowed) = allowed {
            if has_room_to_wait(tour.route(), &scene) {
                gather(tour, allowed)?;
            }
        }
        // A trainee who gathered the group again between tries could miss every green.
        while tour.step(&Choice::Walk(left.min(pace)))? == Outcome::HeldAtLight {}
    }
}

/// Waits until nobody is more than `allowed` centimeters behind, or else until nobody can come any
/// closer, since the tail of a large group may never be that near. A guest at a curb is only
/// `Standing` while its light is green, so it's enough that each has been standing at some time
/// since anyone last stirred.
fn gather(tour: &mut WatchedTour, allowed: usize) -> Result<()> {
    let mut before = tour.scene()?.guests;
    let mut settled = vec![false; before.len()];
    while settled.contains(&false) && !tour.stragglers(allowed)?.is_empty() {
        tour.step(&Choice::Wait)?;
        let after = tour.scene()?.guests;
        if before.iter().zip(&after).any(has_stirred) {
            settled.fill(false);
        } else {
            for (is_settled, guest) in settled.iter_mut().zip(&after) {
                *is_settled |= guest.activity != Activity::AtRedLight;
            }
        }
        before = after;
    }
    Ok(())
}

/// Whether a guest moved, looked at a window or got lost in one second, which may let others move.
fn has_stirred((before, after): (&Figure, &Figure)) -> bool {
    match (&before.activity, &after.activity) {
        (Activity::Lost(_), _) => false,
        (Activity::Browsing(_), _) | (_, Activity::Lost(_)) => true,
        _ => before.place != after.place,
    }
}

/// Plays the whole tour, and returns it with a log of what the trainee found at each stop.
fn play(trainee: Trainee) -> Result<(WatchedTour, Vec<String>)> {
    play_with(trainee, &old_town::route(), old_town::guests())
}

fn play_with(
    trainee: Trainee,
    route: &[Stretch],
    guests: Vec<(&str, Guest)>,
) -> Result<(WatchedTour, Vec<String>)> {
    let (names, guests): (Vec<_>, Vec<_>) = guests.into_iter().unzip();
    let stops = old_town::stops();
    let stories: Vec<_> = stops.iter().map(|stop| stop.story.clone()).collect();

    let mut tour = WatchedTour::new(route, &guests, &stories)?;
    let mut log = Vec::new();
    for (story, stop) in stops.iter().enumerate() {
        walk_to(&mut tour, stop.place, trainee)?;
        match trainee {
            Trainee::Hasty => {}
            Trainee::Careful => gather(&mut tour, 0)?,
            Trainee::Fetching => fetching::fetch_missing(&mut tour)?,
        }

        debug_assert_eq!(tour.scene()?.guide, stop.place);

        let (time, seen) = (clock(tour.scene()?.time), tour.head_count()?.len());
        log.push(format!(
            "{time} begins {}, with {seen} of {} in sight",
            stop.title,
            names.len()
        ));
        for straggler in tour.stragglers(STRAGGLING)? {
            let (name, meters) = (names[straggler.guest], straggler.behind / 100);
            log.push(format!(
                "     {name} is {meters} m back, {}",
                describe(&straggler.activity)
            ));
        }

        for passage in 0..stop.story.passages.len() {
            let speak = Choice::Speak(Speech {
                story,
                passage,
                voice: VOICE,
            });
            while tour.step(&speak)? != Outcome::FinishedPassage {}
        }
    }

    // Someone who is still on the way may yet get lost, so the debrief waits for them.
    gather(&mut tour, 0)?;
    Ok((tour, log))
}

fn clock(seconds: usize) -> String {
    format!("{}:{:02}", seconds / 60, seconds % 60)
}

fn describe(activity: &Activity) -> &'static str {
    match activity {
        Activity::Standing => "standing",
        Activity::Walking => "walking",
        Activity::OnStairs => "on the stairs",
        Activity::AtRedLight => "at a red light",
        Activity::Browsing(_) => "at a shop window",
        Activity::Lost(_) => "lost",
    }
}

/// Returns a line for each guest who was ever in the road on red.
fn road_warnings(tour: &WatchedTour, names: &[&str]) -> Vec<String> {
    let firsts = tour.first_in_the_road().iter();
    firsts
        .map(|(&guest, &time)| {
            let (name, time) = (names[guest], clock(time));
            format!("{name} was left in the road on red, first at {time}")
        })
        .collect()
}

fn describe_turn(lost: &LostGuest, name: &str, street: &str) -> String {
    let left = format!(
        "{name} took a wrong turn after {street}, at {}",
        clock(lost.turn.time)
    );
    match lost.got_back {
        Some(time) => format!("{left}, and got back at {}", clock(time)),
        None => left,
    }
}

fn debrief(trainee: Trainee) -> Result<()> {
    let (tour, log) = play(trainee)?;
    let streets = old_town::streets();
    let names: Vec<_> = old_town::guests().iter().map(|(name, _)| *name).collect();
    println!("{trainee:?} trainee\n{}", log.join("\n"));
    for warning in road_warnings(&tour, &names) {
        println!("{warning}");
    }
    for lost in tour.wrong_turns()? {
        let (name, street) = (names[lost.guest], streets[lost.turn.stretch].name);
        println!("{}", describe_turn(&lost, name, street));
    }

    let heading: String = names.iter().map(|name| format!("{name:>6}")).collect();
    println!("{:18}{heading}", "Heard");
    for (stop, row) in old_town::stops().iter().zip(tour.heard()?) {
        let shares: String = row
            .iter()
            .map(|heard| format!("{:>5}%", 100 * heard.seconds / heard.length))
            .collect();
        println!("{:18}{shares}", stop.title);
    }
    Ok(())
}

fn main() -> Result<()> {
    debrief(Trainee::Hasty)?;
    println!();
    debrief(Trainee::Careful)?;
    println!();
    debrief(Trainee::Fetching)
}

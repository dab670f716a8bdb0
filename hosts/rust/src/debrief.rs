//! What a trainee is told after the tour.

use crate::gathering::STRAGGLING;
use crate::trainee::Trainee;
use crate::watched::WatchedTour;
use crate::{old_town, Result};
use stet_tour::{Activity, LostGuest, Tour};

/// Prints the log of a tour of the old town, what went wrong and how much each guest heard.
pub fn print(trainee: Trainee, tour: &WatchedTour, log: &[String]) -> Result<()> {
    let streets = old_town::streets();
    let names: Vec<_> = old_town::guests().iter().map(|(name, _)| *name).collect();
    println!("{trainee:?} trainee\n{}", log.join("\n"));
    for warning in road_warnings(tour, &names) {
        println!("{warning}");
    }
    for lost in tour.wrong_turns()? {
        let (name, street) = (names[lost.guest], streets[lost.turn.stretch].name);
        println!("{}", describe_turn(&lost, name, street));
    }

    let heading: String = names.iter().map(|name| format!("{name:>6}")).collect();
    println!("{:18}{heading}", "Heard");
    for (stop, row) in old_town::stops().iter().zip(tour.heard()?) {
        let shares: String = row
            .iter()
            .map(|heard| format!("{:>5}%", 100 * heard.seconds / heard.length))
            .collect();
        println!("{:18}{shares}", stop.title);
    }
    Ok(())
}

/// Returns a line on the story that's about to begin, and one for each straggler.
pub fn describe_stop(tour: &Tour, title: &str, names: &[&str]) -> Result<Vec<String>> {
    let (time, seen) = (clock(tour.scene()?.time), tour.head_count()?.len());
    let mut lines = vec![format!(
        "{time} begins {title}, with {seen} of {} in sight",
        names.len()
    )];
    for straggler in tour.stragglers(STRAGGLING)? {
        let (name, meters) = (names[straggler.guest], straggler.behind / 100);
        let activity = describe_activity(&straggler.activity);
        lines.push(format!("     {name} is {meters} m back, {activity}"));
    }
    Ok(lines)
}

/// Returns a line for each guest who was ever in the road on red.
pub fn road_warnings(tour: &WatchedTour, names: &[&str]) -> Vec<String> {
    let firsts = tour.first_in_the_road().iter();
    firsts
        .map(|(&guest, &time)| {
            let (name, time) = (names[guest], clock(time));
            format!("{name} was left in the road on red, first at {time}")
        })
        .collect()
}

pub fn describe_turn(lost: &LostGuest, name: &str, street: &str) -> String {
    let left = format!(
        "{name} took a wrong turn after {street}, at {}",
        clock(lost.turn.time)
    );
    match lost.got_back {
        Some(time) => format!("{left}, and got back at {}", clock(time)),
        None => left,
    }
}

fn describe_activity(activity: &Activity) -> &'static str {
    match activity {
        Activity::Standing => "standing",
        Activity::Walking => "walking",
        Activity::OnStairs => "on the stairs",
        Activity::AtRedLight => "at a red light",
        Activity::Browsing(_) => "at a shop window",
        Activity::Lost(_) => "lost",
    }
}

fn clock(seconds: usize) -> String {
    format!("{}:{:02}", seconds / 60, seconds % 60)
}

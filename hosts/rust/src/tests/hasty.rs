//! Tests the hasty trainee in the old town.

use crate::game::play;
use crate::trainee::Trainee;

#[test]
fn the_hasty_trainee_talks_across_the_street_and_loses_the_book_lover() {
    let (tour, log) = play(Trainee::Hasty).unwrap();
    assert!(log.iter().any(|line| line.ends_with("at a red light")));

    let first_story = &tour.heard().unwrap()[0];
    let missed_most = first_story
        .iter()
        .filter(|heard| 2 * heard.seconds < heard.length);
    assert_eq!(missed_most.count(), 5);

    let turns = tour.wrong_turns().unwrap();
    let lost: Vec<_> = turns
        .iter()
        .map(|lost| (lost.guest, lost.turn.stretch))
        .collect();
    assert_eq!(lost, [(4, 3)]);
}

#[test]
fn the_hasty_trainee_never_goes_back() {
    let (_, log) = play(Trainee::Hasty).unwrap();
    let stories: Vec<_> = log.iter().filter(|line| line.contains("begins")).collect();
    assert_eq!(
        stories,
        [
            "1:04 begins The Fish Market, with 8 of 8 in sight",
            "2:49 begins The Needle Makers, with 3 of 8 in sight",
            "4:16 begins The Siege, with 3 of 8 in sight",
        ]
    );
}

#[test]
fn the_same_choices_give_the_same_tour() {
    let (first, _) = play(Trainee::Hasty).unwrap();
    let (second, _) = play(Trainee::Hasty).unwrap();
    assert_eq!(first.scene().unwrap(), second.scene().unwrap());
    assert_eq!(first.heard().unwrap(), second.heard().unwrap());
}

//! Checks that the library's values and errors reach Rust as they should.

use stet_tour::{stet, BadRoute, Choice, Outcome, Stretch, Tour};

fn street(length: i64) -> Stretch {
    Stretch::with_defaults(length)
}

#[test]
fn the_guide_walks_to_the_end() {
    let mut tour = Tour::new(&[street(100)], &[], &[]).unwrap();
    assert_eq!(tour.step(&Choice::Walk(120)).unwrap(), Outcome::Walked);
    assert_eq!(tour.step(&Choice::Walk(120)).unwrap(), Outcome::AtEnd);
    assert_eq!(tour.scene().unwrap().guide, 100);
}

#[test]
fn a_bad_route_is_refused() {
    assert!(matches!(
        Tour::new(&[], &[], &[]),
        Err(stet::Error::Failed(BadRoute::Empty))
    ));
    assert!(matches!(
        Tour::new(&[street(0)], &[], &[]),
        Err(stet::Error::Call(_))
    ));
}

#[test]
fn a_pace_out_of_range_is_rejected_and_the_tour_goes_on() {
    let mut tour = Tour::new(&[street(100)], &[], &[]).unwrap();
    let refused = tour.step(&Choice::Walk(-1));
    assert!(matches!(refused, Err(stet::Error::Call(error)) if !error.handles_closed));
    assert_eq!(tour.scene().unwrap().time, 0);
}

use stet_tour::{Choice, Guest, Outcome, Speech, Story, Stretch, Tour};

fn main() -> Result<(), Box<dyn std::error::Error>> {
    // Two guests, one of them slow, walk 50 m to hear a story of 30 seconds.
    let route = [Stretch::with_defaults(5000)];
    let mut guests = [Guest::with_defaults(), Guest::with_defaults()];
    guests[1].pace = 70;
    let mut tour = Tour::new(&route, &guests, &[Story { passages: vec![30] }])?;

    while tour.step(&Choice::Walk(130))? != Outcome::AtEnd {}
    for late in tour.stragglers(1000)? {
        println!("Guest {} is {} m behind.", late.guest, late.behind / 100);
    }

    let speak = Choice::Speak(Speech {
        story: 0,
        passage: 0,
        voice: 72,
    });
    while tour.step(&speak)? != Outcome::FinishedPassage {}
    for (guest, heard) in tour.heard()?[0].iter().enumerate() {
        println!("Guest {guest} heard {} seconds.", heard.seconds);
    }
    Ok(())
}

# Keeping the Tour Together
New city guides tend to start talking while half their group is still across the street. This library is for a Rust game that trains them out of it. The game supplies a route, guests, stories and the trainee's choice for each second, which is to walk on, walk back, wait, speak or call. The library moves the guests, and reports who fell behind, who got lost, who was left in the road and who heard each story.

## Running it
Build the library as a Rust crate, and run a first tour:
```sh
stet release tour.stet --lib rust -o dist/rust
cargo run --manifest-path hosts/rust/Cargo.toml --example first_tour
```
That runs this program:
```rust
use stet_tour::{Choice, Guest, Outcome, Speech, Story, Stretch, Tour};

fn main() -> Result<(), Box<dyn std::error::Error>> {
    // Two guests, one of them slow, walk 50 m to hear a story of 30 seconds.
    let route = [Stretch::with_defaults(5000)];
    let mut guests = [Guest::with_defaults(), Guest::with_defaults()];
    guests[1].pace = 70;
    let mut tour = Tour::new(&route, &guests, &[Story { passages: vec![30] }])?;

    while tour.step(&Choice::Walk(130))? != Outcome::AtEnd {}
    for late in tour.stragglers(1000)? {
        println!("Guest {} is {} m behind.", late.guest, late.behind / 100);
    }

    let speak = Choice::Speak(Speech {
        story: 0,
        passage: 0,
        voice: 72,
    });
    while tour.step(&speak)? != Outcome::FinishedPassage {}
    for (guest, heard) in tour.heard()?[0].iter().enumerate() {
        println!("Guest {guest} heard {} seconds.", heard.seconds);
    }
    Ok(())
}
```
It prints:
```text
Guest 1 is 22 m behind.
Guest 0 heard 30 seconds.
Guest 1 heard 7 seconds.
```
Units are centimeters, seconds and decibels. Stretches, guests, stories and passages are numbered from 0, in the order that you gave them. In your own game, add `stet_tour = { path = "dist/rust" }` to the dependencies. `cargo doc` shows every field and its range.

| Call | What it does |
|-|-|
| `step(choice)` | Plays one second, and says what came of it |
| `scene()` | Gives everyone's place, activity and leader, and the red lights, for drawing |
| `head_count()` | Lists the guests whom the guide can see |
| `stragglers(allowed)` | Lists the guests who are further behind than that, furthest first |
| `in_the_road()` | Lists the guests who are stopped or too slow on a red crossing |
| `wrong_turns()` | Lists every wrong turn so far, earliest first, with any time of return |
| `heard()` | Gives the seconds of each passage that each guest has heard |

Leave off `--example first_tour` to run the sample game, in which three trainees lead the same group through an old town. The hasty trainee strides ahead, the careful one waits for stragglers, and the fetching one goes back for anyone who's missing.

## Before you copy the sample
**Don't wait on a crossing, or so soon after one that the group backs up into the road.** The careful and the fetching trainee walk on until `has_room_to_wait` says that the whole group would fit. That has limits:
- Walking on can lose a guest who's at a junction before the crossing, and can't see as far as the guide. An ordinary crowd beyond the crossing is enough. With a 15 m road, and a crowd that cuts the view to 15 m, the careful trainee can lose a slow guest from a group of two.
- Some routes leave no choice. At a stop just past a curb, or a red light straight after another crossing, the group still backs up into the road. A narrow lane, a shopper or a slow guest can hold others there too.
- The fetching trainee can leave guests in the road by walking back past them, and they stay there until it returns.

**Call loudly enough.** A shout is about 80 dB, and the top of one's voice is 90. To reach a guest who's 10 m down a side street, even a call from the junction has to be 20 dB over the junction's noise plus the guest's hearing loss. A junction is as noisy as the louder of its two stretches. Beside traffic of 70 dB that takes 90, or 96 for a loss of 6 dB. The fetching trainee calls at 90, so there are guests whom it can't fetch.

**Don't just wait for `stragglers` to be empty.** A large group's tail is far behind even when it has closed up, so the sample's `gather` also stops once nobody can come closer.

## The rules that are proved
Stet proves these for every route, group and series of choices. NOTES.md has the finer points.
- **Walking.** The guide walks on or back at the chosen pace, or half of it on stairs. A second's walk ends early at a junction, a curb, either end of the stairs or a change of width. Lights keep their timing, and nobody steps onto a crossing on red. No guest goes backward, outruns their own pace or walks past the guide.
- **Sight.** Two people see each other unless they're further apart than the `sight` of a stretch between them, or there's a corner between them that's over a meter from both. A head count has exactly the guests in the guide's sight who aren't lost, and none of them turns wrong in the next second.
- **Following.** A guest follows the guide if in sight, or else the furthest guest ahead who is, and doesn't walk to within 80 cm of them. They don't hang back without a reason, even if they see nobody. One who's further along than the guide follows nobody, and waits.
- **Single file.** Where only one fits abreast, a guest never passes anyone who isn't at a window or lost, and doesn't walk to within 80 cm of them. One who waits right at a lane's entrance goes in before anyone who comes up later.
- **Windows.** A guest stops at just the windows that tempt them, and stays until their time is up or they hear a call, unless they get lost there.
- **Getting lost.** A guest turns wrong exactly when they're at a junction, aren't ahead of the guide and can see nobody to follow. They walk down the side street for at most 10 m, and get back only by hearing a call and walking up it again.
- **Hearing.** A guest hears a second of a passage exactly when they're within earshot and not lost. Each second counts once, so telling a passage again only fills in the gaps. Any other choice breaks a passage off, and it then starts from its beginning.
- **In the road.** `in_the_road()` has exactly the guests between the curbs on red who are standing, browsing or too slow. Too slow is less than 50 cm past the near curb for each second of red, or less than their own pace if that's under 50.
- **Leaving the road.** A guest who hears a call between the curbs walks to the far one at their pace, whatever the light shows. This is the exception to the rules above on keeping a distance, waiting ahead of the guide and stopping at windows. Only the guide, or someone before them in single file, can hold them up.
- **Reports.** The scene, the stragglers, the wrong turns and the outcome of a step say what really happened, and leave nobody out.
- **Cut streets.** Cutting a level stretch or stairs in two doesn't change how far a free walk goes in a second, who sees whom or who's within earshot.
- **Refusals.** A route is refused exactly when it's empty, is longer than 40,000 km or has a window past the end of its stretch. Of the choices whose numbers are in range, only speaking a passage that doesn't exist is refused, and that changes nothing.

The compiler also checks that no call uses a clock or chance, so the same choices always give the same tour.

## What's only tested
- The proofs take as given the 80 cm gap, the meter at a corner, and how far a voice carries for each decibel.
- They don't say that a guest passes a shopper, passes others where there's room, or waits where a wider street is full. Tests compare those with a plain version of the rules, in invented towns.
- Tests cover who goes first of guests who reach a place together, or who rejoin the queue there, and which reason a refusal gives.
- Tests check that a call changes nothing for guests who aren't lost, browsing or between the curbs, and that cutting stretches changes nothing in a whole tour but their numbers.
- A guide who gathers the group after every meter is tested to reach the end, and to lose nobody at a junction from which one can see a meter plus 80 cm for each guest.
- Nothing in Rust is proved, including how values are passed to and from the library. Numbers are checked against their ranges on every call.
- The careful trainee is tested to arrive with groups of up to 100, and to leave nobody in the old town's road with any light offset and 8, 16 or 40 guests. In invented towns, neither it nor the fetching trainee waits on its way where the group would close up into the road.
- A reading of `heard()` is tested to take no longer for long passages.

A step takes time in proportion to guests × (guests + stretches), and memory grows with the seconds heard and the wrong turns taken. Three hours with 200 guests and 500 stretches, half of it talk, takes about 3 seconds and 150 MB.

## Changing it
Start at `Tour.step` in tour.stet, and go on to group.stet for how the guests move. The claims in tour.stet cite the rules in NOTES.md by number, and rules/ spells them out. To prove the claims and run all the tests, including those in Rust:
```sh
stet prove --thorough
stet test --thorough --scripts
```

# Keeping the Tour Together
A library for a Rust game that trains city guides. The game keeps the map and the controls, and supplies a route, guests, stories and the trainee's choice for each second: walk on, walk back, wait, speak or call. The library stretches the group through lights, stairs, narrow lanes and shop windows, and reports stragglers, wrong turns, guests left in the road, head counts and how much of each story everyone heard. It uses no chance, so the same choices give the same tour.

## Running it
Build the crate, and run the small game in hosts/rust, where three trainees lead the same group. One is hasty, one is careful, and one hurries but goes back for anyone who's missing:
```sh
stet release tour.stet --lib rust -o dist/rust
cargo run --manifest-path hosts/rust/Cargo.toml
```
`cargo test` with the same manifest runs its tests. In your own game, add `stet_tour = { path = "dist/rust" }` to the dependencies:
```rust
use stet_tour::{Choice, Guest, Outcome, Speech, Story, Stretch, Tour};

fn main() -> Result<(), Box<dyn std::error::Error>> {
    let route = [Stretch::with_defaults(5000)]; // 50 m of ordinary street
    let guests = [Guest::with_defaults(), Guest { pace: 70, ..Guest::with_defaults() }];
    let mut tour = Tour::new(&route, &guests, &[Story { passages: vec![30] }])?;

    while tour.step(&Choice::Walk(130))? != Outcome::AtEnd {}
    println!("{:?}", tour.stragglers(1000)?); // Guest 1 is 22 m behind.

    let speak = Choice::Speak(Speech { story: 0, passage: 0, voice: 72 });
    while tour.step(&speak)? != Outcome::FinishedPassage {}
    println!("{:?}", tour.heard()?[0]); // Guest 0 heard all 30 seconds, and guest 1 heard 7.
    Ok(())
}
```
Units are centimeters, seconds and decibels. Stretches, guests, stories and passages are named by their positions in the lists that you gave, from 0. `cargo doc` shows every field and its range.

| Call | What it does |
|-|-|
| `step(choice)` | Plays one second, and says what came of it |
| `head_count()` | The guests whom the guide can see, behind or ahead |
| `stragglers(allowed)` | The guests who are further behind than that, and what they're doing |
| `in_the_road()` | The guests who are stopped or too slow between the curbs of a crossing that's red |
| `wrong_turns()` | Every wrong turn so far: who, at which junction, when, and when they got back |
| `heard()` | For each story and guest, the seconds heard of each passage |
| `scene()` | Everyone's place, how far down a side street they are, whom each guest follows and which lights are red, for drawing |

## How the group behaves
- **Walking.** A second's walk, the guide's or a guest's, goes on over any number of plain borders between stretches. A border is plain when it's no junction, both sides are level or both are stairs, and both fit the same number abreast. A corner, or a change of noise or sight, leaves it plain. Every other border costs the rest of that second: a junction, both curbs of every crossing, either end of the stairs and a change of width. For a guest, so does the first tempting window.
- **Walking back.** `WalkBack(pace)` mirrors `Walk(pace)`, with the same borders and half the pace on stairs. A red light holds the guide at the far curb too, and at the start the outcome is `AtStart`. A guest who's further along than the guide waits there, follows nobody and can't get lost.
- **Sight.** Two people see each other unless they're further apart than the `sight` of a stretch between them, or there's a corner between them that's over a meter from both.
- **Following.** A guest follows the guide if in sight, or else the furthest guest ahead who is, and keeps 80 cm behind them. One who sees nobody walks on, and turns wrong if that's still so at a junction.
- **Side streets.** A lost guest walks down the side street at their pace for level ground, and stops 10 m down. Their `place` is still the junction, and `off_route` says how far down they are. They can't be seen or followed, and hear no story.
- **Queueing.** A stretch fits `abreast` people side by side. Where that's one, nobody overtakes, except to pass someone at a window.
- **Hearing.** A voice is measured at a meter, and fades by 6 dB each time the distance doubles. It has to match the loudest stretch between speaker and listener, plus the listener's `hearing_loss`. Each second of a passage is heard or missed by itself, so telling it again fills in the gaps.
- **Calling.** `Call(voice)` reaches each guest who's within earshot as its second begins. For a lost guest, that's the distance to their junction plus how far down they are, with the noise as if they stood at the junction. A shopper who hears it stops browsing. A lost guest who hears it walks back to the junction, and turns wrong again if they see nobody to follow there.
- **How loud to call.** A shout is about 80 dB, and the top of one's voice is 90. To reach a guest who's 10 m down a side street, even a call from the junction has to be 20 dB over the junction's noise plus the guest's hearing loss. A junction is as noisy as the louder of its two stretches. Beside traffic of 70 dB that takes 90, or 96 for a loss of 6 dB. The sample's third trainee calls at 90, so there are guests whom it can't fetch.
- **In the road.** A guest who's strictly between the curbs on red is in the road if they're standing or browsing, or are too slow: less than 50 cm past the near curb for each second that the light has been red. If their pace for level ground is under 50, that takes the place of 50. The near curb is the one nearer the route's start, and a light has been red for 0 seconds when it's first shown red. How fast they're walking now doesn't matter, and nor does a call.
- **Out of the road.** A guest who hears a call while strictly between the curbs makes for that crossing's far curb, whatever the light shows, and even if they're ahead of the guide. They go at their pace for level ground from that second on, with no second call. They keep no distance and stop at no window, and any number may bunch up at the curb, where the usual rules apply again. They still don't walk past the guide, or overtake in single file, so a guide who's in the road, or a guest in single file who didn't hear, can keep them there.

A large group's tail can be far behind even when it has closed up, so don't just wait for `stragglers` to be empty. The sample's `gather` also stops once nobody can come closer.

Don't wait for stragglers between the curbs either, or so soon after a crossing that the group backs up into the road. The sample's careful and third trainees walk on until `has_room_to_wait` says that the whole group would fit. That has limits:
- **Some routes leave no choice.** At a stop just past a curb, or a red light straight after another crossing, the group still backs up into the road. A narrow lane, a shopper or a slow guest can hold others there too, wherever the guide is.
- **Walking on can lose a guest** who's at a junction and can't see as far as the first place with room.
- **The third trainee can leave guests in the road by walking back past them,** and they stay there until it returns.

NOTES.md has the smaller rules.

## What's proved
For every route, group and series of choices:
- **Hearing.** A guest hears a second of a passage exactly when it's spoken while they're within earshot, behind the guide or ahead, and not lost. A passage is told in order, and starts again after any other choice, even another passage of the same story. `heard()` counts each second that was heard once, so it never exceeds the story's length.
- **Getting lost.** A guest gets lost exactly when they're at a junction, aren't ahead of the guide and can see nobody to follow. Nobody steps over a junction, and a guest who was in a head count isn't lost in the next second.
- **Getting back.** A lost guest walks down the side street at their pace until they're 10 m down or hear a call. From then on they walk up it at that pace, and they're lost until they stand at the junction that they left by. There's no other way back.
- **Waiting.** A guest who's further along than the guide follows nobody and doesn't get lost, and stays in that place unless they're called out of the road.
- **Head counts.** A head count has exactly the guests who aren't lost and are in the guide's sight, behind or ahead.
- **Lights.** A light keeps its timing, and neither the guide nor a guest steps onto a crossing while it's red, from either curb.
- **In the road.** `in_the_road()` has exactly the guests who are standing, browsing or too slow strictly between the curbs of a crossing that the scene shows as red, in the order of the guest list. So nobody stays on a red crossing unreported for longer than it takes to walk all of it at 50 cm a second, or at their own pace if that's slower.
- **Out of the road.** A guest sets off for the far curb exactly when they hear a call while strictly between the curbs. They keep making for it until they're there, stop at no window and go no further. They walk at their pace for level ground. Only the guide, or someone before them in single file, can hold them up, and they come level with that person first.
- **The guide's pace.** The guide walks on or back at the chosen pace, or half of it rounded up on stairs, and stops short only at a red light, the first border that isn't plain or either end of the route. The guide stands still for any other choice.
- **The guests' paces.** No guest goes backward along the route, walks past where the guide was as the second began, outruns their own pace for the ground they're on or steps over a border that isn't plain.
- **Keeping up.** A guest who isn't being called out of the road never walks to within 80 cm of the guide or the person they follow. They go at their full pace unless they're ahead of the guide, or are stopped by a red light, a border that isn't plain, a window, a wrong turn or someone before them who's within 80 cm.
- **Cut streets.** Cutting a level stretch or stairs in two, with the corner and junction left where they were, changes neither where a second's free walk leads, on or back, nor who sees whom, nor who's within earshot.
- **Single file.** A guest in single file never passes anyone ahead who isn't at a window or lost, and doesn't walk to within 80 cm of them. One who's called out of the road may come level, but keeps their turn in the queue. A guest who's waiting right at a lane's entrance goes in before anyone who comes up later. One who waits further back, where the street is wider, can be passed.
- **Windows.** A guest stops at every window that tempts them and at no other, for as long as the most tempting one in that place keeps them, unless they get lost there or are being called out of the road. They leave sooner exactly when they hear a call.
- **Wrong turns.** `wrong_turns()` has every wrong turn once and for good, earliest first, with the junction, the second and any second of return. A guest is lost exactly while their latest has no time of return.
- **Stragglers.** `stragglers()` has each guest who's too far behind and not lost once, furthest back first, with their distance and activity.
- **The scene.** `scene()` has the time, every red light, and everyone's place, distance down a side street and activity. It says that a guest follows nobody if they're lost or ahead of the guide, or else the guide if in sight, or else the furthest guest ahead who is. An activity, and the outcome of a step, say what really happened.
- **Refusals.** A route is refused exactly when it's empty, is too long or has a window past the end of its stretch. Of the choices whose numbers are in range, only speaking a passage that doesn't exist is refused, and that changes nothing.

The compiler also checks that no call uses a clock, chance or anything else outside the tour, so the same choices give the same tour.

## What's only tested
The proofs take three things as given, which are only tested: how far a voice carries for each decibel (all 195 values are tried), the 80 cm gap, and the meter within which one sees around a corner.

The proofs don't say that a guest passes someone where there's room, or someone at a window, nor that they wait where a street wider than single file is full. Those are tested against a plain version on invented towns. Also only tested are which reason a refusal gives, and the Rust game, whose careful trainee is tested to arrive with groups of up to 100, and to leave nobody in the old town's road with any light offset and 8, 16 or 40 guests. In invented towns, neither it nor the third trainee waits on its way where the group would close up into the road. The third is also tested in the old town and on a few small routes. It gives up after two trips, so it may begin without a guest who can't hear its call, one whom it could only keep by waiting in the road, or the tail of a queue that's longer than the view.

These are only tested too:
- A reading of `heard()` takes time in proportion to guests × passages, however long the passages are.
- A guest who gets back from a side street goes behind those who were waiting.
- Of guests who reach one place in the same second, the one who's first in the list goes first, unless they were called there in single file.
- A call changes nothing for guests who aren't lost, browsing or between the curbs.
- A tour with no walking back and no call goes as it did before those were added.
- A tour in which nobody hears a call between the curbs goes as it did before calls brought guests out of the road.
- Cutting stretches into pieces changes nothing in a whole tour but their numbers. Invented towns are played both whole and cut.

A guide who gathers the group after every meter is tested to reach the end, and to lose nobody at a junction from which one can see a meter plus 80 cm for each guest. With a shorter view, even that guide can lose someone.

The proofs stop at the Stet code, and don't cover how values are passed to and from Rust. Numbers from Rust are checked against their ranges on every call.

A step takes time in proportion to guests × (guests + stretches), and memory grows with the seconds that each guest has heard and the wrong turns that they've taken. Three hours with 200 guests and 500 stretches, half of it talk, took about 3 seconds and 150 MB, and a reading of `heard()` for its 30 stories took about 0.25 ms. Three hours of calling them back, with half a million wrong turns, took about 3 seconds, and three hours of calling them over one single-file crossing took about 2.5.

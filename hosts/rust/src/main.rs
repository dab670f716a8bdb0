//! A small training game: three trainees lead the same group through the old town, and each gets a
//! debrief. To copy from it, start with the game's loop in game.rs, and the trainees in trainee.rs.

mod debrief;
mod fetching;
mod game;
mod gathering;
mod leading;
mod old_town;
mod playable;
mod room;
#[cfg(test)]
mod tests;
mod trainee;
mod watched;

use std::error::Error;
use trainee::Trainee;

type Result<T> = std::result::Result<T, Box<dyn Error>>;

fn main() -> Result<()> {
    for trainee in [Trainee::Hasty, Trainee::Careful, Trainee::Fetching] {
        if trainee != Trainee::Hasty {
            println!();
        }
        let (tour, log) = game::play(trainee)?;
        debrief::print(trainee, &tour, &log)?;
    }
    Ok(())
}

//! What the sample's tests share.

use crate::watched::WatchedTour;
use std::{sync::mpsc, thread, time::Duration};
use stet_tour::{Guest, Light, Stretch, Tour};

pub fn begin(route: &[Stretch], guests: &[Guest]) -> WatchedTour {
    WatchedTour::new(route, guests, &[]).unwrap()
}

/// Fails the test if `work` seems to go on forever.
pub fn in_time<T: Send + 'static>(work: impl FnOnce() -> T + Send + 'static) -> T {
    let (done, result) = mpsc::channel();
    thread::spawn(move || _ = done.send(work()));
    result
        .recv_timeout(Duration::from_secs(20))
        .expect("the trainee never stopped waiting")
}

/// A light whose cycle takes a minute.
pub fn light(green: i64, offset: u32) -> Light {
    Light {
        green,
        red: 60 - green,
        offset,
    }
}

pub fn places(tour: &Tour) -> Vec<i64> {
    let guests = tour.scene().unwrap().guests;
    guests.iter().map(|guest| guest.place).collect()
}

pub fn length_of(route: &[Stretch]) -> i64 {
    route.iter().map(|stretch| stretch.length).sum()
}

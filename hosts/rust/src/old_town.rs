//! The game's own content: a route, a group and what there is to tell them.

use stet_tour::{Ground, Guest, Light, Story, Stretch, Window};

/// A stretch and its name. The library only knows it by its position in the route.
pub struct Street {
    pub name: &'static str,
    pub stretch: Stretch,
}

/// A story, and how many centimeters along the route it's told.
pub struct Stop {
    pub title: &'static str,
    pub place: i64,
    pub story: Story,
}

pub fn streets() -> Vec<Street> {
    let meters = |length: i64| Stretch::with_defaults(length * 100);
    let window = |at: i64, wares: &str| Window {
        at: at * 100,
        wares: wares.into(),
    };
    let light = Light {
        green: 15,
        red: 45,
        offset: 20,
    };
    let street = |name, stretch| Street { name, stretch };
    vec![
        street(
            "Station Road",
            Stretch {
                noise: 62,
                ..meters(70)
            },
        ),
        street(
            "the ring road",
            Stretch {
                ground: Ground::Crossing(light),
                noise: 72,
                ..meters(15)
            },
        ),
        street(
            "Market Square",
            Stretch {
                abreast: 8,
                ends_in_corner: true,
                ..meters(40)
            },
        ),
        street(
            "Needle Lane",
            Stretch {
                abreast: 1,
                sight: 1500,
                noise: 48,
                windows: vec![window(20, "books"), window(45, "cakes")],
                ends_in_corner: true,
                ends_in_junction: true,
                ..meters(60)
            },
        ),
        street(
            "the Castle Steps",
            Stretch {
                ground: Ground::Stairs,
                abreast: 2,
                ends_in_corner: true,
                ends_in_junction: true,
                ..meters(20)
            },
        ),
        street(
            "the Terrace",
            Stretch {
                abreast: 6,
                ..meters(40)
            },
        ),
    ]
}

pub fn route() -> Vec<Stretch> {
    streets().into_iter().map(|street| street.stretch).collect()
}

pub fn guests() -> Vec<(&'static str, Guest)> {
    let guest = |pace, stair_pace| Guest {
        pace,
        stair_pace,
        ..Guest::with_defaults()
    };
    let fond_of = |wares: &str, seconds| [(wares.to_string(), seconds)].into();
    vec![
        ("Ada", guest(160, 80)),
        (
            "Bruno",
            Guest {
                temptations: fond_of("cakes", 15),
                ..guest(145, 70)
            },
        ),
        ("Chiyo", guest(140, 65)),
        (
            "Dev",
            Guest {
                hearing_loss: 12,
                ..guest(135, 60)
            },
        ),
        (
            "Elke",
            Guest {
                temptations: fond_of("books", 110),
                ..guest(130, 60)
            },
        ),
        ("Femi", guest(115, 50)),
        ("Greta", guest(105, 30)),
        (
            "Hugo",
            Guest {
                hearing_loss: 6,
                ..guest(100, 40)
            },
        ),
    ]
}

pub fn stops() -> Vec<Stop> {
    let stop = |title, meters: i64, passages: &[i64]| Stop {
        title,
        place: meters * 100,
        story: Story {
            passages: passages.to_vec(),
        },
    };
    vec![
        stop("The Fish Market", 100, &[20, 25, 15]),
        stop("The Needle Makers", 170, &[15, 15]),
        stop("The Siege", 240, &[30, 20]),
    ]
}

//! Whether there's room for the group between the last crossing and the guide.

use stet_tour::{Activity, Ground, Scene, Stretch};

/// How many centimeters a guest keeps behind the person in front.
const GAP: i64 = 80;

/// Whether the guide is clear of the last crossing, and the whole group would be once it had closed
/// up. That includes those who have yet to cross, since they're the ones being waited for.
pub fn has_room_to_wait(route: &[Stretch], scene: &Scene) -> bool {
    // The stretches from the last crossing to the guide, each with where it ends.
    let (mut legs, mut end) = (Vec::new(), 0);
    for stretch in route {
        if end >= scene.guide {
            break;
        }
        end += stretch.length;
        if matches!(stretch.ground, Ground::Crossing(_)) {
            legs = vec![(stretch, end)];
        } else if !legs.is_empty() {
            legs.push((stretch, end));
        }
    }

    let Some(&(_, far_curb)) = legs.first() else {
        return true;
    };
    let queue = closed_up_places(&legs, scene);
    scene.guide >= far_curb && queue.iter().all(|&place| place >= far_curb)
}

/// Returns how far along these legs each guest would get while the guide stood still. Where three
/// fit abreast a guest stays behind the third person ahead, and so on for other widths.
fn closed_up_places(legs: &[(&Stretch, i64)], scene: &Scene) -> Vec<i64> {
    let mut queue: Vec<_> = scene
        .guests
        .iter()
        .filter(|guest| !matches!(guest.activity, Activity::Lost(_)))
        .map(|guest| guest.place)
        .collect();
    queue.sort_by_key(|place| -place);

    // Guests who can't see past the row in front don't fill it, and may end up in single file.
    let is_blind = legs.iter().any(|(stretch, _)| stretch.sight < 2 * GAP);
    for rank in 0..queue.len() {
        for &(stretch, end) in legs {
            let abreast = if is_blind { 1 } else { stretch.abreast };
            let blocker = match rank.checked_sub(abreast as usize) {
                Some(ahead) => queue[ahead].min(scene.guide),
                None => scene.guide,
            };
            queue[rank] = queue[rank].max(end.min(blocker - GAP));
            if queue[rank] < end {
                break;
            }
        }
    }
    queue
}

// The arrow of geese that's always crossing the sky, drawn as the narrator has to tell it.
import ../rules/lexicon { compound }
import ../rules/sea { Sea }
import ../rules/things { Thing }
import ./geometry { Frame, Pose }
import ./scene { Scene }

// What flies in the flock. "Sky fish" are just fish in the sky, but each of the "bee fish" has a
// bee on its back.
pub fn flock_members(sea: Sea) -> (Thing, Thing?) {
  if sea.has(:birds) { return (:birds, none) }
  name = compound(sea, :birds)
  (name.head, if name.modifier == :sky { none } else { name.modifier })
}

pub fn flock_figures(scene: Scene, frame: Frame) -> List<(Thing, Pose)> {
  (flier, rider) = flock_members(scene.myth.sea)
  var figures = List<(Thing, Pose)>()
  for place in [-3, 3, -2, 2, -1, 1, 0] {
    pose = place_in_flock(F64(place), scene.seconds, frame)
    figures.push((flier, pose))
    if rider is some(thing) {
      figures.push(
        (
          thing,
          Pose { ..pose, x: pose.x - 4.0, y: pose.y - 0.42 * pose.size, size: 0.55 * pose.size },
        )
      )
    }
  }

  figures
}

// The leader's place is 0, and the two wings count out from there.
fn place_in_flock(place: F64, time: F64, frame: Frame) -> Pose {
  beat = time * 2.2 - place.abs() * 0.7
  Pose {
    x: frame.wrap(700.0 - 66.0 * place.abs() + 8.0 * place + 26.0 * time, 50.0),
    y: 150.0 + 27.0 * place + 5.0 * beat.sin(),
    size: 60.0 + 2.5 * place,
    angle: 0.1 * beat.cos(),
  }
}

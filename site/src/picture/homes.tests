import ../rules/myth { myth_after }
import ./geometry { frame_for }

test "whatever is kept is drawn inside the picture, in a place of its own" (
  seed: u32,
  picks: [u8; 12],
) {
  scene = Scene(myth_after(seed, picks), :resting)
  var places = Set<Text>()
  for thing in scene.myth.sea.kept.filter(kept => kept is not (:rivers | :birds)) {
    pose = poses_of(thing, scene, frame_for(1200.0, 800.0))[0]
    expect 0.0 < pose.x < 1200.0 and 0.0 <= pose.y < 800.0
    places.add("{pose.x} {pose.y}")
  }

  expect places.size == scene.myth.sea.kept.count(kept => kept is not (:rivers | :birds))
}

expect plots.size == 12

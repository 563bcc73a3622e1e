// The jealous things, each a shadow in a wave of its own, below the people that it troubles.
import browser
import ../art/omens { ripples, sign, swell }
import ../rules/grudges { Grudge, Outcome }
import ../rules/needs { Craft }
import ./brush { Brush }
import ./geometry { Pose, ease }
import ./scene { Scene }
import ./village { hearth_x, paint_vacancy, tryst_x }

const depth_y = 766.0

// The traveler's is off to one side, since the mount stands deep in the water, and the lovers'
// makes room for it.
table haunt_x(craft: Craft) -> F64 {
  :cooking  => hearth_x
  :courting => tryst_x + 40.0
  :travel   => 770.0
}

pub fn paint_depths(brush: Brush, scene: Scene) {
  for grudge in scene.grudges() {
    risen = if grudge.offering is none { ease(scene.age) } else { 1.0 }
    pose = Pose { x: haunt_x(grudge.craft), y: depth_y + 60.0 * (1.0 - risen), opacity: risen }
    brush.at(pose, () => paint_grudge(brush, scene, grudge))
  }
}

fn paint_grudge(brush: Brush, scene: Scene, grudge: Grudge) {
  outcome = grudge.outcome()
  arrived = grudge.offering.map(offering => scene.arrival(offering)) else 0.0
  if arrived < 1.0 { brush.draw(swell(none)) }
  brush.at(Pose { x: 0.0, y: 0.0, opacity: arrived }, () => brush.draw(swell(outcome)))

  // In a feud it turns its back, and the offering is thrown over.
  is_feud = outcome == Outcome.feud
  sway = 3.0 * (scene.seconds * 1.2 + F64(Int(grudge.craft))).sin()
  brush.stamp_shadow(grudge.thing, Pose { x: sway - 46.0, y: 2.0, size: 66.0, is_flipped: is_feud })
  brush.at(Pose { x: 0.0, y: 0.0, opacity: 0.75 }, () => brush.draw(ripples()))

  place = Pose { x: 52.0, y: 2.0, size: 56.0 }
  if grudge.offering is some(offering) and outcome is some(known) {
    brush.at(Pose { x: 4.0, y: 0.0, opacity: arrived }, () => brush.draw(sign(known)))
    brush.stamp(offering, Pose {
      ..place,
      size: place.size * (2.0 - arrived),
      angle: if is_feud { 2.6 } else { 0.0 },
      is_flipped: true,
      opacity: arrived,
    })
  } else {
    paint_vacancy(brush, scene, place)
  }
}

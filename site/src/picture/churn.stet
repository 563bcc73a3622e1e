// The two gods, and the churn that they turn between them.
import browser
import ../art/deities { Look, body, head }
import ../art/marks { circle, cord, line, oval, shape }
import ./brush { Brush }
import ./geometry { Pose, ease, middle, mix, scatter, width }
import ./scene { Scene }

const waist_x = 150.0
const waist_y = 768.0
const rope_y = 690.0

// They all go under as the gods fall asleep.
pub fn paint_churning(brush: Brush, scene: Scene) {
  (pull, is_straining) = (scene.pull, scene.is_straining())
  brush.at(Pose { x: 0.0, y: 330.0 * ease(2.0 * scene.sleep) }, () => {
    paint_staff(brush, pull)
    left = Pose { x: waist_x, y: waist_y }
    paint_god(brush, scene.looks.left, left, pull, is_straining)
    right = Pose { x: width - waist_x, y: waist_y, is_flipped: true }
    paint_god(brush, scene.looks.right, right, -pull, is_straining)
  })

  if is_straining { paint_spray(brush, scene.seconds) }
}

// Foam is thrown up from the foot of the churn while it turns.
fn paint_spray(brush: Brush, seconds: F64) {
  for drop in 0..26 {
    flown = (seconds * 1.5 + scatter(drop, 7)).floor_mod(1.0)
    pose = Pose {
      x: middle + mix(-230.0, 230.0, scatter(drop, 8)) * flown,
      y: waist_y - mix(250.0, 700.0, scatter(drop, 9)) * flown * (1.0 - flown),
      size: mix(45.0, 120.0, scatter(drop, 10)),
    }

    brush.at(pose, () => brush.draw(shape(:milk, circle(0, 0, 10))))
  }
}

fn paint_staff(brush: Brush, pull: F64) {
  brush.at(Pose { x: middle, y: rope_y, angle: pull * 0.03 }, () => {
    brush.draw(shape(:vermilion, "M-15-100H15V100H-15Z"))

    // Stripes that slide along the staff make it seem to spin.
    brush.pen.save()
    brush.pen.clip(Path2D("M-14-100H14V100H-14Z"))
    for stripe in -5..=5 {
      brush.draw(line(:milk, 6.0, "M-20 {F64(stripe) * 30.0 + pull * 45.0}l40-20"))
    }

    brush.pen.restore()

    brush.draw(shape(:gold, "M0-142q22 18 12 36H-12q-10-18 12-36Z" + oval(0, -102, 25, 7)))
    brush.draw(cord(:ochre, 7.0, "M-17-12q17 7 34 0M-17-1q17 7 34 0M-17 10q17 7 34 0"))
  })
}

// The god faces right, and leans toward the churn by `lean`.
fn paint_god(brush: Brush, look: Look, waist: Pose, lean: F64, is_straining: Bool) {
  angle = lean * 0.2 - 0.04
  (hand_x, hand_y) = (118.0 + lean * 46.0, rope_y - waist_y)
  sag = if is_straining { 0.0 } else { 16.0 }
  brush.at(waist, () => {
    paint_arm(brush, look, 36.0, angle, hand_x + 30.0)
    brush.at(
      Pose { x: 0.0, y: 0.0, angle },
      () => brush.draw(body(look) + head(look, is_straining)),
    )
    rope = "M{hand_x - 46.0} 30Q{hand_x - 44.0} {hand_y} {hand_x} {hand_y}h30"
      + "Q300 {hand_y + sag} {middle - waist_x - 18.0} {hand_y}"
    brush.draw(cord(:ochre, 7.0, rope))
    paint_fist(brush, look, hand_x + 30.0)
    paint_arm(brush, look, -36.0, angle, hand_x - 14.0)
    paint_fist(brush, look, hand_x - 14.0)
  })
}

// The shoulder turns with the body, while the hand stays on the rope.
fn paint_arm(brush: Brush, look: Look, shoulder: F64, angle: F64, hand_x: F64) {
  x = shoulder * angle.cos() + 106.0 * angle.sin()
  y = shoulder * angle.sin() - 106.0 * angle.cos()
  brush.draw(cord(look.skin, 21.0, "M{x} {y}Q{x + 24.0} -48 {hand_x} {rope_y - waist_y}"))
}

fn paint_fist(brush: Brush, look: Look, x: F64) {
  brush.at(Pose { x, y: rope_y - waist_y }, () => {
    brush.draw(shape(look.skin, circle(0, 0, 15)) + line(:ink, 1.8, "M-2-14v10M6-13v9"))
  })
}

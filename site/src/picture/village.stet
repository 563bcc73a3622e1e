// The people, who cook on the head of one sleeping god, court on the other, and travel between.
import browser
import math { pi }
import ../art/deities { sleeper }
import ../art/marks { Pigment, circle, line, shape }
import ../art/people { Arms, heart, riding, standing }
import ../rules/needs { Need }
import ../rules/things { Thing }
import ./brush { Brush }
import ./geometry { Pose, ease, middle }
import ./scene { Scene }

pub const hearth_x = 205.0
pub const tryst_x = 995.0
const ground = 678.0

pub fn paint_village(brush: Brush, scene: Scene) {
  brush.at(Pose { x: 0.0, y: 330.0 * (1.0 - ease(2.0 * scene.sleep - 1.0)) }, () => {
    for (look, x) in [(scene.looks.left, hearth_x), (scene.looks.right, tryst_x)] {
      brush.at(Pose { x, y: ground + 106.0 }, () => brush.draw(sleeper(look)))
    }

    paint_cooks(brush, scene)
    if scene.has_reached(:gift) { paint_lovers(brush, scene) }
    if scene.has_reached(:mount) { paint_traveler(brush, scene) }
  })
}

fn paint_cooks(brush: Brush, scene: Scene) {
  paint_use(brush, scene, :heat, Pose { x: hearth_x, y: ground - 36.0, size: 80.0 })
  tossed = 9.0 * (scene.seconds * 2.4).sin().abs()
  paint_use(brush, scene, :food, Pose { x: hearth_x, y: ground - 104.0 - tossed, size: 64.0 })
  paint_person(brush, :vermilion, :raised, hearth_x - 72.0, false)
  paint_person(brush, :milk, :reaching, hearth_x + 80.0, true)
}

fn paint_lovers(brush: Brush, scene: Scene) {
  paint_person(brush, :gold, :reaching, tryst_x - 68.0, false)
  paint_person(brush, :rose, :on_heart, tryst_x + 62.0, true)
  paint_use(brush, scene, :gift, Pose { x: tryst_x - 4.0, y: ground - 62.0, size: 72.0 })
  paint_thought(brush, scene, :song, tryst_x + 134.0, ground - 108.0)
  if scene.myth.used_for(:song) is none { return }
  for index in 0..3 {
    risen = (scene.seconds * 0.3 + F64(index) / 3.0).floor_mod(1.0)
    x = tryst_x + 30.0 + 10.0 * (risen * 7.0).sin()
    pose = Pose { x, y: ground - 95.0 - 60.0 * risen, size: 80.0, opacity: (risen * pi).sin() }
    brush.at(pose, () => brush.draw(heart()))
  }
}

fn paint_traveler(brush: Brush, scene: Scene) {
  size = 135.0
  y = 688.0 + 4.0 * (scene.seconds * 2.0).sin()
  paint_use(brush, scene, :mount, Pose { x: middle - 20.0, y, size })
  seat = scene.myth.used_for(:mount).map(seat_height) else 20.0
  rider = Pose { x: middle - 30.0, y: y + (seat - 50.0) * size / 100.0 + 24.0 }
  brush.at(rider, () => brush.draw(riding(:teal)))
  paint_thought(brush, scene, :guide, middle + 118.0, 662.0)
}

// How far down its sketch a rider sits.
table seat_height(mount: Thing) -> F64 {
  :boats => 72.0
  :birds or :whales or :tigers or :salt or :pearls or :serpents or :wolves or :grass => 48.0
  :horses or :cattle or :tortoises or :bees or :moths or :drums or :wind or :rain => 42.0
  :moon  => 66.0
  else   => 28.0
}

fn paint_person(brush: Brush, robe: Pigment, arms: Arms, x: F64, is_flipped: Bool) {
  brush.at(Pose { x, y: ground + 2.0, is_flipped }, () => brush.draw(standing(robe, arms)))
}

// A thing that someone has in mind, in a roundel.
fn paint_thought(brush: Brush, scene: Scene, need: Need, x: F64, y: F64) {
  if not scene.has_reached(need) { return }
  brush.at(Pose { x, y }, () => {
    brush.draw(shape(:cream, circle(0, 0, 43) + circle(-52, 14, 6) + circle(-64, 20, 3)))
  })

  paint_use(brush, scene, need, Pose { x, y, size: 62.0 })
}

// The thing that met a need, or a dotted ring while the need is waiting.
fn paint_use(brush: Brush, scene: Scene, need: Need, pose: Pose) {
  if scene.myth.used_for(need) is some(thing) {
    arrived = scene.arrival(thing)
    brush.stamp(thing, Pose { ..pose, size: pose.size * (2.0 - arrived), opacity: arrived })
  } else if scene.has_reached(need) {
    paint_vacancy(brush, scene, pose)
  }
}

pub fn paint_vacancy(brush: Brush, scene: Scene, pose: Pose) {
  brush.at(Pose { ..pose, angle: scene.seconds * 0.5 }, () => {
    brush.pen.set_line_dash([9, 13])
    brush.draw(line(:vermilion, 5.0, circle(0, 0, 42)))
  })
}

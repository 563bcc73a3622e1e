// The things on offer rise in bubbles. The one that's kept flies to its home, and the rest sink.
import browser
import ../art/marks { circle, line }
import ../phases { rising_time }
import ../rules/things { Thing }
import ./brush { Brush }
import ./geometry { Frame, Pose, ease, middle, mix }
import ./homes { poses_of }
import ./scene { Scene }

const radius = 84.0
const afloat_y = 648.0
const sunken_y = 900.0

// Each bubble sets off a little after the one before, and the third is afloat by `rising_time`.
const lag_seconds = 0.1
const ascent_seconds = F64(rising_time.ms()) / 1000.0 - 2.0 * lag_seconds

fn bubble_x(place: Int) -> F64 { middle + 205.0 * F64(place - 1) }

// Which of the offered things is floating at this point of the picture.
pub fn thing_at(offer: [Thing], x: F64, y: F64) -> Thing? {
  for place, thing in offer {
    if (x - bubble_x(place)).hypot(y - afloat_y) <= radius { return thing }
  }

  none
}

pub fn paint_bubbles(brush: Brush, scene: Scene, frame: Frame) {
  if scene.phase == :asking {
    for place, thing in scene.myth.sea.offer() {
      risen = ease((scene.age - lag_seconds * F64(place)) / ascent_seconds)
      paint_bubble(brush, thing, floating(scene, place, risen, scene.hand.pointing_at == thing))
    }
  }

  if scene.phase is :settling(among) and scene.myth.used.is_empty() {
    for place, thing in among {
      if scene.myth.sea.has(thing) {
        paint_flight(brush, scene, frame, thing, place)
      } else {
        afloat = 1.0 - ease(scene.settled())
        pose = Pose { ..floating(scene, place, afloat, false), angle: 0.9 * (1.0 - afloat) }
        paint_bubble(brush, thing, pose)
      }
    }
  }
}

// `risen` is 0 for a bubble that's under the sea, and 1 for one that's afloat.
fn floating(scene: Scene, place: Int, risen: F64, is_pointed_at: Bool) -> Pose {
  Pose {
    x: bubble_x(place),
    y: mix(sunken_y, afloat_y, risen) + 5.0 * (scene.seconds * 1.6 + 2.0 * F64(place)).sin(),
    size: radius * mix(0.7, if is_pointed_at { 1.1 } else { 1.0 }, risen),
    opacity: min(1.0, 3.0 * risen),
  }
}

fn paint_bubble(brush: Brush, thing: Thing, pose: Pose) {
  brush.at(pose, () => {
    glow = brush.pen.create_radial_gradient(-20, -30, 10, 0, 0, 100)
    glow.add_color_stop(0, "#fff3d0")
    glow.add_color_stop(0.7, "#cfe3ea")
    glow.add_color_stop(1, "#94b4dc")
    brush.pen.fill_style = glow
    brush.pen.fill(Path2D(circle(0, 0, 100)))
    brush.draw(line(:ink, 2.4, circle(0, 0, 100)) + line(:milk, 5.0, "M-82-28A87 87 0 0 1-36-79"))
    brush.stamp(thing, Pose { x: 0.0, y: -2.0, size: 130.0 })
  })
}

// The bubble bursts, and the thing fades into its home as it gets there.
fn paint_flight(brush: Brush, scene: Scene, frame: Frame, thing: Thing, place: Int) {
  start = floating(scene, place, 1.0, false)
  burst = ease(scene.settled() * 3.0)
  ring = Pose { ..start, size: radius * (1.0 + 0.6 * burst), opacity: 1.0 - burst }
  brush.at(ring, () => brush.draw(line(:gold, 6.0, circle(0, 0, 100))))

  home = poses_of(thing, scene, frame).first()
    else Pose { x: middle, y: if thing == :birds { 150.0 } else { 460.0 } }
  flown = ease(scene.settled() / 0.7)
  brush.stamp(thing, Pose {
    x: mix(start.x, home.x, flown),
    y: mix(start.y, home.y, flown) - 300.0 * flown * (1.0 - flown),
    size: mix(1.3 * radius, home.size, flown),
    opacity: 1.0 - scene.presence(thing),
  })
}

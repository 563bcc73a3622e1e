// Where each kept thing lives in the picture, and how it moves there.
import math { pi }
import ../rules/things { Thing }
import ./geometry { Frame, Pose, horizon, mix, scatter }
import ./island { Island, island_of }
import ./scene { Scene }

// From the back to the front.
pub type Layer = heavens | distance | land | water | weather

pub table layer_of(thing: Thing) -> Layer {
  :stars or :sun or :moon           => :heavens
  :rainbow or :mountains or :clouds or :lightning => :distance
  :fish or :whales or :boats        => :water
  :rain or :snow or :wind or :birds => :weather
  else                              => :land
}

// Every place where a kept thing is drawn. The river and the birds are painted in their own ways.
pub fn poses_of(thing: Thing, scene: Scene, frame: Frame) -> List<Pose> {
  time = scene.seconds
  match thing {
    :sun => [Pose { x: 960.0, y: 125.0, size: 190.0, angle: 0.08 * (time * 0.5).sin() }]
    :moon => [Pose { x: 215.0, y: 115.0, size: 135.0, angle: 0.1 * (time * 0.4).sin() }]
    :stars => List.filled_by(20, index => star(index, time, frame))
    :rainbow => [Pose { x: 600.0, y: 235.0, size: 720.0, opacity: 0.6 }]
    :mountains => mountains(island_of(scene))
    :clouds => List.filled_by(4, index => cloud(index, time, frame))
    :lightning => [bolt(1115.0, 300.0, 170.0, time), bolt(85.0, 325.0, 110.0, time + 2.0)]
    :wind => List.filled_by(3, index => gust(index, time, frame))
    :rain => List.filled_by(22, index => falling(index, time * 0.5, 80.0, frame))
    :snow => List.filled_by(22, index => falling(index + 50, time * 0.07, 640.0, frame))
    :fish => [leap(430.0, time + 0.6), leap(300.0, time + 2.1), leap(730.0, time + 3.2)]
    :whales => [afloat(850.0, 175.0, time)]
    :boats => [afloat(335.0, 125.0, time + 2.0), afloat(465.0, 80.0, time + 4.0)]
    :rivers | :birds => []
    else => on_land(thing, scene)
  }
}

fn star(index: Int, time: F64, frame: Frame) -> Pose {
  Pose {
    x: mix(frame.left, frame.right, (F64(index * 7 % 20) + scatter(index, 1)) / 20.0),
    y: mix(frame.top + 25.0, 290.0, scatter(index, 2)),
    size: mix(20.0, 46.0, scatter(index, 3)) * (1.0 + 0.12 * (time * 2.0 + F64(index)).sin()),
    angle: F64(index),
  }
}

fn mountains(island: Island) -> List<Pose> {
  [(-0.2, 1.25), (0.5, 0.95), (-0.6, 0.8), (0.17, 0.75)].map(((across, height)) => {
    (x, y) = island.point(across, 0.8)
    size = height * mix(island.rise, island.reach, 0.12)
    Pose { x, y: y - 0.42 * size, size, is_flipped: across > 0.0 }
  })
}

fn cloud(index: Int, time: F64, frame: Frame) -> Pose {
  x = frame.wrap(420.0 + 340.0 * F64(index) + time * (5.0 + F64(index)), 90.0)
  Pose { x, y: [90.0, 235.0, 215.0, 255.0][index], size: [160.0, 110.0, 140.0, 100.0][index] }
}

// It glows and fades, since a flash could hurt someone's eyes.
fn bolt(x: F64, y: F64, size: F64, time: F64) -> Pose {
  Pose { x, y, size, opacity: 0.75 + 0.25 * (time * 1.7).cos() }
}

fn gust(index: Int, time: F64, frame: Frame) -> Pose {
  x = frame.wrap(330.0 + 450.0 * F64(index) + time * 55.0, 60.0)
  Pose {
    x,
    y: 290.0 - 45.0 * F64(index) + 14.0 * (time + F64(index)).sin(),
    size: 85.0,
    opacity: 0.9,
  }
}

// A drop or a flake, in a band of weather that starts at `left`.
fn falling(index: Int, fall: F64, left: F64, frame: Frame) -> Pose {
  way_down = (scatter(index, 4) + fall).floor_mod(1.0)
  Pose {
    x: left + 480.0 * scatter(index, 5) + 30.0 * way_down,
    y: mix(frame.top, horizon + 90.0, way_down),
    size: mix(18.0, 32.0, scatter(index, 6)),
    opacity: min(1.0, 3.0 * (way_down * pi).sin()),
  }
}

// A fish goes round in a circle, of which the waves hide the lower half.
fn leap(x: F64, time: F64) -> Pose {
  turn = time * 1.5 - 1.2
  Pose {
    x: x + 55.0 * turn.sin(),
    y: 650.0 - 62.0 * turn.cos(),
    size: 66.0,
    angle: turn,
    opacity: (3.0 * turn.cos() + 1.0).clamp(0.0, 1.0),
  }
}

fn afloat(x: F64, size: F64, time: F64) -> Pose {
  y = 622.0 - 0.33 * size + 4.0 * time.sin()
  Pose {
    x: x + 20.0 * (time * 0.2).sin(),
    y,
    size,
    angle: 0.05 * time.cos(),
    is_flipped: x > 600.0,
  }
}

// Things take these plots in the order that they were kept, so the island fills evenly. The middle
// is left for the river.
const plots: List<(F64, F64)> = [
  (-0.36, 0.26), (0.44, 0.6), (0.24, 0.24), (-0.52, 0.62), (0.68, 0.33), (-0.2, 0.66),
  (-0.72, 0.36), (0.2, 0.7), (0.47, 0.2), (-0.55, 0.2), (0.7, 0.76), (-0.38, 0.88),
]

table height_on_land(thing: Thing) -> F64 {
  :trees                                   => 135.0
  :horses or :cattle or :tigers            => 100.0
  :wolves or :barley or :fire or :serpents => 82.0
  :bees or :moths or :frogs or :peaches    => 54.0
  else                                     => 68.0
}

// One large one, with a small one on each side.
fn on_land(thing: Thing, scene: Scene) -> List<Pose> {
  settlers = scene.myth.sea.kept.filter(other => layer_of(other) == :land and other != :rivers)
  plot = settlers.find(thing) else return []
  (across, up) = plots[plot]
  (x, ground) = island_of(scene).point(across, up)
  height = height_on_land(thing)
  [(0.0, 0.0, 1.0), (-0.56, -7.0, 0.55), (0.56, -10.0, 0.45)].map(((aside, back, scale)) => {
    size = height * scale
    pose = Pose {
      x: x + aside * height,
      y: ground + back - 0.45 * size,
      size,
      is_flipped: across > 0.0,
    }

    enlivened(thing, pose, scene.seconds + F64(plot) + 5.0 * aside)
  })
}

fn enlivened(thing: Thing, pose: Pose, time: F64) -> Pose {
  match thing {
    :bees | :moths => Pose {
      ..pose,
      x: pose.x + 14.0 * (time * 1.3).sin(),
      y: pose.y - 22.0 + 8.0 * (time * 2.6).sin(),
    }
    :frogs => Pose { ..pose, y: pose.y - 90.0 * max(0.0, (time * 2.0).sin() - 0.8) }
    :fire | :drums => Pose { ..pose, size: pose.size * (1.0 + 0.04 * (time * 6.0).sin()) }
    :bells => Pose { ..pose, angle: 0.2 * (time * 2.5).sin() }
    :trees | :grass | :flowers | :barley => Pose { ..pose, angle: 0.04 * (time * 1.4).sin() }
    _ if thing.has(:walking) => Pose { ..pose, x: pose.x + 7.0 * (time * 0.5).sin() }
    else => pose
  }
}

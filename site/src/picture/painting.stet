// Paints the whole picture, from the back to the front.
import browser
import ../rules/things { Thing }
import ./brush { Brush }
import ./bubbles { paint_bubbles }
import ./churn { paint_churning }
import ./depths { paint_depths }
import ./flock { flock_figures }
import ./geometry { Frame, Pose, frame_for, horizon }
import ./homes { Layer, layer_of, poses_of }
import ./island { paint_island, shore }
import ./scene { Scene }
import ./sky { paint_sky }
import ./village { paint_village }
import ./waves { Rocking, paint_waves }

const boats_waterline = 640.0
const gods_waterline = 760.0
const depths_waterline = 815.0

pub fn paint(brush: Brush, scene: Scene) {
  frame = prepare(brush.pen)
  rocking = Rocking { frame, seconds: scene.seconds, pull: scene.pull }
  paint_sky(brush, frame, scene.daylight)
  paint_layer(brush, scene, frame, :heavens)
  paint_layer(brush, scene, frame, :distance)
  paint_waves(brush, rocking, horizon, shore - 18.0)
  paint_island(brush, scene)
  paint_waves(brush, rocking, shore - 18.0, boats_waterline)
  paint_layer(brush, scene, frame, :land)
  paint_layer(brush, scene, frame, :water)
  paint_layer(brush, scene, frame, :weather)
  for (thing, pose) in flock_figures(scene, frame) { brush.stamp(thing, pose) }
  paint_waves(brush, rocking, boats_waterline, gods_waterline)
  if scene.sleep < 0.5 { paint_churning(brush, scene) } else { paint_village(brush, scene) }
  paint_bubbles(brush, scene, frame)
  paint_waves(brush, rocking, gods_waterline, depths_waterline)
  paint_depths(brush, scene)
  paint_waves(brush, rocking, depths_waterline, frame.bottom + 60.0)
}

// Sets the pen to draw in the picture's units.
fn prepare(pen: CanvasRenderingContext2D) -> Frame {
  frame = frame_for(F64(pen.canvas.width), F64(pen.canvas.height))
  pen.reset_transform()
  pen.scale(frame.scale, frame.scale)
  pen.translate(-frame.left, -frame.top)
  pen.line_cap = :round
  pen.line_join = :round
  frame
}

fn paint_layer(brush: Brush, scene: Scene, frame: Frame, layer: Layer) {
  var figures = List<(Thing, Pose)>()
  for thing in scene.myth.sea.kept.filter(kept => layer_of(kept) == layer) {
    for pose in poses_of(thing, scene, frame) {
      figures.push((thing, Pose { ..pose, opacity: pose.opacity * scene.presence(thing) }))
    }
  }

  figures.sort_by(((thing, pose)) => nearness(thing, pose))
  for (thing, pose) in figures { brush.stamp(thing, pose) }
}

// Whatever stands lower in the picture is nearer, except that these two are behind everything.
fn nearness(thing: Thing, pose: Pose) -> F64 {
  if thing is :stars | :rainbow { -10_000.0 } else { pose.y + 0.45 * pose.size }
}

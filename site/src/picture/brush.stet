// Draws sketches on a canvas.
import browser
import ../art/marks { Mark, Pigment, Sketch, outline_width }
import ../art/sketches { sketch_of }
import ../rules/things { Thing }
import ./geometry { Pose }

// `figures` has each thing's marks with their paths already parsed, since they're drawn many times
// in every frame.
pub type Brush { pub readonly pen: CanvasRenderingContext2D, figures: List<List<(Mark, Path2D)>> }

pub fn Brush.new(pen: CanvasRenderingContext2D) -> Brush {
  figures = Thing.all.map(thing => sketch_of(thing).map(mark => (mark, Path2D(mark.path))))
  Brush { pen, figures }
}

// Runs `paint` with the origin moved to the pose.
pub fn Brush.at(self, pose: Pose, paint: fn()) {
  scale = pose.size / 100.0
  @pen.save()
  @pen.translate(pose.x, pose.y)
  @pen.rotate(pose.angle)
  @pen.scale(if pose.is_flipped { -scale } else { scale }, scale)
  @pen.global_alpha = @pen.global_alpha * pose.opacity
  paint()
  @pen.restore()
}

pub fn Brush.draw(self, sketch: Sketch) {
  for mark in sketch { @make_mark(mark, Path2D(mark.path), mark.width) }
}

// Draws a thing, centered on the pose. Its outlines stay fine even if it's the size of a mountain.
pub fn Brush.stamp(self, thing: Thing, pose: Pose) {
  outline = outline_width * min(1.0, 130.0 / pose.size)
  @at(pose, () => {
    @pen.translate(-50, -50)
    for (mark, path) in @figures[Int(thing)] {
      @make_mark(mark, path, if mark.fill is none { mark.width } else { outline })
    }
  })
}

// Draws a thing as it looks from above the water, with its lines but none of its colors.
pub fn Brush.stamp_shadow(self, thing: Thing, pose: Pose) {
  @at(pose, () => {
    @pen.translate(-50, -50)
    for (mark, path) in @figures[Int(thing)] {
      shaded = Mark { ..mark, fill: mark.fill.map(shade), stroke: mark.stroke.map(shade) }
      @make_mark(shaded, path, mark.width)
    }
  })
}

fn shade(pigment: Pigment) -> Pigment {
  if pigment == :ink { :ink } else { :night }
}

fn Brush.make_mark(self, mark: Mark, path: Path2D, width: F64) {
  if mark.fill is some(pigment) {
    @pen.fill_style = pigment.css
    @pen.fill(path)
  }

  if mark.stroke is some(pigment) {
    @pen.stroke_style = pigment.css
    @pen.line_width = width
    @pen.stroke(path)
  }
}

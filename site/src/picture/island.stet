// The curd, which thickens into land as the churning goes on.
import browser
import ../art/marks { line, shape }
import ./brush { Brush }
import ./geometry { Pose, middle, mix, scatter }
import ./scene { Scene }

pub const shore = 578.0

pub data Island { reach: F64, rise: F64 }

pub fn island_of(scene: Scene) -> Island {
  Island { reach: mix(90.0, 570.0, scene.growth), rise: mix(85.0, 235.0, scene.growth.sqrt()) }
}

// A point on the island. `across` goes from -1 to 1, and `up` from 0 at the shore to 1 at the
// ridge.
pub fn Island.point(self, across: F64, up: F64) -> (F64, F64) {
  (middle + across * @reach, shore - up * @rise * (1.0 - across.abs().pow(3.0)).pow(0.6))
}

// The island is three terraces of lumps. Grass turns them green.
pub fn paint_island(brush: Brush, scene: Scene) {
  island = island_of(scene)
  green = scene.presence(:grass)
  terraces = [
    (0.95, "#e0bd78", "#5f9a56"), (0.72, "#ecd194", "#83b45c"), (0.45, "#f5e2b2", "#a9ca70"),
  ]
  for index, (up, bare, grassy) in terraces {
    outline = Path2D(terrace(island, up, 11 - 2 * index))
    brush.pen.fill_style = bare
    brush.pen.fill(outline)
    brush.pen.global_alpha = green
    brush.pen.fill_style = grassy
    brush.pen.fill(outline)
    brush.pen.global_alpha = if index == 0 { 1.0 } else { 0.3 }
    brush.pen.stroke_style = "#2b2140"
    brush.pen.line_width = 1.8
    brush.pen.stroke(outline)
    brush.pen.global_alpha = 1
  }

  brush.at(
    Pose { x: 0.0, y: 0.0, opacity: scene.presence(:rivers) },
    () => paint_river(brush, scene),
  )
}

fn terrace(island: Island, up: F64, lump_count: Int) -> Text {
  var path = "M{middle - island.reach} {shore}"
  for lump in 0..lump_count {
    step = 2.0 / F64(lump_count)
    (crest_x, crest_y) = island.point(-1.0 + (F64(lump) + 0.5) * step, up)
    (x, y) = island.point(min(1.0, -1.0 + F64(lump + 1) * step), up)
    path.add(
      "Q{crest_x} {crest_y - island.rise * mix(0.06, 0.17, scatter(lump, lump_count))} {x} {y}"
    )
  }

  path
}

fn paint_river(brush: Brush, scene: Scene) {
  (x, y) = island_of(scene).point(0.0, 0.93)
  brush.at(Pose { x, y, size: (shore - y) / 2.0 }, () => {
    brush.draw(
      shape(
        :blue,
        "M-3 0C-50 24 6 44-6 66C-16 86-62 104-34 140Q-24 160-70 200H60Q34 160 8 132C-10 104 40 88 20 58C8 38-30 24 3 0Z",
      )
    )
    brush.pen.set_line_dash([14, 22])
    brush.pen.line_dash_offset = -scene.seconds * 24.0
    brush.draw(line(:ice, 2.4, "M-8 24Q16 50 6 72C-4 92-36 104-16 138Q0 164-10 200"))
  })
}

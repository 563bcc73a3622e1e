// A sketch is a list of marks in a box 100 wide and 100 high, which stands on y = 95 and faces
// right. Its paths are in SVG's notation, so the canvas and the markup can share it.

pub table Pigment | css: Literal {
  ink             | "#2b2140"
  milk            | "#fffaf0"
  cream           | "#e9dcc0"
  gold            | "#f4bf45"
  ochre           | "#dc8f2e"
  vermilion       | "#d9482f"
  rose            | "#f2a08e"
  plum            | "#8a559c"
  night           | "#343c78"
  blue            | "#3f76bb"
  ice             | "#aed3e6"
  teal            | "#2f918c"
  green           | "#3f8549"
  leaf            | "#93bd5c"
  brown           | "#935b34"
  slate           | "#7d83a0"
  murk            | "#a4a6b8"
  straw           | "#f7d178"
  shallows        | "#c6dfe9"
  coral           | "#e47d69"
}

pub const outline_width = 1.8

pub data Mark {
  path: Text,
  fill: Pigment? = none,
  stroke: Pigment? = none,
  width: F64 = outline_width,
}

pub type Sketch = List<Mark>

// A filled shape with an outline.
pub fn shape(fill: Pigment, path: Str) -> Sketch { [Mark { path, fill, stroke: :ink }] }

// A filled shape with no outline.
pub fn patch(fill: Pigment, path: Str) -> Sketch { [Mark { path, fill }] }

pub fn line(stroke: Pigment, width: F64, path: Str) -> Sketch { [Mark { path, stroke, width }] }

// A thick line with an outline.
pub fn cord(stroke: Pigment, width: F64, path: Str) -> Sketch {
  line(:ink, width + 2.0 * outline_width, path) + line(stroke, width, path)
}

pub fn oval(x: Int, y: Int, across: Int, down: Int) -> Text {
  "M{x - across} {y}a{across} {down} 0 1 0 {2 * across} 0a{across} {down} 0 1 0 {-2 * across} 0Z"
}

pub fn circle(x: Int, y: Int, radius: Int) -> Text { oval(x, y, radius, radius) }

pub fn eye(x: Int, y: Int) -> Sketch { patch(:ink, circle(x, y, 2)) }

// A star, a sunburst or a ring of petals, with its first point straight up.
pub fn burst(x: Int, y: Int, points: Int, inner: F64, outer: F64) -> Text {
  corners = List.filled_by(2 * points, index => {
    angle = (180.0 * F64(index) / F64(points)).to_radians()
    reach = if index % 2 == 0 { outer } else { inner }
    "{(F64(x) + reach * angle.sin()).to_fixed(1)} {(F64(y) - reach * angle.cos()).to_fixed(1)}"
  })

  "M{corners.join("L")}Z"
}

// Sketches of the people. Each is drawn round its feet or its seat, and faces right.
import ./marks { Pigment, Sketch, circle, cord, eye, line, shape }

pub table Arms | path: Str {
  reaching     | "M0-60Q14-46 32-56"
  raised       | "M0-60Q20-62 28-84"
  on_heart     | "M-4-60Q0-42 9-55"
}

pub fn standing(robe: Pigment, arms: Arms) -> Sketch {
  cord(:brown, 4.0, "M-6-20V-2h4M6-20V-2h4")
    + shape(robe, "M-9-67H9L18-16H-18Z")
    + line(:milk, 2.5, "M-14-24H14")
    + upper_half(arms)
}

pub fn riding(robe: Pigment) -> Sketch {
  cord(:brown, 4.5, "M2-30L18-22L14 0h5") + shape(robe, "M-9-67H9L15-24H-15Z") + upper_half(:raised)
}

fn upper_half(arms: Arms) -> Sketch {
  shape(:ink, circle(-12, -90, 6) + circle(-1, -81, 14))
    + shape(:ochre, circle(2, -78, 12))
    + eye(7, -81)
    + line(:ink, 1.5, "M4-73q4 2 7-1")
    + cord(:ochre, 4.0, arms.path)
}

pub fn heart() -> Sketch { shape(:vermilion, "M0 9C-20-4-8-16 0-6C8-16 20-4 0 9Z") }

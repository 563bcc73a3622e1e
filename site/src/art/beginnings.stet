// Sketches of what was there before the first turn.
import ./marks { Sketch, burst, circle, cord, eye, line, oval, patch, shape }

pub fn sea() -> Sketch {
  shape(:milk, "M4 86C24 82 18 24 58 22C84 22 88 50 70 52Q72 38 60 42C44 52 66 80 96 74V92H4Z")
    + line(:slate, 1.8, "M24 82C36 66 32 36 56 31M40 84Q44 76 42 62")
}

pub fn sky() -> Sketch {
  shape(:night, "M6 80C6 6 94 6 94 80Z")
    + line(:blue, 4.0, "M20 77C22 28 78 28 80 77")
    + line(:ice, 4.0, "M34 77C36 50 64 50 66 77")
}

pub fn foam() -> Sketch {
  shape(:milk, circle(30, 62, 20) + circle(76, 66, 14))
    + shape(:milk, circle(54, 50, 22))
    + shape(:milk, circle(52, 76, 11) + circle(80, 32, 7) + circle(24, 28, 5))
    + line(:ice, 2.5, "M42 46q2-9 11-10M17 60q2-8 8-10")
}

pub fn rope() -> Sketch {
  cord(:ochre, 7.0, "M6 76C40 86 78 62 70 36C62 12 28 20 32 46C36 70 70 82 94 70") + line(
    :brown,
    1.5,
    "M18 75l2 6M34 74l3 5M68 46l5 1M62 25l-3 5M42 24l2 5M29 42l6 1M62 71l-1 6M80 72l1 6",
  )
}

pub fn curd() -> Sketch {
  shape(:cream, "M8 92Q2 70 22 66Q20 44 42 46Q54 26 68 48Q88 48 82 68Q100 74 92 92Z")
    + line(:ochre, 1.8, "M22 66q8-2 12 6M68 48q-2 8-10 10M82 68q-10-2-14 8")
}

pub fn churn() -> Sketch {
  shape(:vermilion, "M44 10h12V76H44Z")
    + shape(:gold, circle(50, 12, 8) + "M24 94l8-22H68l8 22Z")
    + line(:ochre, 4.0, "M41 38H59M41 46H59M41 54H59")
}

pub fn gods() -> Sketch {
  shape(:gold, "M28 36L24 8l15 12L50 3l11 17L76 8L72 36Z")
    + shape(:blue, "M14 95Q18 74 40 74H60Q82 74 86 95Z")
    + shape(:blue, oval(50, 54, 24, 24))
    + shape(:milk, "M32 52q7-8 14 0q-7 6-14 0ZM54 52q7-8 14 0q-7 6-14 0Z")
    + line(:ink, 1.8, "M43 66q7 4 14 0")
    + eye(39, 51)
    + eye(61, 51)
}

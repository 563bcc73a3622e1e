// Sketches of the lights and the weather.
import ./marks { Sketch, burst, circle, cord, eye, line, oval, patch, shape }

pub fn sun() -> Sketch {
  shape(:vermilion, burst(50, 50, 16, 34.0, 48.0))
    + shape(:gold, circle(50, 50, 31))
    + patch(:rose, circle(33, 57, 5) + circle(67, 57, 5))
    + line(:ink, 1.8, "M32 45q6-6 12 0M56 45q6-6 12 0M50 46l-3 11h5M42 65q8 6 16 0")
}

pub fn moon() -> Sketch {
  shape(:milk, "M62 8A43 43 0 1 0 90 72A36 36 0 0 1 46 62l6-6-9-6A36 36 0 0 1 62 8Z")
    + patch(:ice, circle(26, 58, 5) + circle(52, 81, 3) + circle(31, 27, 2))
    + line(:ink, 1.8, "M26 42q5 5 10 0M38 68q5 4 10 0")
}

pub fn stars() -> Sketch {
  shape(:gold, burst(40, 54, 5, 14.0, 33.0)) + shape(
    :milk,
    burst(76, 24, 4, 5.0, 17.0) + burst(80, 76, 4, 4.0, 12.0) + burst(17, 18, 4, 3.0, 10.0),
  )
}

pub fn clouds() -> Sketch {
  shape(:milk, "M20 74a15 15 0 0 1-1-30a19 19 0 0 1 33-13a16 16 0 0 1 26 11a16 16 0 0 1 2 32Z")
    + line(:slate, 1.8, "M52 31q8 12-1 18q-8 3-9-5M20 62q10-8 14 2M78 42q-12 2-10 13q4 6 9 1")
}

pub fn rain() -> Sketch {
  shape(:blue, "M50 30q-17 28-17 42a17 17 0 0 0 34 0q0-14-17-42Z")
    + shape(
      :ice,
      "M21 12q-11 19-11 28a11 11 0 0 0 22 0q0-9-11-28ZM79 6q-11 19-11 28a11 11 0 0 0 22 0q0-9-11-28Z",
    )
    + line(:milk, 2.5, "M41 70q0 9 8 11")
}

pub fn lightning() -> Sketch {
  shape(:gold, "M50 4L22 52h22L32 96L80 38H56L74 4Z") + line(:milk, 2.5, "M56 11L35 45")
}

pub fn wind() -> Sketch {
  cord(:ice, 5.0, "M6 40H56a13 13 0 1 0-13-14")
    + cord(:milk, 5.0, "M14 55H80a12 12 0 1 0-11-16")
    + cord(:ice, 5.0, "M6 70H52a10 10 0 1 1-10 12")
}

pub fn rainbow() -> Sketch {
  line(:vermilion, 6.0, "M5 76a45 45 0 0 1 90 0")
    + line(:gold, 6.0, "M10.5 76a39.5 39.5 0 0 1 79 0")
    + line(:leaf, 6.0, "M16 76a34 34 0 0 1 68 0")
    + line(:blue, 6.0, "M21.5 76a28.5 28.5 0 0 1 57 0")
    + line(:plum, 6.0, "M27 76a23 23 0 0 1 46 0")
}

pub fn snow() -> Sketch {
  cord(
    :milk,
    4.5,
    "M50 8V92M14 29L86 71M14 71L86 29M39 16l11 11l11-11M39 84l11-11l11 11M15 43l15-4l-4-15M85 57l-15 4l4 15M15 57l15 4l-4 15M85 43l-15-4l4-15",
  ) + shape(:ice, burst(50, 50, 6, 8.0, 13.0))
}

pub fn fire() -> Sketch {
  shape(
    :vermilion,
    "M50 95C14 95 12 62 27 42q1 12 8 15C30 32 44 14 56 5C54 26 70 30 70 50q7-4 7-14C94 62 86 95 50 95Z",
  )
    + patch(
      :ochre,
      "M50 93C26 93 27 72 36 63q3 7 7 7C40 54 47 44 53 38C54 54 66 60 65 72l6-6C76 82 66 93 50 93Z",
    )
    + patch(:gold, "M50 93C36 93 40 78 51 66C54 76 68 92 50 93Z")
}

// Sketches of what lies on the ground, grows from it or is made of it.
import ./marks { Sketch, burst, circle, cord, eye, line, oval, patch, shape }

pub fn mountains() -> Sketch {
  shape(:plum, "M44 95L72 38L99 95Z")
    + shape(:slate, "M1 95L40 14L82 95Z")
    + patch(:night, "M40 15L81 94H52l6-20l-12-14l4-16Z")
    + shape(:milk, "M40 14L54 41l-8-4l-5 9l-6-9l-8 4Z")
}

pub fn rivers() -> Sketch {
  shape(:blue, "M54 6C20 18 26 34 48 42C66 50 8 58 12 94H68C50 72 98 62 80 40C70 28 42 26 66 6Z")
    + line(:ice, 2.2, "M46 20q-4 8 8 13M68 44q6 8-8 16M46 63q-16 8-18 22M52 72q-7 7-6 16")
}

pub fn salt() -> Sketch {
  shape(:milk, "M6 95Q30 78 42 52q8-12 16 0Q70 78 94 95Z")
    + shape(:ice, "M34 30l9-5l6 8l-9 6ZM56 12l8 2l-2 9l-9-2ZM66 38l8-3l4 8l-8 4Z")
    + line(:slate, 2.2, "M48 62h1M56 74h1M40 78h1M50 86h1M66 86h1M30 88h1")
}

pub fn pearls() -> Sketch {
  shape(:rose, "M50 80L12 52q-4-14 10-16q0-16 16-14q12-14 24 0q16-2 16 14q14 2 10 16Z")
    + line(:vermilion, 1.5, "M50 78L22 36M50 78L38 22M50 78L62 22M50 78L78 36")
    + shape(:plum, "M12 76Q50 66 88 76Q80 95 50 95T12 76Z")
    + shape(:milk, circle(50, 66, 15))
    + line(:ice, 2.5, "M59 66q0 8-8 9")
}

pub fn trees() -> Sketch {
  shape(:brown, "M40 95q6-14 4-40h12q-2 26 4 40Z")
    + shape(
      :green,
      "M28 66a17 17 0 0 1-12-28a18 18 0 0 1 17-22a19 19 0 0 1 34 0a18 18 0 0 1 17 22a17 17 0 0 1-12 28q-22 8-44 0Z",
    )
    + patch(
      :leaf,
      oval(34, 32, 3, 6) + oval(50, 20, 3, 6) + oval(66, 32, 3, 6) + oval(50, 42, 3, 6),
    )
    + patch(
      :leaf,
      oval(26, 51, 3, 6) + oval(40, 57, 3, 6) + oval(60, 57, 3, 6) + oval(74, 51, 3, 6),
    )
}

pub fn grass() -> Sketch {
  shape(:green, "M30 95Q28 62 6 46Q36 54 44 95ZM56 95Q62 52 94 42Q72 62 70 95Z") + shape(
    :leaf,
    "M36 95Q38 54 24 24Q46 46 48 76Q46 40 56 12Q58 50 58 74Q62 46 76 28Q64 62 64 95Z",
  )
}

pub fn flowers() -> Sketch {
  line(:green, 4.0, "M50 95V46")
    + shape(:leaf, "M50 90Q24 88 20 66Q44 68 50 90ZM50 82Q56 62 80 62Q76 82 50 82Z")
    + shape(:rose, circle(50, 17, 12) + circle(32, 30, 12) + circle(68, 30, 12))
    + shape(:rose, circle(39, 49, 12) + circle(61, 49, 12))
    + patch(:vermilion, burst(50, 35, 5, 10.0, 20.0))
    + shape(:gold, circle(50, 35, 8))
}

pub fn barley() -> Sketch {
  line(:ochre, 3.0, "M50 95V40M46 95Q40 70 27 52M54 95Q60 70 73 52")
    + line(
      :ochre,
      1.4,
      "M50 20V2M45 22L40 5M55 22L60 5M18 34L6 18M22 31L16 14M82 34L94 18M78 31L84 14",
    )
    + shape(
      :gold,
      "M50 58q-15-20 0-44q15 24 0 44ZM32 62Q12 52 17 28Q36 40 32 62ZM68 62Q88 52 83 28Q64 40 68 62Z",
    )
    + line(
      :brown,
      1.4,
      "M44 28l6 5l6-5M43 37l7 5l7-5M44 46l6 5l6-5M18 41l6 2l2-6M21 50l7 1l3-6M82 41l-6 2l-2-6M79 50l-7 1l-3-6",
    )
}

pub fn peaches() -> Sketch {
  shape(:rose, "M50 32C20 16 2 54 22 78Q36 92 50 95Q66 92 78 78C98 54 80 16 50 32Z")
    + patch(:gold, oval(31, 55, 9, 14))
    + line(:vermilion, 2.0, "M50 33Q68 60 51 92")
    + shape(:green, "M50 31Q56 6 86 10Q78 32 50 31ZM50 31Q32 30 26 12Q46 12 50 31Z")
}

pub fn mushrooms() -> Sketch {
  shape(:milk, "M34 95q5-20 3-42h16q-2 22 4 42ZM74 95l2-18h8l2 18Z")
    + shape(:vermilion, "M8 54C8 8 82 8 82 54Q45 64 8 54ZM64 78c0-22 32-22 32 0Z")
    + patch(
      :milk,
      circle(28, 42, 6)
        + circle(47, 30, 5)
        + circle(63, 45, 6)
        + circle(45, 50, 3)
        + circle(80, 70, 3),
    )
}

pub fn honey() -> Sketch {
  shape(:gold, "M32 36l18 10v20L32 76L14 66V46Z")
    + shape(:ochre, "M68 36l18 10v20L68 76L50 66V46Z")
    + shape(:gold, "M50 6l18 10v20L50 46L32 36V16Z")
    + shape(:gold, "M32 76L50 66L68 76q-10 2-11 12c0 10-12 10-12 0q-1-10-13-12Z")
    + line(:milk, 2.2, "M39 30V20l8-4M21 60V50l8-4")
}

pub fn drums() -> Sketch {
  shape(:vermilion, "M16 44V82C16 99 84 99 84 82V44Z")
    + line(:gold, 2.5, "M17 50L27 89L38 57L50 93L62 57L73 89L83 50")
    + shape(:cream, oval(50, 44, 34, 13))
    + cord(:brown, 3.0, "M86 10L58 34")
    + shape(:milk, circle(56, 35, 6))
}

pub fn bells() -> Sketch {
  cord(:vermilion, 3.0, circle(50, 15, 7))
    + shape(:brown, circle(50, 86, 8))
    + shape(:gold, "M14 82Q28 70 28 46C28 12 72 12 72 46Q72 70 86 82Z")
    + line(:ochre, 3.0, "M25 70H75M30 46H70")
    + line(:milk, 2.5, "M36 40q1-9 8-12")
}

pub fn boats() -> Sketch {
  line(:ink, 2.5, "M48 76V4")
    + shape(:milk, "M52 10Q88 34 82 64H52ZM44 24Q24 44 20 64H44Z")
    + patch(:vermilion, "M53 42H79l2 10H53Z")
    + shape(:brown, "M3 62Q14 74 30 73H70Q86 74 97 60Q92 94 68 94H32Q8 94 3 62Z")
    + line(:gold, 2.2, "M20 82H80")
}

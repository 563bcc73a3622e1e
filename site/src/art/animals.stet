// Sketches of the animals.
import ./marks { Sketch, burst, circle, cord, eye, line, oval, patch, shape }

pub fn birds() -> Sketch {
  shape(:slate, "M48 52Q50 26 68 14Q68 38 60 54Z")
    + shape(:ochre, "M88 40l11 5l-11 3Z")
    + shape(:milk, "M4 58L22 54Q44 44 64 50Q74 48 78 41q6-6 12 0v7Q80 52 72 60Q52 78 22 64Z")
    + shape(:blue, "M56 57Q52 22 14 12q2 9 8 13l-6 2q4 8 12 11l-5 3Q30 54 40 60Z")
    + line(:ochre, 2.2, "M30 68L14 74")
    + eye(84, 43)
}

pub fn fish() -> Sketch {
  shape(:vermilion, "M28 52L4 30Q12 52 4 74ZM40 34Q50 14 68 31ZM46 68l2 15l16-13Z")
    + shape(:ochre, "M22 52C42 20 82 22 96 52C82 80 42 82 22 52Z")
    + line(:gold, 2.0, "M40 44q-6 8 0 16M52 36q-7 8 0 16q-7 8 0 16M63 36q-7 8 0 16q-7 8 0 16")
    + line(:ink, 1.8, "M74 35q-8 17 0 34")
    + shape(:milk, circle(82, 48, 4))
    + eye(83, 48)
}

pub fn whales() -> Sketch {
  line(:ice, 3.0, "M70 42V24q-2-10-12-6M70 24q2-12 13-7")
    + shape(
      :blue,
      "M97 76C98 34 56 36 40 58Q26 72 20 52Q32 48 32 34Q20 36 16 44Q12 36 2 36Q2 48 12 52Q12 92 56 92Q94 92 97 76Z",
    )
    + shape(:ice, "M97 76Q70 82 44 91Q92 96 97 76Z")
    + shape(:night, "M56 74q-4 14-16 16q0-12 6-18Z")
    + eye(76, 66)
}

pub fn serpents() -> Sketch {
  line(:vermilion, 1.8, "M86 22h8l4-3M94 22l4 3")
    + cord(:leaf, 10.0, "M8 84Q24 92 58 88C92 84 84 62 52 66C18 70 20 48 44 46C64 44 46 20 70 20")
    + line(:green, 3.5, "M22 88h1M40 89h1M58 88h1M76 80h1M66 66h1M48 66h1M30 62h1M36 48h1M53 38h1")
    + shape(:leaf, "M62 16q14-10 26 5q-10 12-24 5")
    + eye(76, 18)
}

pub fn bees() -> Sketch {
  shape(:milk, "M52 44C20 34 26 4 42 12Q54 20 52 44Z")
    + shape(:ice, "M54 44C48 14 70 4 74 20Q74 34 54 44Z")
    + line(:ink, 2.0, "M18 62L5 64M42 78l-4 10M56 78l2 10M82 48q0-12 10-14")
    + shape(:gold, oval(47, 61, 30, 19))
    + line(:ink, 6.5, "M33 47q-4 14 0 28M47 45q-4 16 0 32M61 47q-4 14 0 28")
    + shape(:brown, circle(80, 59, 12))
    + patch(:milk, circle(84, 56, 3))
}

pub fn moths() -> Sketch {
  shape(:plum, "M48 54C10 50 14 92 34 84Q46 78 48 54ZM52 54C90 50 86 92 66 84Q54 78 52 54Z")
    + shape(:cream, "M48 42Q24 14 3 22Q2 62 48 58ZM52 42Q76 14 97 22Q98 62 52 58Z")
    + shape(:rose, circle(23, 39, 7) + circle(77, 39, 7))
    + shape(:brown, oval(50, 54, 5, 20))
    + line(:ink, 1.8, "M48 35Q46 20 36 14M52 35Q54 20 64 14")
    + eye(23, 39)
    + eye(77, 39)
}

pub fn horses() -> Sketch {
  shape(:ink, "M20 46Q2 46 5 78Q16 70 20 54ZM72 12Q54 18 52 44l12-4Z")
    + cord(:brown, 4.5, "M32 62l3 16l-2 15M62 62l12 10l-5 13")
    + shape(
      :ochre,
      "M18 54Q18 42 34 42H54Q60 24 72 14l1-8l6 8L95 32q-2 8-9 5L77 32Q74 50 68 62L64 95H57L56 68Q44 70 32 66L24 79l1 16H18L16 76Q20 66 18 54Z",
    )
    + eye(80, 22)
}

pub fn cattle() -> Sketch {
  line(:ink, 2.0, "M13 48Q4 56 6 76")
    + shape(:gold, "M74 34Q62 26 68 14Q70 26 79 29ZM88 34Q100 26 94 14Q92 26 83 29Z")
    + shape(:milk, "M12 52Q12 40 26 40H50q8-10 16 0H76V62L70 74V95H61L59 76H30L25 95H15Z")
    + patch(:brown, "M24 41H44Q48 58 34 58Q22 56 24 41Z" + oval(55, 64, 8, 6))
    + shape(:milk, "M70 36q11-12 22 0l-3 22H74Z")
    + shape(:rose, oval(82, 58, 9, 6))
    + eye(77, 43)
    + eye(87, 43)
}

pub fn tigers() -> Sketch {
  cord(:ochre, 4.0, "M16 58C0 56 4 40 10 30")
    + shape(:ochre, "M12 64Q12 48 30 48H72V74l4 15q6 2 4 6H66L58 77H34L24 84l2 5q6 2 4 6H16L12 80Z")
    + line(:ink, 3.0, "M24 50q4 8 0 16M35 49q4 10 0 20M46 49q4 8 0 16M57 49q4 10 0 20")
    + shape(:ochre, circle(68, 34, 6) + circle(91, 34, 6))
    + shape(:ochre, oval(80, 48, 17, 16))
    + patch(:milk, oval(80, 56, 9, 6))
    + line(:ink, 2.0, "M80 33v7M64 50h5M91 50h5M75 58q5 2 5-5q0 7 5 5")
    + eye(73, 45)
    + eye(87, 45)
}

pub fn tortoises() -> Sketch {
  shape(:leaf, "M20 80l-3 15h13l3-15ZM56 80l3 15h13l-3-15ZM12 76L2 84l14-1Z")
    + shape(:leaf, "M72 72Q78 70 80 60C84 48 100 54 97 64Q94 70 88 70Q86 82 72 82Z")
    + shape(:teal, "M10 78C10 28 78 28 78 78Z")
    + line(
      :ink,
      1.5,
      "M34 54h20l6 12l-6 12M34 54l-6 12l6 12M34 54l-4-10M54 54l4-10M28 66H12M60 66H76",
    )
    + shape(:gold, "M8 77H80v7H8Z")
    + eye(90, 60)
}

pub fn frogs() -> Sketch {
  shape(:green, "M30 92C0 88 4 56 30 70ZM70 92C100 88 96 56 70 70Z")
    + shape(
      :leaf,
      "M28 92Q22 70 24 58Q18 46 26 38C22 18 46 18 45 34H55C54 18 78 18 74 38Q82 46 76 58Q78 70 72 92Z",
    )
    + patch(:cream, oval(50, 76, 14, 14))
    + shape(:gold, circle(35, 33, 6) + circle(65, 33, 6))
    + line(:ink, 2.0, "M30 49Q50 62 70 49M36 72V94l-8 1M64 72V94l8 1")
    + eye(35, 33)
    + eye(65, 33)
}

pub fn wolves() -> Sketch {
  shape(:slate, "M32 92Q4 98 4 68Q16 82 32 80Z")
    + shape(
      :slate,
      "M26 95Q20 66 44 50Q48 42 46 34L36 24l15-1Q60 18 76 4l5 6l-7 11l9-3Q78 32 72 38Q78 56 68 70V89q8 1 7 6Z",
    )
    + patch(:milk, "M71 40Q76 56 67 68l-4-8l-4 2l1-10l-4-1Z")
    + line(:ink, 1.8, "M59 74V95M36 74q16 0 12 16l6 5M58 27l6-3")
}

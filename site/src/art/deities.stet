// Sketches of the gods. Unlike a thing, a god is drawn round its waist, at the picture's own scale.
import ./marks { Pigment, Sketch, burst, circle, cord, line, oval, patch, shape }

pub table Look | skin: Pigment | robe: Pigment | halo: Pigment {
  crowned      | :blue         | :gold         | :vermilion
  horned       | :vermilion    | :night        | :gold
  towered      | :teal         | :rose         | :ochre
  three_eyed   | :plum         | :leaf         | :gold
  bearded      | :ochre        | :teal         | :ice
}

pub fn body(look: Look) -> Sketch {
  shape(look.halo, circle(0, -172, 68))
    + line(:milk, 2.5, circle(0, -172, 59))
    + shape(
      look.skin,
      "M-50 40C-62-30-38-60-52-104Q-50-124-14-128H14Q50-124 52-104C40-60 70-30 50 40Z",
    )
    + shape(
      look.robe,
      "M-50-112L-30-124Q0-62 56-36L58-8Q-20-40-50-112ZM-54-16Q0 2 58-16L52 60H-52Z",
    )
    + line(:milk, 5.0, "M-24-112h.1M-16-101h.1M-6-95h.1M6-95h.1M16-101h.1M24-112h.1")
}

pub fn head(look: Look, is_straining: Bool) -> Sketch {
  headdress(look)
    + shape(look.skin, oval(-39, -160, 8, 14) + oval(39, -160, 8, 14))
    + shape(:gold, circle(-41, -140, 7) + circle(41, -140, 7))
    + shape(look.skin, oval(0, -162, 38, 42))
    + marking(look)
    + face(is_straining)
}

fn headdress(look: Look) -> Sketch {
  match look {
    :crowned => shape(:gold, "M-34-184L-44-236l24 18L0-252l20 34l24-18L34-184Z")
    :horned =>
      shape(:cream, "M-30-184Q-70-200-50-250Q-46-212-14-200ZM30-184Q70-200 50-250Q46-212 14-200Z")
    :towered => shape(:gold, circle(0, -250, 8))
      + shape(:vermilion, oval(0, -232, 19, 12))
      + shape(:gold, oval(0, -216, 28, 13))
      + shape(:vermilion, oval(0, -198, 37, 15))
    :three_eyed =>
      shape(:ink, circle(0, -222, 20) + oval(0, -178, 43, 34)) + cord(:gold, 4.0, "M-28-222L28-210")
    :bearded => shape(:night, "M-30-184L-42-238H42L30-184Z")
      + line(:gold, 3.5, "M-33-218l11-10l11 10l11-10l11 10l11-10l11 10")
  }
}

fn marking(look: Look) -> Sketch {
  match look {
    :three_eyed => shape(:milk, "M4-200q9 9 0 18q-9-9 0-18Z") + patch(:ink, circle(4, -191, 3))
    :bearded => shape(:brown, "M-36-150Q-20-136 4-148Q24-138 36-150Q38-108 4-88Q-36-108-36-150Z")
    else => patch(:milk, circle(4, -190, 4))
  }
}

fn face(is_straining: Bool) -> Sketch {
  nose = line(:ink, 2.2, "M-27-178q12-8 26-1M33-178q-10-8-24-1M6-168l5 17H3")
  if is_straining {
    return nose
      + line(:ink, 2.6, "M-24-171l18 6l-18 4M32-171l-17 6l17 4")
      + shape(:milk, "M-8-141H18q2 10-5 10H-3q-7 0-5-10Z")
  }

  nose
    + shape(:milk, "M-27-165q12-12 24 0q-12 9-24 0ZM11-165q12-12 23 0q-11 9-23 0Z")
    + patch(:ink, circle(-11, -166, 4) + circle(25, -166, 4))
    + line(:ink, 2.4, "M-6-139q11 8 22 0")
}

// The top of a sleeping god's head, which is large enough to live on.
pub fn sleeper(look: Look) -> Sketch {
  shape(look.skin, "M-200 60C-205-90-120-112 0-112S205-90 200 60Z")
    + line(:ink, 3.0, "M-104-76q32 24 64 0M40-76q32 24 64 0M-92-68l-6 10M-72-64v11M-52-68l6 10")
    + line(:ink, 3.0, "M92-68l6 10M72-64v11M52-68l-6 10M-4-76l-10 28q14 8 28 0")
    + patch(:milk, circle(0, -92, 6))
}

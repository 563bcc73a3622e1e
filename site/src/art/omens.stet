// The swell that a jealous thing raises over itself, drawn round its middle. The outcomes differ in
// shape as well as in color, for those who can't tell the colors apart.
import ../rules/grudges { Outcome }
import ./marks { Pigment, Sketch, cord, line, patch }
import ./people { heart }

const smooth = "M-122 80C-126-20-80-40 0-40S126-20 122 80"

const frilled = "M-122 80V38q-12-20 6-30q-4-22 18-25q2-20 26-15q10-16 30-6q12-12 28-3q14-10 28 0"
  + "q16-9 28 3q20-10 30 6q24-5 26 15q22 3 18 25q18 10 6 30V80"

const choppy =
  "M-122 80V40l-14-24q20 4 26-6l-10-28q18 8 28-2l-2-26q14 16 28 12l8-20q10 18 24 18l14-20"
    + "q6 18 20 20q14-2 20-20l14 20q14 0 24-18l8 20q14 4 28-12l-2 26q10 10 22 2l-10 28q6 10 20 6l-8 24V80"

// There's no outcome until something has been offered.
pub table swell(outcome: Outcome?) -> Sketch {
  none         => wave(:murk, :slate, smooth)
  some(:peace) => wave(:straw, :gold, frilled)
  some(:truce) => wave(:shallows, :ice, smooth)
  some(:feud)  => wave(:coral, :vermilion, choppy)
}

fn wave(water: Pigment, rim: Pigment, crest: Str) -> Sketch {
  patch(water, crest) + line(rim, 9.0, crest) + line(:milk, 4.0, crest)
}

// These lie over the jealous thing, as they do over every other wave.
pub fn ripples() -> Sketch {
  line(:milk, 1.8, "M-104 80C-106-4-68-20 0-20S106-4 104 80M-84 80C-86 14-56 2 0 2S86 14 84 80")
}

// What stands between the jealous thing and its offering.
pub table sign(outcome: Outcome) -> Sketch {
  :peace => heart()
  :truce => cord(:milk, 7.0, "M0-50V50") + line(:blue, 7.0, "M0-42v6M0-18v6M0 6v6M0 30v6")
  :feud  => line(:ink, 4.0, "M4-26L-5-10L5 0L-5 14L3 30")
}

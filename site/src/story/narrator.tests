import ../rules/sea { sea_with }
import ./gods { God }

fn narrator_with(kept: [Thing]) -> Narrator {
  left = God { name: "Oruma", epithet: "", look: 0 }
  Narrator(sea_with(kept), Gods { left, right: God { ..left, name: "Tovu" } })
}

test "without birds, an arrow of geese becomes a school of sky fish" {
  line = "Over [left] and [right] [birds moved] [birds group]."
  expect plain_text(narrator_with([:birds]).tell(line))
    == "Over Oruma and Tovu flew an arrow of geese."
  expect plain_text(narrator_with([:fish]).tell(line))
    == "Over Oruma and Tovu swam a school of sky fish."
}

test "a made-up name says what it was made from" {
  kin: List<Kin> = [
    Kin { name: "fish", features: [:gliding, :hatching, :swift, :countless, :living] },
    Kin { name: "sky", features: [:high, :weightless, :blue] },
  ]
  expect narrator_with([:fish]).tell("[birds], [fish][sea]") == [
    :coinage(Coinage { words: "sky fish", thing: :birds, kin }),
    :prose(", "),
    :kept_name("fish"),
    :prose("sea"),
  ]
}

// Each sea has its own two gods.
import random
import ../rules/god_names { GodNames }
import ../rules/myth { Myth }

// `look` picks a god's colors and crown.
pub data God { name: Text, epithet: Text, look: Int }
pub data Gods { left: God, right: God }

pub const look_count = 5

const openings: List<Text> = [
  "Or", "Hadd", "Mesh", "Tov", "Yenn", "Ilv", "Pakk", "Zer", "Quol", "Ub",
]

const endings: List<Text> = ["uma", "alu", "eko", "ani", "ombe", "ira", "oth", "u"]

const epithets: List<Text> = [
  "who is never wrong",
  "who forgets",
  "who counts everything twice",
  "who laughs too late",
  "who has not slept",
  "who came in by mistake",
  "who hums",
  "who would rather not",
  "who is older on one side",
  "who keeps every promise eventually",
]

pub fn gods_of(seed: u32) -> Gods {
  var rng = random.stream(seed, 1)
  starts = rng.sample(openings, 2)
  ends = rng.sample(endings, 2)
  habits = rng.sample(epithets, 2)
  looks = rng.sample(List.filled_by(look_count, look => look), 2)
  Gods {
    left: God { name: starts[0] + ends[0], epithet: habits[0], look: looks[0] },
    right: God { name: starts[1] + ends[1], epithet: habits[1], look: looks[1] },
  }
}

// The gods of a myth's sea, under any names that they've been given.
pub fn gods_in(myth: Myth) -> Gods {
  spec invented = gods_of(myth.seed)
  claim if myth.names is some(given) {
    result.left == God { ..invented.left, name: given.left }
      and result.right == God { ..invented.right, name: given.right }
  } else {
    result == invented
  }

  var gods = gods_of(myth.seed)
  if myth.names is some(names) {
    gods.left.name = names.left
    gods.right.name = names.right
  }

  gods
}

// Gives none for the sea's own two names, so that its link stays that of gods who weren't renamed.
pub fn unless_invented(names: GodNames, seed: u32) -> GodNames? {
  Gods { left, right } = gods_of(seed)
  if names.left == left.name and names.right == right.name { none } else { names }
}

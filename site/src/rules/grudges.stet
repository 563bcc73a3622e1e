// Which sunk things trouble the people, and what comes of an offering.
import ./myth { Myth }
import ./needs { Craft }
import ./things { Thing, shared_count }

// The two things that the people use for a craft.
pub fn things_for(myth: Myth, craft: Craft) -> (Thing, Thing) {
  require myth.used.size == 6
  claim myth.used_for(craft.needs().0) == result.0 and myth.used_for(craft.needs().1) == result.1

  (first, second) = craft.needs()
  (myth.used[Int(first)], myth.used[Int(second)])
}

fn envy(myth: Myth, craft: Craft, thing: Thing) -> Int {
  require myth.used.size == 6

  (first, second) = things_for(myth, craft)
  shared_count(thing, first) + shared_count(thing, second)
}

// The thing that bears a grudge against each craft, in the order of the crafts.
pub fn jealous_things(myth: Myth) -> List<Thing> {
  require myth.used.size == 6

  var jealous = List<Thing>()
  for craft in Craft.all {
    // The first of several equals wins, and things sink in the order of their turns and cards.
    free = myth.sea.sunk.filter(thing => not jealous.has(thing))
    jealous.push(free.max_by(thing => envy(myth, craft, thing)) else panic("24 things have sunk"))
  }

  jealous
}

// Each outcome's name is the narrator's word for it.
pub type Outcome = peace | truce | feud

pub fn outcome_of(jealous: Thing, offering: Thing) -> Outcome {
  match shared_count(jealous, offering) {
    0 | 1 => :feud
    2 => :truce
    else => :peace
  }
}

pub data Grudge { craft: Craft, thing: Thing, offering: Thing? }

// There's none until something has been offered.
pub fn Grudge.outcome(self) -> Outcome? { outcome_of(@thing, try @offering) }

// The grudges that have come to light. With `is_asking`, that includes the one that's next to be
// offered something.
pub fn known_grudges(myth: Myth, is_asking: Bool) -> List<Grudge> {
  count = myth.offerings.size + Int(is_asking and myth.step() is :appeasing(_))
  if count == 0 { return [] }
  jealous = jealous_things(myth)
  Craft.all[..count].map(craft => Grudge {
    craft,
    thing: jealous[Int(craft)],
    offering: myth.offering_for(craft),
  })
}

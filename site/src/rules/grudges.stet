// Which sunk things trouble the people, and what comes of an offering.
import ./myth { Myth }
import ./needs { Craft }
import ./sea { three_different_things_sank }
import ./things { Thing, has_no_repeats, shared_count }

// The two things that the people use for a craft.
pub fn things_for(myth: Myth, craft: Craft) -> (Thing, Thing) {
  require myth.used.size == 6
  claim myth.used_for(craft.needs().0) == result.0 and myth.used_for(craft.needs().1) == result.1

  (first, second) = craft.needs()
  (myth.used[Int(first)], myth.used[Int(second)])
}

fn envy(myth: Myth, craft: Craft, thing: Thing) -> Int {
  require myth.used.size == 6
  claim result
    == shared_count(thing, myth.used[Int(craft.needs().0)])
      + shared_count(thing, myth.used[Int(craft.needs().1)])

  (first, second) = things_for(myth, craft)
  shared_count(thing, first) + shared_count(thing, second)
}

// Whether the thing is the jealous one, of all that sank and aren't `taken`. It has to match every
// rival, and to beat those that come before it.
spec fn is_most_jealous(myth: Myth, craft: Craft, thing: Thing, taken: [Thing]) -> Bool {
  require myth.used.size == 6

  myth.sea.sunk.has(thing) and not taken.has(thing) and every place, rival in myth.sea.sunk {
    taken.has(rival)
      or envy(myth, craft, rival) < envy(myth, craft, thing)
      or (envy(myth, craft, rival) == envy(myth, craft, thing)
        and myth.sea.sunk[..place + 1].has(thing))
  }
}

fn most_jealous(myth: Myth, craft: Craft, taken: [Thing]) -> Thing {
  require myth.used.size == 6, taken.size <= 2
  claim never panics
  claim is_most_jealous(myth, craft, result, taken)

  proof three_different_things_sank(myth.sea)

  // The first of several equals wins, and things sink in the order of their turns and their cards.
  myth.sea.sunk.filter(thing => not taken.has(thing)).max_by(thing => envy(myth, craft, thing))
    else panic("more than two things have sunk")
}

// The thing that bears a grudge against each craft, in the order of the crafts.
pub fn jealous_things(myth: Myth) -> List<Thing> {
  require myth.used.size == 6
  claim never panics
  claim result.size == 3 and has_no_repeats(result)
  claim every craft: Craft {
    is_most_jealous(myth, craft, result[Int(craft)], result[..Int(craft)])
  }

  // A thing with a grudge has sunk, so it doesn't exist and can't be chosen.
  claim every thing in result {
    myth.sea.sunk.has(thing) and not myth.sea.has(thing) and not myth.options().has(thing)
  }

  cooking = most_jealous(myth, :cooking, [])
  courting = most_jealous(myth, :courting, [cooking])
  [cooking, courting, most_jealous(myth, :travel, [cooking, courting])]
}

// Whatever is offered, the same three things bear the grudges.
pub proof fn offerings_move_no_grudge(early: Myth, late: Myth) {
  require early.used.size == 6, late.used == early.used, late.sea == early.sea
  claim jealous_things(late) == jealous_things(early)
}

// Each outcome's name is the narrator's word for it.
pub type Outcome = peace | truce | feud

pub fn outcome_of(jealous: Thing, offering: Thing) -> Outcome {
  spec shared = shared_count(jealous, offering)
  claim (result == :peace) == (shared >= 3) and (result == :feud) == (shared <= 1)

  match shared_count(jealous, offering) {
    0 | 1 => :feud
    2 => :truce
    else => :peace
  }
}

pub data Grudge { craft: Craft, thing: Thing, offering: Thing? }

// There's none until something has been offered.
pub fn Grudge.outcome(self) -> Outcome? {
  claim if @offering is some(offering) {
    result == outcome_of(@thing, offering)
  } else {
    result is none
  }

  outcome_of(@thing, try @offering)
}

// The grudges that have come to light. With `is_asking`, that includes the one that's next to be
// offered something.
pub fn known_grudges(myth: Myth, is_asking: Bool = false) -> List<Grudge> {
  claim result.size
    == myth.offerings.size + Int(is_asking and myth.used.size == 6 and myth.offerings.size < 3)
  claim every index, grudge in result {
    Int(grudge.craft) == index
      and grudge.thing == jealous_things(myth)[index]
      and grudge.offering == myth.offerings.get(index)
  }

  count = myth.progress(is_asking).grudges
  if count == 0 { return [] }
  jealous = jealous_things(myth)
  Craft.all[..count].map(craft => Grudge {
    craft,
    thing: jealous[Int(craft)],
    offering: myth.offering_for(craft),
  })
}

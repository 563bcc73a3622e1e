import ../samples { needs_met, sky_fish }
import ./myth { myth_after, myth_of }
import ./needs { Need }

expect jealous_things(myth_of(needs_met)) == [Thing.wolves, :birds, :flowers]
expect jealous_things(myth_of(sky_fish)) == [Thing.rainbow, :tigers, :barley]

test "of two that tie and sank together, the one whose card came first is jealous" {
  myth = myth_of("8-ohejwmug0s53ohejwm")
  expect myth.sea.sunk[2..4] == [Thing.sun, :fish]
  expect envy(myth, :cooking, :sun) == envy(myth, :cooking, :fish)
  expect jealous_things(myth) == [Thing.sun, :moon, :trees]
}

test "a thing that would win two crafts bears only the first grudge" {
  myth = myth_of("16642-coqf7hgp0wiafqaihw")
  expect envy(myth, :travel, :fish) == envy(myth, :travel, :fire)
  expect jealous_things(myth) == [Thing.mountains, :fish, :fire]
}

// A slow model, which goes through the cards of every turn and counts the features by hand.
fn jealous_by_plain_search(myth: Myth) -> List<Thing> {
  var jealous = List<Thing>()
  for craft in Craft.all {
    used = Need.all.filter(need => need.craft == craft).filter_map(need => myth.used_for(need))
    var best = Thing.sea, highest = -1
    for turn in 0..12 {
      for card in myth.sea.after_turns(turn).offer() {
        if card == myth.sea.kept[turn] or jealous.has(card) { continue }
        score = used.sum(thing => thing.features.count(feature => card.features.has(feature)))
        if score > highest {
          best = card
          highest = score
        }
      }
    }

    jealous.push(best)
  }

  jealous
}

test "the jealous things are those that a plain search finds" (seed: u32, picks: [u8; 18]) {
  myth = myth_after(seed, picks)
  expect jealous_things(myth) == jealous_by_plain_search(myth)
}

// These share five features, and then three, two, one and none.
expect outcome_of(:wolves, :tigers) == :peace
expect outcome_of(:rainbow, :lightning) == :peace
expect outcome_of(:birds, :lightning) == :truce
expect outcome_of(:flowers, :fish) == :feud
expect outcome_of(:sun, :flowers) == :feud

// The making of made-up names. A name is only features and things here, and words.stet spells it.
import ./likeness { likeness }
import ./sea { Sea }
import ./things { Feature, Thing, has_a_feature_of_its_own }

part proofs/lexicon

// A made-up name, such as "sky fish". The head lends it a noun, a gait and a voice.
pub data Compound { modifier: Thing, head: Thing }

// The nearest thing is the head, unless it's only a place: "sky foam" reads better than "foam
// skies".
pub fn compound(sea: Sea, missing: Thing) -> Compound {
  spec like = likeness(sea, missing)
  claim result == Compound { modifier: like.next, head: like.nearest }
    or result == Compound { modifier: like.nearest, head: like.next }

  found = likeness(sea, missing)
  if found.nearest is :sea | :sky {
    return Compound { modifier: found.nearest, head: found.next }
  }

  Compound { modifier: found.next, head: found.nearest }
}

// What a missing thing is called, in the single or the plural. The adjectives are always in the
// order of `Feature`, so that two names never differ by their order alone.
pub data Name { adjectives: List<Feature>, compound: Compound }

spec fn fits(name: Name, thing: Thing, sea: Sea) -> Bool {
  name.compound == compound(sea, thing)
    and sea.has(name.compound.modifier)
    and sea.has(name.compound.head)
    and name.adjectives.all(feature => thing.has(feature))
}

spec fn has_every_feature(name: Name, thing: Thing) -> Bool {
  thing.features.all(feature => name.adjectives.has(feature))
}

// A name that has all of a thing's features is left for that thing.
spec fn leaves_last_names_free(owners: Map<Thing, Name>) -> Bool {
  every owner, name in owners {
    every thing: Thing {
      if thing.is_creatable() and has_every_feature(name, thing) { thing == owner }
    }
  }
}

// What the narrator can say at one moment of the myth. `sunk_names` has the name that was on the
// card of each thing that has sunk.
pub type Lexicon {
  pub readonly sea: Sea,
  pub readonly names: Map<Thing, Name>,
  sunk_names: Map<Thing, Name>,
}
  // Nothing has the name that another thing sank under.
  claim every thing, name in @names {
    every gone, sunk_name in @sunk_names { name != sunk_name or thing == gone }
  }
  // No two things have the same name.
  claim every thing, name in @names {
    every other, other_name in @names { name != other_name or thing == other }
  }
  // To avoid a name, a thing only ever takes adjectives, and they're true of it.
  claim every thing, name in @names { fits(name, thing, @sea) }
  // Each thing's last resort is still free, so the names never run out.
  claim leaves_last_names_free(@names) and leaves_last_names_free(@sunk_names)
  // Whatever is missing has a made-up name, and nothing else does.
  claim every thing: Thing { @names.has(thing) == not @sea.has(thing) }

// A name depends on the names that have sunk, so this goes through all of the sea's turns.
pub fn Lexicon.new(sea: Sea) -> Lexicon {
  claim never panics
  claim result.sea == sea
  claim identical(lexicon_of(sea), some(result))

  var lexicon = name_everything(sea.after_turns(0), Map())
  for turn in 0..sea.kept.size {
    invariant lexicon.sea == sea.after_turns(turn)
    invariant identical(lexicon_of(sea.after_turns(turn)), some(lexicon))

    lexicon = lexicon.next(sea.after_turns(turn + 1))
  }

  lexicon
}

// The lexicon of the next turn, whose sea is `later`.
pub fn Lexicon.next(take self, later: Sea) -> Lexicon {
  proved require later.follows(@sea)
  claim never panics
  claim result.sea == later
  claim every gone, name in @sunk_names { result.sunk_names.get(gone) == name }
  claim every gone in later.sunk {
    @sunk_names.has(gone) or result.sunk_names.get(gone) == @names.get(gone)
  }

  claim every gone, _ in result.sunk_names { @sunk_names.has(gone) or later.sunk.has(gone) }

  spec before = self
  var sunk_names = @sunk_names
  for index, thing in later.sunk {
    // Whatever has sunk so far has a record, which is its old one or else the name on its card.
    invariant every gone in later.sunk[..index] { sunk_names.has(gone) }
    invariant every gone, name in sunk_names {
      before.sunk_names.has(gone) or before.names.get(gone) == name
    }

    if not sunk_names.has(thing) { sunk_names[thing] = @names[thing] }
  }

  name_everything(later, sunk_names)
}

// A thing gets adjectives if an earlier one has come to the same name, or another has sunk under
// it. So "sky foam" and "falling sky foam" are never confused.
fn name_everything(sea: Sea, take sunk_names: Map<Thing, Name>) -> Lexicon {
  proved require leaves_last_names_free(sunk_names)
  claim never panics
  claim result.sea == sea and identical(result.sunk_names, sunk_names)

  var names = Map<Thing, Name>()
  for index, thing in Thing.all {
    // Each missing thing so far has a name that fits it.
    invariant every named, name in names { fits(name, named, sea) }
    invariant every other: Thing {
      names.has(other) == (Int(other) < index and not sea.has(other))
    }

    invariant leaves_last_names_free(names) and names.size <= index

    if sea.has(thing) { continue }
    name = possible_names(thing, compound(sea, thing))
        .first_where(name => is_free(name, thing, names) and is_free(name, thing, sunk_names))
      else panic("no other thing has all of this one's features")
    prove every other: Thing {
      if other.is_creatable() and other != thing { not has_every_feature(name, other) }
    } by {
      has_a_feature_of_its_own(other, thing)
    }

    names[thing] = name
  }

  Lexicon { sea, names, sunk_names }
}

fn is_free(name: Name, thing: Thing, owners: Map<Thing, Name>) -> Bool {
  owners.all((owner, owned) => owner == thing or owned != name)
}

// The best are the shortest, and then those that add something to what the compound says. The last
// has all of the thing's features, so nothing else can have taken it.
fn possible_names(thing: Thing, compound: Compound) -> List<Name> {
  claim never panics
  claim result.size > 0 and has_every_feature(result[result.size - 1], thing)
  claim every name in result {
    name.compound == compound and name.adjectives.all(feature => thing.has(feature))
  }

  prove 3 <= thing.features.size <= 40 by { cases thing }
  features = thing.features.sorted_by(
    feature => compound.head.has(feature) or compound.modifier.has(feature)
  )

  // Sorting brings in no feature that isn't the thing's own.
  prove features.all(feature => thing.has(feature))
  [name_with([], compound)]
    + features.map(feature => name_with([feature], compound))
    + features[1..].map(feature => name_with([features[0], feature], compound))
    + List.filled_by(features.size - 2, extra => name_with(features[..3 + extra], compound))
}

fn name_with(adjectives: [Feature], compound: Compound) -> Name {
  claim result.compound == compound
  claim every feature: Feature { result.adjectives.has(feature) == adjectives.has(feature) }

  Name { adjectives: adjectives.sorted_by(feature => Int(feature)), compound }
}

// The name that a thing had as it rose is given to nothing else, at any turn after it has sunk.
pub proof fn name_sinks_with_its_thing(sea: Sea, turn: Int, gone: Thing, other: Thing) {
  require 0 <= turn < sea.kept.size, sea.after_turns(turn).offer().has(gone), gone != sea.kept[turn]
  require other != gone
  claim Lexicon(sea.after_turns(turn)).names.get(gone) is some(card)
    and Lexicon(sea).names.get(other) != card

  keeps_the_card(sea, turn, gone)
}

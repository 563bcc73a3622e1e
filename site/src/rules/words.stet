// The narrator's words. They're private to this file, and the only way to get a thing's words is
// through `words_for`, whose callers have to prove that the thing exists.
import ./god_names { GodName }
import ./likeness { likeness }
import ./sea { Sea }
import ./things { Feature, Thing, has_a_feature_of_its_own }

part proofs/words

// For fish, these forms give "fish", "a school of fish", "swam" and "bubbling".
pub type Form = plain | group | moved | sound

data Words { one: Str, many: Str, group: Str, moved: Str, sound: Str }

fn words(one: Str, many: Str, group: Str, moved: Str, sound: Str) -> Words {
  Words { one, many, group, moved, sound }
}

fn words_for(sea: Sea, thing: Thing) -> Words {
  proved require sea.has(thing)

  true_words(thing)
}

// Whether a word in small letters is a creatable thing's noun, in the single or any plural.
pub fn names_a_creatable_thing(word: Str) -> Bool {
  is_narrators_noun(word) or is_unspoken_plural(word)
}

// These are ordinary English, though the narrator says "cattle", "fish" and "rain".
fn is_unspoken_plural(word: Str) -> Bool {
  word is "cows" | "fishes" | "rains" | "snows" | "grasses" | "salts" | "lightnings" | "honeys"
    | "barleys"
}

// Whether it's what the narrator calls a creatable thing. The birds are also called geese.
pub fn is_narrators_noun(word: Str) -> Bool {
  word is "goose" | "geese" or Thing.all.any(thing => {
    Words { one, many, .. } = true_words(thing)
    thing.is_creatable() and (word == one or word == many)
  })
}

fn true_words(thing: Thing) -> Words {
  match thing {
    :birds => words("bird", "birds", "an arrow of geese", "flew", "calling")
    :fish => words("fish", "fish", "a school of fish", "swam", "bubbling")
    :sun => words("sun", "suns", "a blaze of suns", "rolled", "humming")
    :moon => words("moon", "moons", "a month of moons", "waned", "sighing")
    :stars => words("star", "stars", "a scatter of stars", "wheeled", "tinkling")
    :clouds => words("cloud", "clouds", "a bank of clouds", "drifted", "grumbling")
    :rain => words("rain", "rain", "a shower of rain", "swept", "pattering")
    :lightning => words("lightning", "lightning", "a fork of lightning", "flashed", "cracking")
    :wind => words("wind", "winds", "a gust of winds", "blew", "whistling")
    :rainbow => words("rainbow", "rainbows", "a span of rainbows", "arched", "shimmering")
    :snow => words("snow", "snow", "a flurry of snow", "swirled", "hushing")
    :fire => words("fire", "fires", "a riot of fires", "flickered", "crackling")
    :mountains => words("mountain", "mountains", "a range of mountains", "loomed", "rumbling")
    :rivers => words("river", "rivers", "a braid of rivers", "flowed", "babbling")
    :salt => words("salt", "salt", "a pinch of salt", "spilled", "hissing")
    :pearls => words("pearl", "pearls", "a string of pearls", "rolled", "clicking")
    :trees => words("tree", "trees", "a grove of trees", "branched", "creaking")
    :grass => words("grass", "grass", "a tuft of grass", "rippled", "whispering")
    :flowers => words("flower", "flowers", "a garland of flowers", "bloomed", "nodding")
    :barley => words("barley", "barley", "a sheaf of barley", "swayed", "rustling")
    :peaches => words("peach", "peaches", "a lapful of peaches", "tumbled", "thudding")
    :mushrooms => words("mushroom", "mushrooms", "a ring of mushrooms", "sprouted", "puffing")
    :honey => words("honey", "honey", "a drizzle of honey", "oozed", "dripping")
    :drums => words("drum", "drums", "a roll of drums", "boomed", "thumping")
    :bells => words("bell", "bells", "a peal of bells", "swung", "ringing")
    :boats => words("boat", "boats", "a fleet of boats", "sailed", "knocking")
    :whales => words("whale", "whales", "a pod of whales", "wallowed", "moaning")
    :serpents => words("serpent", "serpents", "a knot of serpents", "slithered", "hissing")
    :bees => words("bee", "bees", "a swarm of bees", "zigzagged", "buzzing")
    :moths => words("moth", "moths", "a whisper of moths", "fluttered", "ticking")
    :horses => words("horse", "horses", "a herd of horses", "galloped", "whinnying")
    :cattle => words("cow", "cattle", "a drove of cattle", "plodded", "lowing")
    :tigers => words("tiger", "tigers", "an ambush of tigers", "prowled", "growling")
    :tortoises => words("tortoise", "tortoises", "a creep of tortoises", "inched", "wheezing")
    :frogs => words("frog", "frogs", "a chorus of frogs", "hopped", "croaking")
    :wolves => words("wolf", "wolves", "a pack of wolves", "loped", "howling")
    :sea => words("sea", "seas", "a tide of seas", "surged", "roaring")
    :sky => words("sky", "skies", "a stretch of skies", "spread", "yawning")
    :foam => words("foam", "foam", "a drift of foam", "floated", "fizzing")
    :rope => words("rope", "ropes", "a tangle of ropes", "uncoiled", "twanging")
    :curd => words("curd", "curds", "a dollop of curds", "wobbled", "squelching")
    :churn => words("churn", "churns", "a row of churns", "spun", "sloshing")
    :gods => words("god", "gods", "a quarrel of gods", "strode", "bellowing")
  }
}

// There is only one of each of these, so it's "the moon" but "the stars".
fn is_single(thing: Thing) -> Bool {
  thing is :sun | :moon | :wind | :rainbow | :fire | :sea | :sky | :rope | :curd | :churn
}

// A made-up name, such as "sky fish". The head lends it a noun, a gait and a voice.
pub data Compound { modifier: Thing, head: Thing }

// The nearest thing is the head, unless it's only a place: "sky foam" reads better than "foam
// skies".
pub fn compound(sea: Sea, missing: Thing) -> Compound {
  spec like = likeness(sea, missing)
  claim result == Compound { modifier: like.next, head: like.nearest }
    or result == Compound { modifier: like.nearest, head: like.next }

  found = likeness(sea, missing)
  if found.nearest is :sea | :sky {
    return Compound { modifier: found.nearest, head: found.next }
  }

  Compound { modifier: found.next, head: found.nearest }
}

// What a missing thing is called, in the single or the plural. The adjectives are always in the
// order of `Feature`, so that two names never differ by their order alone.
data Name { adjectives: List<Feature>, compound: Compound }

spec fn fits(name: Name, thing: Thing, sea: Sea) -> Bool {
  name.compound == compound(sea, thing)
    and sea.has(name.compound.modifier)
    and sea.has(name.compound.head)
    and name.adjectives.all(feature => thing.has(feature))
}

spec fn has_every_feature(name: Name, thing: Thing) -> Bool {
  thing.features.all(feature => name.adjectives.has(feature))
}

// A name that has all of a thing's features is left for that thing.
spec fn leaves_last_names_free(owners: Map<Thing, Name>) -> Bool {
  every owner, name in owners {
    every thing: Thing {
      if thing.is_creatable() and has_every_feature(name, thing) { thing == owner }
    }
  }
}

// What the narrator can say at one moment of the myth. `sunk_names` has the name that was on the
// card of each thing that has sunk.
pub type Lexicon { pub readonly sea: Sea, names: Map<Thing, Name>, sunk_names: Map<Thing, Name> }
  // Nothing has the name that another thing sank under.
  claim every thing, name in @names {
    every gone, sunk_name in @sunk_names { name != sunk_name or thing == gone }
  }
  // No two things have the same name.
  claim every thing, name in @names {
    every other, other_name in @names { name != other_name or thing == other }
  }
  // To avoid a name, a thing only ever takes adjectives, and they're true of it.
  claim every thing, name in @names { fits(name, thing, @sea) }
  // Each thing's last resort is still free, so the names never run out.
  claim leaves_last_names_free(@names) and leaves_last_names_free(@sunk_names)
  // Whatever is missing has a made-up name, and nothing else does.
  claim every thing: Thing { @names.has(thing) == not @sea.has(thing) }

// A name depends on the names that have sunk, so this goes through all of the sea's turns.
pub fn Lexicon.new(sea: Sea) -> Lexicon {
  claim never panics
  claim result.sea == sea
  claim identical(lexicon_of(sea), some(result))

  var lexicon = name_everything(sea.after_turns(0), Map())
  for turn in 0..sea.kept.size {
    invariant lexicon.sea == sea.after_turns(turn)
    invariant identical(lexicon_of(sea.after_turns(turn)), some(lexicon))

    lexicon = lexicon.next(sea.after_turns(turn + 1))
  }

  lexicon
}

// The lexicon of the next turn, whose sea is `later`.
pub fn Lexicon.next(take self, later: Sea) -> Lexicon {
  proved require later.follows(@sea)
  claim never panics
  claim result.sea == later
  claim every gone, name in @sunk_names { result.sunk_names.get(gone) == name }
  claim every gone in later.sunk {
    @sunk_names.has(gone) or result.sunk_names.get(gone) == @names.get(gone)
  }

  claim every gone, _ in result.sunk_names { @sunk_names.has(gone) or later.sunk.has(gone) }

  spec before = self
  var sunk_names = @sunk_names
  for index, thing in later.sunk {
    // Whatever has sunk so far has a record, which is its old one or else the name on its card.
    invariant every gone in later.sunk[..index] { sunk_names.has(gone) }
    invariant every gone, name in sunk_names {
      before.sunk_names.has(gone) or before.names.get(gone) == name
    }

    if not sunk_names.has(thing) { sunk_names[thing] = @names[thing] }
  }

  name_everything(later, sunk_names)
}

// A thing gets adjectives if an earlier one has come to the same name, or another has sunk under
// it. So "sky foam" and "falling sky foam" are never confused.
fn name_everything(sea: Sea, take sunk_names: Map<Thing, Name>) -> Lexicon {
  proved require leaves_last_names_free(sunk_names)
  claim never panics
  claim result.sea == sea and identical(result.sunk_names, sunk_names)

  var names = Map<Thing, Name>()
  for index, thing in Thing.all {
    // Each missing thing so far has a name that fits it.
    invariant every named, name in names { fits(name, named, sea) }
    invariant every other: Thing {
      names.has(other) == (Int(other) < index and not sea.has(other))
    }

    invariant leaves_last_names_free(names) and names.size <= index

    if sea.has(thing) { continue }
    name = possible_names(thing, compound(sea, thing))
        .first_where(name => is_free(name, thing, names) and is_free(name, thing, sunk_names))
      else panic("no other thing has all of this one's features")
    prove every other: Thing {
      if other.is_creatable() and other != thing { not has_every_feature(name, other) }
    } by {
      has_a_feature_of_its_own(other, thing)
    }

    names[thing] = name
  }

  Lexicon { sea, names, sunk_names }
}

fn is_free(name: Name, thing: Thing, owners: Map<Thing, Name>) -> Bool {
  owners.all((owner, owned) => owner == thing or owned != name)
}

// The best are the shortest, and then those that add something to what the compound says. The last
// has all of the thing's features, so nothing else can have taken it.
fn possible_names(thing: Thing, compound: Compound) -> List<Name> {
  claim never panics
  claim result.size > 0 and has_every_feature(result[result.size - 1], thing)
  claim every name in result {
    name.compound == compound and name.adjectives.all(feature => thing.has(feature))
  }

  prove 3 <= thing.features.size <= 40 by { cases thing }
  features = thing.features.sorted_by(
    feature => compound.head.has(feature) or compound.modifier.has(feature)
  )

  // Sorting brings in no feature that isn't the thing's own.
  prove features.all(feature => thing.has(feature))
  [name_with([], compound)]
    + features.map(feature => name_with([feature], compound))
    + features[1..].map(feature => name_with([features[0], feature], compound))
    + List.filled_by(features.size - 2, extra => name_with(features[..3 + extra], compound))
}

fn name_with(adjectives: [Feature], compound: Compound) -> Name {
  claim result.compound == compound
  claim every feature: Feature { result.adjectives.has(feature) == adjectives.has(feature) }

  Name { adjectives: adjectives.sorted_by(feature => Int(feature)), compound }
}

// The narrator's words for a thing, whether or not it exists.
pub fn Lexicon.say(self, thing: Thing, form: Form = :plain) -> Text {
  claim never panics

  // A thing that exists has its own words, and a missing one borrows from the two most like it.
  claim before words_for(_, source) {
    @sea.has(source)
      and if @sea.has(thing) {
        source == thing
      } else {
        source == likeness(@sea, thing).nearest or source == likeness(@sea, thing).next
      }
  }

  // It borrows from both, and not from one of them twice.
  claim if not @sea.has(thing) {
    words_for(_, likeness(@sea, thing).nearest) called
      and words_for(_, likeness(@sea, thing).next) called
  }

  if @sea.has(thing) {
    return inflect(words_for(@sea, thing), "", form, is_single(thing))
  }

  name = @names.get(thing) else panic("every missing thing has a name")
  adjectives = name.adjectives.map(feature => "{feature.name} ").join("")
  prefix = "{adjectives}{words_for(@sea, name.compound.modifier).one} "
  inflect(words_for(@sea, name.compound.head), prefix, form, is_single(thing))
}

// Puts `prefix` before the noun, in a form that has one.
fn inflect(head: Words, prefix: Str, form: Form, is_one: Bool) -> Text {
  match form {
    :plain => prefix + (if is_one { head.one } else { head.many })
    :group => head.group.replace_first(" of ", " of {prefix}")
    :moved => head.moved
    :sound => head.sound
  }
}

// The name that a thing had as it rose is given to nothing else, at any turn after it has sunk.
pub proof fn name_sinks_with_its_thing(sea: Sea, turn: Int, gone: Thing, other: Thing) {
  require 0 <= turn < sea.kept.size, sea.after_turns(turn).offer().has(gone), gone != sea.kept[turn]
  require other != gone
  claim Lexicon(sea.after_turns(turn)).names.get(gone) is some(card)
    and Lexicon(sea).names.get(other) != card

  keeps_the_card(sea, turn, gone)
}

// The plural of a noun, by the ordinary rules of English spelling.
spec fn plural_of(noun: Str) -> Text {
  if noun.strip_suffix("lf") is some(stem) { return stem + "lves" }
  if noun.ends_with("s") or noun.ends_with("sh") or noun.ends_with("ch") { return noun + "es" }
  noun + "s"
}

// Whatever a god is called, saying it doesn't give away a noun that a thing gets by being kept,
// even in a plural that the narrator doesn't use.
pub proof fn no_god_names_a_thing(name: GodName, sea: Sea, thing: Thing) {
  require sea.kept.has(thing)
  claim name.lower_ascii() != words_for(sea, thing).one
  claim name.lower_ascii() != words_for(sea, thing).many
  claim name.lower_ascii() != plural_of(words_for(sea, thing).one)

  spec plural = plural_of(words_for(sea, thing).one)
  prove plural == words_for(sea, thing).many or is_unspoken_plural(plural) by { cases thing }
}

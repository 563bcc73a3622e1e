// The narrator's words. They're private to this file, and the only way to get a thing's words is
// through `words_for`, whose callers have to prove that the thing exists.
import ./likeness { likeness }
import ./sea { Sea }
import ./things { Feature, Thing }

// For fish, these forms give "fish", "a school of fish", "swam" and "bubbling".
pub type Form = plain | group | moved | sound

data Words { one: Str, many: Str, group: Str, moved: Str, sound: Str }

fn words(one: Str, many: Str, group: Str, moved: Str, sound: Str) -> Words {
  Words { one, many, group, moved, sound }
}

fn words_for(sea: Sea, thing: Thing) -> Words {
  proved require sea.has(thing)

  match thing {
    :birds => words("bird", "birds", "an arrow of geese", "flew", "calling")
    :fish => words("fish", "fish", "a school of fish", "swam", "bubbling")
    :sun => words("sun", "suns", "a blaze of suns", "rolled", "humming")
    :moon => words("moon", "moons", "a month of moons", "waned", "sighing")
    :stars => words("star", "stars", "a scatter of stars", "wheeled", "tinkling")
    :clouds => words("cloud", "clouds", "a bank of clouds", "drifted", "grumbling")
    :rain => words("rain", "rain", "a shower of rain", "swept", "pattering")
    :lightning => words("lightning", "lightning", "a fork of lightning", "flashed", "cracking")
    :wind => words("wind", "winds", "a gust of winds", "blew", "whistling")
    :rainbow => words("rainbow", "rainbows", "a span of rainbows", "arched", "shimmering")
    :snow => words("snow", "snow", "a flurry of snow", "swirled", "hushing")
    :fire => words("fire", "fires", "a riot of fires", "flickered", "crackling")
    :mountains => words("mountain", "mountains", "a range of mountains", "loomed", "rumbling")
    :rivers => words("river", "rivers", "a braid of rivers", "flowed", "babbling")
    :salt => words("salt", "salt", "a pinch of salt", "spilled", "hissing")
    :pearls => words("pearl", "pearls", "a string of pearls", "rolled", "clicking")
    :trees => words("tree", "trees", "a grove of trees", "branched", "creaking")
    :grass => words("grass", "grass", "a tuft of grass", "rippled", "whispering")
    :flowers => words("flower", "flowers", "a garland of flowers", "bloomed", "nodding")
    :barley => words("barley", "barley", "a sheaf of barley", "swayed", "rustling")
    :peaches => words("peach", "peaches", "a lapful of peaches", "tumbled", "thudding")
    :mushrooms => words("mushroom", "mushrooms", "a ring of mushrooms", "sprouted", "puffing")
    :honey => words("honey", "honey", "a drizzle of honey", "oozed", "dripping")
    :drums => words("drum", "drums", "a roll of drums", "boomed", "thumping")
    :bells => words("bell", "bells", "a peal of bells", "swung", "ringing")
    :boats => words("boat", "boats", "a fleet of boats", "sailed", "knocking")
    :whales => words("whale", "whales", "a pod of whales", "wallowed", "moaning")
    :serpents => words("serpent", "serpents", "a knot of serpents", "slithered", "hissing")
    :bees => words("bee", "bees", "a swarm of bees", "zigzagged", "buzzing")
    :moths => words("moth", "moths", "a whisper of moths", "fluttered", "ticking")
    :horses => words("horse", "horses", "a herd of horses", "galloped", "whinnying")
    :cattle => words("cow", "cattle", "a drove of cattle", "plodded", "lowing")
    :tigers => words("tiger", "tigers", "an ambush of tigers", "prowled", "growling")
    :tortoises => words("tortoise", "tortoises", "a creep of tortoises", "inched", "wheezing")
    :frogs => words("frog", "frogs", "a chorus of frogs", "hopped", "croaking")
    :wolves => words("wolf", "wolves", "a pack of wolves", "loped", "howling")
    :sea => words("sea", "seas", "a tide of seas", "surged", "roaring")
    :sky => words("sky", "skies", "a stretch of skies", "spread", "yawning")
    :foam => words("foam", "foam", "a drift of foam", "floated", "fizzing")
    :rope => words("rope", "ropes", "a tangle of ropes", "uncoiled", "twanging")
    :curd => words("curd", "curds", "a dollop of curds", "wobbled", "squelching")
    :churn => words("churn", "churns", "a row of churns", "spun", "sloshing")
    :gods => words("god", "gods", "a quarrel of gods", "strode", "bellowing")
  }
}

// There is only one of each of these, so it's "the moon" but "the stars".
fn is_single(thing: Thing) -> Bool {
  thing is :sun | :moon | :wind | :rainbow | :fire | :sea | :sky | :rope | :curd | :churn
}

// A made-up name, such as "sky fish". The head lends it a noun, a gait and a voice.
pub data Compound { modifier: Thing, head: Thing }

// The nearest thing is the head, unless it's only a place: "sky foam" reads better than "foam
// skies".
pub fn compound(sea: Sea, missing: Thing) -> Compound {
  spec like = likeness(sea, missing)
  claim result == Compound { modifier: like.next, head: like.nearest }
    or result == Compound { modifier: like.nearest, head: like.next }

  found = likeness(sea, missing)
  if found.nearest is :sea | :sky {
    return Compound { modifier: found.nearest, head: found.next }
  }

  Compound { modifier: found.next, head: found.nearest }
}

// What the narrator can say at one moment of the myth.
pub type Lexicon { pub readonly sea: Sea, epithets: Map<Thing, Text> }

// When several missing things come to the same compound, the later ones each get an epithet, so
// that "sky foam" and "falling sky foam" are never confused.
pub fn Lexicon.new(sea: Sea) -> Lexicon {
  var taken = Set<(Compound, Text)>(), epithets = Map<Thing, Text>()
  for thing in Thing.all {
    if sea.has(thing) { continue }
    name = compound(sea, thing)
    epithet = possible_epithets(thing, name).first_where(words => not taken.has((name, words)))
      else panic("every thing has enough features to tell it from the rest")
    taken.add((name, epithet))
    epithets[thing] = epithet
  }

  Lexicon { sea, epithets }
}

// The best are the shortest, and then those that add something to what the compound says.
fn possible_epithets(thing: Thing, name: Compound) -> List<Text> {
  features =
    thing.features.sorted_by(feature => name.head.has(feature) or name.modifier.has(feature))
  [""]
    + features.map(feature => "{feature.name} ")
    + features[1..].map(feature => "{features[0].name} {feature.name} ")
}

// The narrator's words for a thing, whether or not it exists.
pub fn Lexicon.say(self, thing: Thing, form: Form = :plain) -> Text {
  if @sea.has(thing) {
    return inflect(words_for(@sea, thing), "", form, is_single(thing))
  }

  name = compound(@sea, thing)
  epithet = @epithets.get(thing) else panic("every missing thing has an epithet")
  prefix = "{epithet}{words_for(@sea, name.modifier).one} "
  inflect(words_for(@sea, name.head), prefix, form, is_single(thing))
}

// Puts `prefix` before the noun, in a form that has one.
fn inflect(head: Words, prefix: Str, form: Form, is_one: Bool) -> Text {
  match form {
    :plain => prefix + (if is_one { head.one } else { head.many })
    :group => head.group.replace_first(" of ", " of {prefix}")
    :moved => head.moved
    :sound => head.sound
  }
}

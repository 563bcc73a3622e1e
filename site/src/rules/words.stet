// The true words for things. They're private to this file, which lets them out in two ways. `say`
// gets them through `words_for`, and so has to prove that the thing exists. `is_narrators_noun`
// reads them all, but only answers yes or no about a word that its caller already has.
import ./lexicon { Lexicon }
import ./likeness { likeness }
import ./sea { Sea }
import ./things { Thing }

// For fish, these forms give "fish", "a school of fish", "swam" and "bubbling".
pub type Form = plain | group | moved | sound

// The narrator's words for a thing, whether or not it exists.
pub fn say(lexicon: Lexicon, thing: Thing, form: Form = :plain) -> Text {
  claim never panics

  // A thing that exists has its own words, and a missing one borrows from the two most like it.
  claim before words_for(_, source) {
    lexicon.sea.has(source)
      and if lexicon.sea.has(thing) {
        source == thing
      } else {
        source == likeness(lexicon.sea, thing).nearest
          or source == likeness(lexicon.sea, thing).next
      }
  }

  // It borrows from both, and not from one of them twice.
  claim if not lexicon.sea.has(thing) {
    words_for(_, likeness(lexicon.sea, thing).nearest) called
      and words_for(_, likeness(lexicon.sea, thing).next) called
  }

  if lexicon.sea.has(thing) {
    return inflect(words_for(lexicon.sea, thing), "", form, is_single(thing))
  }

  name = lexicon.names.get(thing) else panic("every missing thing has a name")
  adjectives = name.adjectives.map(feature => "{feature.name} ").join("")
  prefix = "{adjectives}{words_for(lexicon.sea, name.compound.modifier).one} "
  inflect(words_for(lexicon.sea, name.compound.head), prefix, form, is_single(thing))
}

// Puts `prefix` before the noun, in a form that has one.
fn inflect(head: Words, prefix: Str, form: Form, is_one: Bool) -> Text {
  match form {
    :plain => prefix + (if is_one { head.one } else { head.many })
    :group => head.group.replace_first(" of ", " of {prefix}")
    :moved => head.moved
    :sound => head.sound
  }
}

// There is only one of each of these, so it's "the moon" but "the stars".
fn is_single(thing: Thing) -> Bool {
  thing is :sun | :moon | :wind | :rainbow | :fire | :sea | :sky | :rope | :curd | :churn
}

// Whether it's what the narrator calls a creatable thing. The birds are also called geese.
pub fn is_narrators_noun(word: Str) -> Bool {
  word is "goose" | "geese" or Thing.all.any(thing => {
    Words { one, many, .. } = true_words(thing)
    thing.is_creatable() and (word == one or word == many)
  })
}

// A thing's true nouns, for the proof about the gods' names. Code can't call a spec function.
pub spec fn singular_noun(thing: Thing) -> Str { true_words(thing).one }
pub spec fn plural_noun(thing: Thing) -> Str { true_words(thing).many }

fn words_for(sea: Sea, thing: Thing) -> Words {
  proved require sea.has(thing)
  claim result.one == singular_noun(thing) and result.many == plural_noun(thing)

  true_words(thing)
}

data Words { one: Str, many: Str, group: Str, moved: Str, sound: Str }

fn words(one: Str, many: Str, group: Str, moved: Str, sound: Str) -> Words {
  Words { one, many, group, moved, sound }
}

fn true_words(thing: Thing) -> Words {
  match thing {
    :birds => words("bird", "birds", "an arrow of geese", "flew", "calling")
    :fish => words("fish", "fish", "a school of fish", "swam", "bubbling")
    :sun => words("sun", "suns", "a blaze of suns", "rolled", "humming")
    :moon => words("moon", "moons", "a month of moons", "waned", "sighing")
    :stars => words("star", "stars", "a scatter of stars", "wheeled", "tinkling")
    :clouds => words("cloud", "clouds", "a bank of clouds", "drifted", "grumbling")
    :rain => words("rain", "rain", "a shower of rain", "swept", "pattering")
    :lightning => words("lightning", "lightning", "a fork of lightning", "flashed", "cracking")
    :wind => words("wind", "winds", "a gust of winds", "blew", "whistling")
    :rainbow => words("rainbow", "rainbows", "a span of rainbows", "arched", "shimmering")
    :snow => words("snow", "snow", "a flurry of snow", "swirled", "hushing")
    :fire => words("fire", "fires", "a riot of fires", "flickered", "crackling")
    :mountains => words("mountain", "mountains", "a range of mountains", "loomed", "rumbling")
    :rivers => words("river", "rivers", "a braid of rivers", "flowed", "babbling")
    :salt => words("salt", "salt", "a pinch of salt", "spilled", "hissing")
    :pearls => words("pearl", "pearls", "a string of pearls", "rolled", "clicking")
    :trees => words("tree", "trees", "a grove of trees", "branched", "creaking")
    :grass => words("grass", "grass", "a tuft of grass", "rippled", "whispering")
    :flowers => words("flower", "flowers", "a garland of flowers", "bloomed", "nodding")
    :barley => words("barley", "barley", "a sheaf of barley", "swayed", "rustling")
    :peaches => words("peach", "peaches", "a lapful of peaches", "tumbled", "thudding")
    :mushrooms => words("mushroom", "mushrooms", "a ring of mushrooms", "sprouted", "puffing")
    :honey => words("honey", "honey", "a drizzle of honey", "oozed", "dripping")
    :drums => words("drum", "drums", "a roll of drums", "boomed", "thumping")
    :bells => words("bell", "bells", "a peal of bells", "swung", "ringing")
    :boats => words("boat", "boats", "a fleet of boats", "sailed", "knocking")
    :whales => words("whale", "whales", "a pod of whales", "wallowed", "moaning")
    :serpents => words("serpent", "serpents", "a knot of serpents", "slithered", "hissing")
    :bees => words("bee", "bees", "a swarm of bees", "zigzagged", "buzzing")
    :moths => words("moth", "moths", "a whisper of moths", "fluttered", "ticking")
    :horses => words("horse", "horses", "a herd of horses", "galloped", "whinnying")
    :cattle => words("cow", "cattle", "a drove of cattle", "plodded", "lowing")
    :tigers => words("tiger", "tigers", "an ambush of tigers", "prowled", "growling")
    :tortoises => words("tortoise", "tortoises", "a creep of tortoises", "inched", "wheezing")
    :frogs => words("frog", "frogs", "a chorus of frogs", "hopped", "croaking")
    :wolves => words("wolf", "wolves", "a pack of wolves", "loped", "howling")
    :sea => words("sea", "seas", "a tide of seas", "surged", "roaring")
    :sky => words("sky", "skies", "a stretch of skies", "spread", "yawning")
    :foam => words("foam", "foam", "a drift of foam", "floated", "fizzing")
    :rope => words("rope", "ropes", "a tangle of ropes", "uncoiled", "twanging")
    :curd => words("curd", "curds", "a dollop of curds", "wobbled", "squelching")
    :churn => words("churn", "churns", "a row of churns", "spun", "sloshing")
    :gods => words("god", "gods", "a quarrel of gods", "strode", "bellowing")
  }
}

import ../story/giveaways { named_in }
import ./sea { Pick, sea_after, sea_with }

fn flight(kept: [Thing]) -> Text {
  lexicon = Lexicon(sea_with(kept))
  "{say(lexicon, :birds, form: :group)} {say(lexicon, :birds, form: :moved)}"
}

expect flight([:birds]) == "an arrow of geese flew"
expect flight([:fish]) == "a school of sky fish swam"
expect flight([]) == "a drift of sky foam floated"
expect flight([:fish, :bees]) == "a school of bee fish swam"

// A made-up name borrows these words, so a slip here would name something that may be missing.
test "in every form, a thing's words name that thing and no other" {
  for thing in Thing.all {
    own: List<Thing> = if thing.is_creatable() { [thing] } else { [] }
    sea = sea_with(own)
    found = words_for(sea, thing)
    for noun in [found.one, found.many, found.group] {
      expect (noun, named_in(noun)) == (noun, own)
    }

    for verb in [found.moved, found.sound] { expect (verb, named_in(verb)) == (verb, []) }

    // Otherwise a made-up name would lose its first word when it's said of a group.
    expect inflect(found, "sky ", :group, false).contains(" of sky ")
  }
}

test "a made-up name is single or plural as the missing thing is" {
  lexicon = Lexicon(sea_with([:sun, :pearls, :moths]))
  expect say(lexicon, :sun) == "sun" and say(lexicon, :pearls) == "pearls"
  expect say(lexicon, :moon) == "pearl sun"
  expect say(lexicon, :stars) == "foam pearls"
}

test "no two things are ever called the same" (seed: u32, picks: [Pick; 12]) {
  for turn in 0..=12 {
    lexicon = Lexicon(sea_after(seed, picks[..turn]))
    expect Set.of(Thing.all.map(thing => say(lexicon, thing))).size == Thing.all.size
  }
}

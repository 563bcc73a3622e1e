import ./sea { Pick, sea_after, sea_with }

fn flight(kept: [Thing]) -> Text {
  lexicon = Lexicon(sea_with(kept))
  "{lexicon.say(:birds, form: :group)} {lexicon.say(:birds, form: :moved)}"
}

expect flight([:birds]) == "an arrow of geese flew"
expect flight([:fish]) == "a school of sky fish swam"
expect flight([]) == "a drift of sky foam floated"
expect flight([:fish, :bees]) == "a school of bee fish swam"

test "a made-up name is single or plural as the missing thing is" {
  lexicon = Lexicon(sea_with([:sun, :pearls, :moths]))
  expect lexicon.say(:sun) == "sun" and lexicon.say(:pearls) == "pearls"
  expect lexicon.say(:moon) == "pearl sun"
  expect lexicon.say(:stars) == "foam pearls"
}

test "no two things are ever called the same" (seed: u32, picks: [Pick; 12]) {
  for turn in 0..=12 {
    lexicon = Lexicon(sea_after(seed, picks[..turn]))
    expect Set.of(Thing.all.map(thing => lexicon.say(thing))).size == Thing.all.size
  }
}

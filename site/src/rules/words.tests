import ../story/giveaways { named_in }
import ./sea { Pick, sea_after, sea_with }

fn flight(kept: [Thing]) -> Text {
  lexicon = Lexicon(sea_with(kept))
  "{lexicon.say(:birds, form: :group)} {lexicon.say(:birds, form: :moved)}"
}

expect flight([:birds]) == "an arrow of geese flew"
expect flight([:fish]) == "a school of sky fish swam"
expect flight([]) == "a drift of sky foam floated"
expect flight([:fish, :bees]) == "a school of bee fish swam"

// A made-up name borrows these words, so a slip here would name something that may be missing.
test "in every form, a thing's words name that thing and no other" {
  for thing in Thing.all {
    own: List<Thing> = if thing.is_creatable() { [thing] } else { [] }
    sea = sea_with(own)
    found = words_for(sea, thing)
    for noun in [found.one, found.many, found.group] {
      expect (noun, named_in(noun)) == (noun, own)
    }

    for verb in [found.moved, found.sound] { expect (verb, named_in(verb)) == (verb, []) }

    // Otherwise a made-up name would lose its first word when it's said of a group.
    expect inflect(found, "sky ", :group, false).contains(" of sky ")
  }
}

test "a made-up name is single or plural as the missing thing is" {
  lexicon = Lexicon(sea_with([:sun, :pearls, :moths]))
  expect lexicon.say(:sun) == "sun" and lexicon.say(:pearls) == "pearls"
  expect lexicon.say(:moon) == "pearl sun"
  expect lexicon.say(:stars) == "foam pearls"
}

test "no two things are ever called the same" (seed: u32, picks: [Pick; 12]) {
  for turn in 0..=12 {
    lexicon = Lexicon(sea_after(seed, picks[..turn]))
    expect Set.of(Thing.all.map(thing => lexicon.say(thing))).size == Thing.all.size
  }
}

// So the names never run out, whatever has sunk, and every myth can be played to its end.
test "each thing has a possible name that no other thing could take" {
  any_compound = Compound { modifier: :sky, head: :foam }
  for thing in Thing.all {
    own = possible_names(thing, any_compound).last() else panic("there's always a name")
    expect Thing.all.filter(other => possible_names(other, any_compound).has(own)) == [thing]
  }
}

test "a thing takes more adjectives as more of its names sink" {
  sea = sea_with([])
  names = possible_names(:drums, compound(sea, :drums))
  others = Thing.all.filter(thing => thing != :drums)
  for (sunk_count, expected) in [
    (0, "rope churns"),
    (1, "round rope churns"),
    (6, "round red rope churns"),
    (10, "loud round red rope churns"),
    (12, "strong loud round hollow red rope churns"),
  ] {
    sunk_names = Map.of_pairs(List.filled_by(sunk_count, index => (others[index], names[index])))
    expect name_everything(sea, sunk_names).say(:drums) == expected
  }
}

test "a thing has an adjective only if another has its bare name, or sank under it" (
  seed: u32,
  picks: [Pick; 12],
  cut: u8,
) {
  lexicon = Lexicon(sea_after(seed, picks[..Int(cut) % 13]))
  expect lexicon.sunk_names.keys() == lexicon.sea.sunk
  owners = lexicon.names.into_list() + lexicon.sunk_names.into_list()
  for thing, name in lexicon.names {
    bare = Name { ..name, adjectives: [] }
    expect name == bare or owners.any(((owner, owned)) => owner != thing and owned == bare)
  }
}

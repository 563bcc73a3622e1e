import ./sea { Pick, sea_after, sea_with }
import ./words { say }

// So the names never run out, whatever has sunk, and every myth can be played to its end.
test "each thing has a possible name that no other thing could take" {
  any_compound = Compound { modifier: :sky, head: :foam }
  for thing in Thing.all {
    own = possible_names(thing, any_compound).last() else panic("there's always a name")
    expect Thing.all.filter(other => possible_names(other, any_compound).has(own)) == [thing]
  }
}

test "a thing takes more adjectives as more of its names sink" {
  sea = sea_with([])
  names = possible_names(:drums, compound(sea, :drums))
  others = Thing.all.filter(thing => thing != :drums)
  for (sunk_count, expected) in [
    (0, "rope churns"),
    (1, "round rope churns"),
    (6, "round red rope churns"),
    (10, "loud round red rope churns"),
    (12, "strong loud round hollow red rope churns"),
  ] {
    sunk_names = Map.of_pairs(List.filled_by(sunk_count, index => (others[index], names[index])))
    expect say(name_everything(sea, sunk_names), :drums) == expected
  }
}

test "a thing has an adjective only if another has its bare name, or sank under it" (
  seed: u32,
  picks: [Pick; 12],
  cut: u8,
) {
  lexicon = Lexicon(sea_after(seed, picks[..Int(cut) % 13]))
  expect lexicon.sunk_names.keys() == lexicon.sea.sunk
  owners = lexicon.names.into_list() + lexicon.sunk_names.into_list()
  for thing, name in lexicon.names {
    bare = Name { ..name, adjectives: [] }
    expect name == bare or owners.any(((owner, owned)) => owner != thing and owned == bare)
  }
}

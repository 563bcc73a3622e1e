pub type Pick = Int where 0 <= it < offer_size

// The sea after keeping the thing at each of these places in its offers.
pub fn sea_after(seed: Int, picks: [Pick]) -> Sea {
  var sea = Sea(seed)
  for pick in picks { expect sea.keep(sea.offer().get(pick) else break) }
  sea
}

test "twelve turns offer everything exactly once" (seed: u32, picks: [Pick; 12]) {
  var sea = Sea(seed), offered = List<Thing>()
  for pick in picks {
    risen = sea.offer()
    expect risen.size == 3
    offered.extend(risen)
    expect sea.keep(risen[pick])
  }

  expect offered.sorted_by(thing => Int(thing)) == creatable_things()
  expect sea.offer().is_empty() and sea.kept.size == turn_count and sea.sunk.size == 24
  expect offered[..6].has(:fish) and offered[33..].has(:birds)
}

test "a thing that has sunk, been kept or not yet risen can't be kept" {
  [first, second, third] = Sea(7).offer() else panic("three things rise")
  var sea = sea_after(7, [1])
  expect sea.kept == [second] and sea.sunk == [first, third]
  for thing in [first, second, third, Thing.birds, Thing.foam] { expect not sea.keep(thing) }
  expect sea.kept == [second] and sea.sunk == [first, third]
  expect sea.has(second) and sea.has(:foam) and not sea.has(first)
}

test "a sea can say how it was at each earlier turn" (seed: u32, picks: [Pick; 12]) {
  sea = sea_after(seed, picks)
  for turn in 0..=12 {
    expect sea.after_turns(turn) == sea_after(seed, picks[..turn])
  }
}

expect Sea(1).offer() != Sea(2).offer()

// A sea from which just these have been kept. What sank beside them is the last things in the
// table.
pub fn sea_with(kept: [Thing]) -> Sea {
  var order = creatable_things().filter(thing => not kept.has(thing)).reversed()
  for turn, thing in kept { order.insert(turn * offer_size, thing) }
  var sea = Sea { order }
  for thing in kept { expect sea.keep(thing) }
  sea
}

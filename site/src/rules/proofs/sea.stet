// Shows that what has been kept or has sunk is just the start of the order, so the rest is to come.
part of sea

proof fn rest_is_deep(sea: Sea) {
  claim sea.order.filter(thing => not sea.sunk.has(thing) and not sea.kept.has(thing))
    == sea.order[3 * sea.kept.size..]

  count = 3 * sea.kept.size
  (risen, deep) = (sea.order[..count], sea.order[count..])
  prove every at in 0..count { sea.sunk.has(sea.order[at]) or sea.kept.has(sea.order[at]) } by {
    prove is_shared_out(sea.order, sea.kept, sea.sunk, at / 3)
  }

  prove every turn in 0..sea.kept.size { risen.has(sea.kept[turn]) }

  prove every at in 0..sea.sunk.size { risen.has(sea.sunk[at]) } by {
    prove is_shared_out(sea.order, sea.kept, sea.sunk, at / 2)
  }

  prove every thing in deep { not risen.has(thing) }
  filter_none(risen, thing => not sea.sunk.has(thing) and not sea.kept.has(thing))
}

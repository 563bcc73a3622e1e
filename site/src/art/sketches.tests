test "every thing has a sketch of its own" {
  outlines = Thing.all.map(thing => sketch_of(thing).map(mark => mark.path).join(""))
  expect Set.of(outlines).size == Thing.all.size and not outlines.has("")
}

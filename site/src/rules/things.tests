expect creatable_things().size == 36

// Both glide, hatch, and are swift, countless and living.
expect shared_count(:birds, :fish) == 5
expect shared_count(:birds, :sky) == 3
expect shared_count(:drums, :snow) == 0

test "no feature is listed twice, so sharing is the same from either side" {
  for a in Thing.all {
    expect Set.of(a.features).size == a.features.size
    for b in Thing.all { expect shared_count(a, b) == shared_count(b, a) }
  }
}

test "every creatable thing is a little like two of the first things" {
  for thing in creatable_things() {
    expect first_things.count(first => shared_count(thing, first) > 0) >= 2
  }
}

expect creatable_things().size == 36

// Both glide, hatch, and are swift, countless and living.
expect shared_count(:birds, :fish) == 5
expect shared_count(:birds, :sky) == 3
expect shared_count(:drums, :snow) == 0

test "for every pair of things, each feature that they share is counted once" {
  for a in Thing.all {
    expect Set.of(a.features).size == a.features.size
    for b in Thing.all {
      expect shared_count(a, b) == Feature.all.count(f => a.features.has(f) and b.features.has(f))
    }
  }
}

test "every creatable thing is a little like two of the first things" {
  for thing in creatable_things() {
    expect first_things.count(first => shared_count(thing, first) > 0) >= 2
  }
}

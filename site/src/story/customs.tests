import ../rules/sea { sea_with }
import ../rules/things { creatable_things }
import ./giveaways { named_in }

test "every thing can meet every need, and no other thing is brought in to help" {
  for need in Need.all {
    for thing in creatable_things() {
      line = custom(need, thing)
      expect not how_it_went(need, thing).is_empty()
      expect (line, named_in(line)) == (line, [thing])
    }
  }
}

test "each want speaks of the usual thing, and only through its slot" {
  for need in Need.all {
    expect named_in(wanting(need)) == [need.usual] and wanting(need).contains("[{need.usual.name}")
  }
}

test "the narrator knows whether the usual thing was used, passed over or lost" {
  expect retort(sea_with([:fire]), :heat, :fire) == "For once, you would have been right."
  expect retort(sea_with([:fire, :moon]), :heat, :moon) == "They had other ideas."
  expect retort(sea_with([:moon]), :heat, :moon) == "But that had sunk."
}

expect custom(:heat, :moon)
  == "They cooked over the [moon]. It gives a very low heat. A stew takes a month, and comes out silver."

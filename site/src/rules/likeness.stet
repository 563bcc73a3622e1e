// Finds the existing things through which a missing thing is described.
import ./sea { Sea }
import ./things { Thing, shared_count }

pub data Likeness { nearest: Thing, next: Thing }

// The two existing things that share the most features with `missing`.
pub fn likeness(sea: Sea, missing: Thing) -> Likeness {
  claim never panics
  claim sea.has(result.nearest) and sea.has(result.next) and result.nearest != result.next
  claim every other: Thing {
    if sea.has(other) {
      shared_count(missing, other) <= shared_count(missing, result.nearest)
    }
  }

  claim every other: Thing {
    if sea.has(other) and other != result.nearest {
      shared_count(missing, other) <= shared_count(missing, result.next)
    }
  }

  // If two are equally near, the newer comes first.
  claim every place, thing in sea.existing() {
    if thing == result.nearest {
      sea.existing()[place + 1..]
        .all(newer => shared_count(missing, newer) < shared_count(missing, thing))
    }
  }

  // The first of several equals wins, so with the newest first the vocabulary keeps changing.
  existing = sea.existing().reversed()
  nearest = existing.max_by(thing => shared_count(missing, thing)) else panic("the sea exists")
  others = existing.filter(thing => thing != nearest)
  next = others.max_by(
    thing => (shared_count(missing, thing), added_count(missing, nearest, thing))
  ) else panic("the sky exists too")
  Likeness { nearest, next }
}

// How many features of `missing` are found in `other` but not in `nearest`. This settles a tie,
// since "sky fish" says more about birds than "horse fish" does.
fn added_count(missing: Thing, nearest: Thing, other: Thing) -> Int {
  missing.features.count(feature => other.has(feature) and not nearest.has(feature))
}

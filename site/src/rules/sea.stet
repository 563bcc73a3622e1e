// The white sea: what has been kept from it, what has sunk in it, and what rises next.
import random
import ./things { Thing, creatable_things, first_things, has_no_repeats }

part proofs/sea

pub const turn_count = 12
pub const offer_size = 3

// Other files can't write these fields, so `keep` is the only way to change a sea.
pub type Sea {
  order: List<Thing>,
  pub readonly kept: List<Thing> = [],
  pub readonly sunk: List<Thing> = [],
}
  // What has sunk is never part of the world.
  claim every thing in @sunk { not @kept.has(thing) }
  // Every creatable thing has one place in the order, and nothing else has any.
  claim is_whole_order(@order)
  // Only creatable things are kept or sink, and none is kept twice.
  claim has_no_repeats(@kept) and @kept.all(thing => thing.is_creatable())
  claim @sunk.all(thing => thing.is_creatable())
  // Each turn so far took the next three things in the order, kept one and sank the other two.
  claim @kept.size <= 12 and @sunk.size == 2 * @kept.size
  claim every turn in 0..@kept.size { is_shared_out(@order, @kept, @sunk, turn) }
  // No change rewrites the past, so a sea that's wound back is the sea that there was at that turn.
  claim every method {
    @kept.size >= old @kept.size and @after_turns(old @kept.size) == old self
  }

// Whether one of this turn's three things was kept, and the other two sank in the order that they
// rose.
spec fn is_shared_out(order: [Thing], kept: [Thing], sunk: [Thing], turn: Int) -> Bool {
  require 0 <= turn < kept.size, 3 * turn + 3 <= order.size, 2 * turn + 2 <= sunk.size

  (a, b, c) = (order[3 * turn], order[3 * turn + 1], order[3 * turn + 2])
  outcome = (kept[turn], sunk[2 * turn], sunk[2 * turn + 1])
  outcome == (a, b, c) or outcome == (b, a, c) or outcome == (c, a, b)
}

spec fn is_whole_order(order: [Thing]) -> Bool {
  order.size == 36
    and has_no_repeats(order)
    and every thing: Thing { order.has(thing) == thing.is_creatable() }
}

pub fn Sea.new(seed: Int) -> Sea {
  claim result.kept.is_empty() and result.sunk.is_empty()

  Sea { order: rising_order(seed) }
}

const left_to_chance = creatable_things().filter(thing => thing != :fish and thing != :birds)

// The order is left to chance, except that the fish come early and the birds come in the last turn.
// So the whole churning happens before there were birds.
fn rising_order(seed: Int) -> List<Thing> {
  claim is_whole_order(result)
  claim result[..6].has(:fish) and result[33..].has(:birds)

  var rng = random.new(seed)
  var order = left_to_chance
  prove every thing: Thing {
    order.has(thing) == (thing.is_creatable() and thing is not (:fish | :birds))
  } by {
    cases thing
  }

  rng.shuffle(edit order)

  // Shuffling neither adds, loses nor repeats a thing.
  proof permutation_distinct(order, left_to_chance, thing => thing)
  proof permutation_has_same_items(order, left_to_chance)
  prove order.size == 34 and has_no_repeats(order)
  prove every thing: Thing {
    order.has(thing) == (thing.is_creatable() and thing is not (:fish | :birds))
  }

  insert_new(edit order, rng.below(2 * offer_size), :fish)
  insert_new(edit order, order.size - rng.below(offer_size), :birds)
  order
}

fn insert_new(edit order: List<Thing>, at: Int, thing: Thing) {
  proved require 0 <= at <= order.size, has_no_repeats(order), not order.has(thing)
  claim order == (old order)[..at] + [thing] + (old order)[at..] and has_no_repeats(order)
  claim every other: Thing {
    order.has(other) == (other == thing or (old order).has(other))
  }

  order.insert(at, thing)
}

// Whether the thing exists.
pub fn Sea.has(self, thing: Thing) -> Bool {
  claim result == (not thing.is_creatable() or @kept.has(thing))

  first_things.has(thing) or @kept.has(thing)
}

// Everything that exists, oldest first.
pub fn Sea.existing(self) -> List<Thing> {
  claim every thing: Thing { result.has(thing) == @has(thing) }
  claim result.size == 7 + @kept.size and result[7..] == @kept

  first_things + @kept
}

// The sea as it was after its first `count` turns.
pub fn Sea.after_turns(self, count: Int) -> Sea {
  require 0 <= count <= @kept.size
  claim result.order == @order
  claim result.kept == @kept[..count] and result.sunk == @sunk[..2 * count]
  claim if count == @kept.size { result == self }

  var sunk = @sunk
  sunk.truncate(count * (offer_size - 1))
  Sea { order: @order, kept: @kept[..count], sunk }
}

// The two things that sank at a turn, in the order that they rose.
pub fn Sea.sunk_at(self, turn: Int) -> List<Thing> {
  require 0 <= turn < @kept.size
  claim result == @after_turns(turn).offer().filter(thing => thing != @kept[turn])

  @sunk[2 * turn..2 * turn + 2]
}

// The turn at which a thing sank.
pub fn Sea.turn_of_sinking(self, thing: Thing) -> Int {
  require @sunk.has(thing)
  claim 0 <= result < @kept.size and @after_turns(result).offer().has(thing)

  (@sunk.find(thing) else panic("it has sunk")) / (offer_size - 1)
}

// Whether this is what `earlier` became in one turn.
pub spec fn Sea.follows(self, earlier: Sea) -> Bool {
  @kept.size == earlier.kept.size + 1 and @after_turns(earlier.kept.size) == earlier
}

// What rises at this turn. Nothing does once the churning is over.
pub fn Sea.offer(self) -> List<Thing> {
  claim every thing in result { not @sunk.has(thing) and not @kept.has(thing) }
  claim result.size == if @kept.size < 12 { 3 } else { 0 }
  claim has_no_repeats(result) and result.all(thing => thing.is_creatable())
  claim if @kept.size < 12 { result == @order[3 * @kept.size..3 * @kept.size + 3] }

  proof rest_is_deep(self)
  var deep = @order.filter(thing => not @sunk.has(thing) and not @kept.has(thing))
  deep.truncate(offer_size)
  deep
}

// Keeps one of the things that rose, and sinks the rest. Returns false if it wasn't one of them.
pub fn Sea.keep(edit self, chosen: Thing) -> Bool {
  claim result == (old @offer()).has(chosen)
  claim if result { @kept == old @kept + [chosen] } else { identical(self, old self) }
  claim if result {
    every thing in old @offer() { thing == chosen or @sunk.has(thing) }
  }

  claim every thing in old @sunk { @sunk.has(thing) }
  claim every thing in @sunk { (old @sunk).has(thing) or (old @offer()).has(thing) }

  risen = @offer()
  if not risen.has(chosen) { return false }
  @kept.push(chosen)
  @sunk.append(risen.filter(thing => thing != chosen))
  true
}

// Whatever is chosen, nothing that has risen is ever offered at a later turn.
pub proof fn nothing_rises_twice(sea: Sea, earlier: Int) {
  require 0 <= earlier < sea.kept.size
  claim every thing in sea.after_turns(earlier).offer() { not sea.offer().has(thing) }
}

// By the end of the churning, every creatable thing has been kept or has sunk.
pub proof fn everything_rises(sea: Sea, thing: Thing) {
  require sea.kept.size == 12
  claim (sea.kept.has(thing) or sea.sunk.has(thing)) == thing.is_creatable()

  rest_is_deep(sea)
}

// Two seas that began alike, and from which the same things were kept, are the same.
pub proof fn choices_settle_a_sea(a: Sea, b: Sea) {
  require a.after_turns(0) == b.after_turns(0), a.kept == b.kept
  claim a == b
}

// So there are always enough things to bear the grudges.
pub proof fn three_different_things_sank(sea: Sea) {
  require sea.kept.size == 12
  claim sea.sunk[0] != sea.sunk[1] and sea.sunk[0] != sea.sunk[2] and sea.sunk[1] != sea.sunk[2]
}

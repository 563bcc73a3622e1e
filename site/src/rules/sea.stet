// The white sea: what has been kept from it, what has sunk in it, and what rises next.
import random
import ./things { Thing, creatable_things, first_things }

pub const turn_count = 12
pub const offer_size = 3

// Other files can't write these fields, so `keep` is the only way to change a sea.
pub type Sea {
  order: List<Thing>,
  pub readonly kept: List<Thing> = [],
  pub readonly sunk: List<Thing> = [],
}
  // What has sunk is never part of the world.
  claim every thing in @sunk { not @kept.has(thing) }

pub fn Sea.new(seed: Int) -> Sea {
  claim result.kept.is_empty() and result.sunk.is_empty()

  Sea { order: rising_order(seed) }
}

// The order is left to chance, except that the fish come early and the birds come in the last turn.
// So the whole churning happens before there were birds.
fn rising_order(seed: Int) -> List<Thing> {
  var rng = random.new(seed)
  var order = creatable_things().filter(thing => thing != :fish and thing != :birds)
  rng.shuffle(edit order)
  order.insert(rng.below(2 * offer_size), :fish)
  order.insert(order.size - rng.below(offer_size), :birds)
  order
}

// Whether the thing exists.
pub fn Sea.has(self, thing: Thing) -> Bool {
  claim result == (not thing.is_creatable() or @kept.has(thing))

  first_things.has(thing) or @kept.has(thing)
}

// Everything that exists, oldest first.
pub fn Sea.existing(self) -> List<Thing> { first_things + @kept }

// The sea as it was after its first `count` turns.
pub fn Sea.after_turns(self, count: Int) -> Sea {
  require 0 <= count <= @kept.size

  var sunk = @sunk
  sunk.truncate(count * (offer_size - 1))
  Sea { order: @order, kept: @kept[..count], sunk }
}

// What rises at this turn. Nothing does once the churning is over.
pub fn Sea.offer(self) -> List<Thing> {
  claim every thing in result { not @sunk.has(thing) and not @kept.has(thing) }

  var deep = @order.filter(thing => not @sunk.has(thing) and not @kept.has(thing))
  deep.truncate(offer_size)
  deep
}

// Keeps one of the things that rose, and sinks the rest. Returns false if it wasn't one of them.
pub fn Sea.keep(edit self, chosen: Thing) -> Bool {
  claim result == (old @offer()).has(chosen)
  claim if result { @kept == old @kept + [chosen] } else { identical(self, old self) }
  claim if result {
    every thing in old @offer() { thing == chosen or @sunk.has(thing) }
  }

  claim every thing in old @sunk { @sunk.has(thing) }
  claim every thing in @sunk { (old @sunk).has(thing) or (old @offer()).has(thing) }

  risen = @offer()
  if not risen.has(chosen) { return false }
  @kept.push(chosen)
  @sunk.append(risen.filter(thing => thing != chosen))
  true
}

// Follows a lexicon through every turn, to show that it still has the name from each card.
part of lexicon

// The lexicon that a myth comes to, one turn after another.
spec fn lexicon_of(sea: Sea) -> Lexicon? {
  decreases sea.kept.size
  claim if result is some(lexicon) {
    lexicon.sea == sea and every gone, _ in lexicon.sunk_names { sea.sunk.has(gone) }
  }

  if sea.kept.is_empty() { return first_lexicon(sea) }
  next_lexicon(try lexicon_of(sea.after_turns(sea.kept.size - 1)), sea)
}

// A spec function can call code only if it's known to return, or has an optional result.
fn first_lexicon(sea: Sea) -> Lexicon? { name_everything(sea, Map()) }

fn next_lexicon(lexicon: Lexicon, later: Sea) -> Lexicon? {
  turn = lexicon.sea.kept.size
  if later.kept.size != turn + 1 or later.after_turns(turn) != lexicon.sea { return none }
  lexicon.next(later)
}

proof fn keeps_the_card(sea: Sea, turn: Int, gone: Thing) {
  require 0 <= turn < sea.kept.size, sea.sunk[2 * turn] == gone or sea.sunk[2 * turn + 1] == gone
  decreases sea.kept.size
  claim if lexicon_of(sea) is some(now) {
    lexicon_of(sea.after_turns(turn)) is some(then)
      and then.names.has(gone)
      and now.sunk_names.get(gone) == then.names.get(gone)
  }

  last = sea.kept.size - 1
  earlier = sea.after_turns(last)
  if turn < last {
    keeps_the_card(earlier, turn, gone)
    prove earlier.after_turns(turn) == sea.after_turns(turn)
  } else {
    prove earlier.offer().has(gone)
    prove if lexicon_of(earlier) is some(then) { not then.sunk_names.has(gone) }
  }
}

// Shows that a code comes apart as it was written, and that making its choices again, from the same
// seed and names, comes to the same myth.
part of codes

// Whether these parts have the myth's sea and its choices.
spec fn Parts.spells(self, myth: Myth) -> Bool {
  @seed == myth.seed and @choices == spelling(myth.choices())
}

spec fn Parts.has_names(self, left: Str, right: Str) -> Bool {
  @names is some(names) and names.0 == left and names.1 == right
}

spec fn are_parts_of(parts: Parts, myth: Myth) -> Bool {
  given = myth.names else return parts.spells(myth) and parts.names is none
  parts.spells(myth) and parts.has_names(given.left, given.right)
}

spec fn comes_apart(code: [u8], myth: Myth, left: [u8], right: [u8]) -> Bool {
  (heading, choices) = code.cut('-')
  (number, names) = heading.cut('.')
  number == signed_decimal(myth.seed)
    and choices is some(letters_chosen)
    and letters_chosen == spelling(myth.choices())
    and names is some(both)
    and both.cut('.').0 == left
    and both.cut('.').1 is some(last)
    and last == right
}

proof fn named_code_comes_apart(myth: Myth, left: [u8], right: [u8]) {
  require not left.has('.'), not left.has('-'), not right.has('-')
  claim comes_apart(named_code_of(myth.seed, left, right, myth.choices()), myth, left, right)
}

// No name that was ever saved has a dot or a dash in it.
proof fn saved_names_come_apart(code: Str) {
  claim every saved: Myth {
    if saved.names is some(given) and is_code_of(code, saved) {
      comes_apart(code, saved, given.left, given.right)
    }
  } by {
    if saved.names is some(given) { named_code_comes_apart(saved, given.left, given.right) }
  }

  claim every saved: Myth {
    every pair: NowRefusedPair {
      if code == named_code_of(saved.seed, pair.left, pair.right, saved.choices()) {
        comes_apart(code, saved, pair.left, pair.right)
      }
    }
  } by {
    named_code_comes_apart(saved, pair.left, pair.right)
  }
}

spec fn leads_to(early: Myth, late: Myth) -> Bool {
  early.seed == late.seed
    and early.names == late.names
    and early.choices().is_prefix_of(late.choices())
}

proof fn letter_reads_back(thing: Thing) {
  claim if thing.is_creatable() { letters.bytes.find(letter_of(thing)) == Int(thing) }
}

proof fn is_an_earlier_myth(early: Myth, late: Myth) {
  require leads_to(early, late)
  claim early.sea.kept.size <= late.sea.kept.size
    and early.sea == late.sea.after_turns(early.sea.kept.size)
  claim early.used.is_prefix_of(late.used) and early.offerings.is_prefix_of(late.offerings)

  choices_settle_a_sea(early.sea, late.sea.after_turns(early.sea.kept.size))
}

proof fn next_choice_is_an_option(early: Myth, late: Myth) {
  require leads_to(early, late), early.choices().size < late.choices().size

  spec next = late.choices()[early.choices().size]
  claim early.options().has(next) and next.is_creatable()

  is_an_earlier_myth(early, late)
}

proof fn choices_settle_a_myth(early: Myth, late: Myth) {
  require leads_to(early, late), early.choices().size == late.choices().size
  claim early == late

  is_an_earlier_myth(early, late)
}

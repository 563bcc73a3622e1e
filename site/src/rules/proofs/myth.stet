// Shows that making a myth's choices again, from the same seed and names, comes to the same myth.
part of myth

spec fn leads_to(early: Myth, late: Myth) -> Bool {
  early.seed == late.seed
    and early.names == late.names
    and early.choices().is_prefix_of(late.choices())
}

proof fn letter_reads_back(thing: Thing) {
  claim if thing.is_creatable() { letters.bytes.find(letter_of(thing)) == Int(thing) }
}

// Neither a seed nor a name has a dot or a dash in it.
proof fn heading_comes_apart(seed: u32, names: GodNames?) {
  spec heading = heading_of(seed, names)
  claim not heading.has('-') and heading.cut('.').0 == signed_decimal(seed)
  claim if names is some(given) {
    heading.cut('.').1 is some(rest)
      and rest.cut('.').0 == given.left
      and rest.cut('.').1 is some(last)
      and last == given.right
  } else {
    heading.cut('.').1 is none
  }
}

proof fn is_an_earlier_myth(early: Myth, late: Myth) {
  require leads_to(early, late)
  claim early.sea.kept.size <= late.sea.kept.size
    and early.sea == late.sea.after_turns(early.sea.kept.size)
  claim early.used.is_prefix_of(late.used) and early.offerings.is_prefix_of(late.offerings)

  choices_settle_a_sea(early.sea, late.sea.after_turns(early.sea.kept.size))
}

proof fn next_choice_is_an_option(early: Myth, late: Myth) {
  require leads_to(early, late), early.choices().size < late.choices().size

  spec next = late.choices()[early.choices().size]
  claim early.options().has(next) and next.is_creatable()

  is_an_earlier_myth(early, late)
}

proof fn choices_settle_a_myth(early: Myth, late: Myth) {
  require leads_to(early, late), early.choices().size == late.choices().size
  claim early == late

  is_an_earlier_myth(early, late)
}

spec fn has_parts(code: [u8], myth: Myth, left: [u8], right: [u8]) -> Bool {
  (heading, choices) = code.cut('-')
  (number, names) = heading.cut('.')
  number == signed_decimal(myth.seed)
    and choices is some(letters_chosen)
    and letters_chosen == spelling(myth.choices())
    and names is some(both)
    and both.cut('.').0 == left
    and both.cut('.').1 is some(last)
    and last == right
}

proof fn outdated_code_comes_apart(myth: Myth, names: OutdatedNames) {
  claim has_parts(outdated_code_of(myth, names), myth, names.left, names.right)
}

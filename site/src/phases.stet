import ./rules/things { Thing }

pub const churning_time = 1400ms
pub const settling_time = 1400ms

// How long the bubbles take to rise, once the asking begins.
pub const rising_time = 750ms

// Every step of a myth goes round these, though the people skip the churning. While a choice is
// settling, the picture still needs the options that it was made `among`.
pub type Phase = resting | churning | asking | settling(among: List<Thing>)

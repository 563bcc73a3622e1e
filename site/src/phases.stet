import ./rules/things { Thing }

pub const churning_time = 1400ms
pub const settling_time = 1400ms

// Nothing can be chosen until the bubbles have risen, or until the tiles have been there a moment.
pub const rising_time = 750ms
pub const glancing_time = 400ms

// Every step of a myth goes round these, though the people skip the churning. While a choice is
// settling, the picture still needs the options that it was made `among`.
pub type Phase = resting | churning | asking | settling(among: List<Thing>)

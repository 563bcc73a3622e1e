// The codes of the myths that many tests start from.

// Twelve things have been kept, and the people have yet to wake.
pub const churned = "7-ivn39rguoe5a"

// The frogs meet the last need. Adding "6hb" then offers the tigers, the lightning and the fish,
// for a peace, a truce and a feud.
pub const one_need_left = "4242-5bc6hgy8v1325231v"
pub const needs_met = one_need_left + "8"

// Another myth whose needs are met, called The Book of the Sky Fish. Adding "hsb" makes three
// peaces.
pub const sky_fish = "3-bw4l78eqghsxwg74lq"

// The same code with names for its gods, such as "Tiamat.Apsu".
pub fn with_names(code: Str, names: Str) -> Text { code.replace("-", ".{names}-") }

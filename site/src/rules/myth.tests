// The myth after choosing the option at each of these places, counting round if there are fewer.
pub fn myth_after(seed: u32, picks: [u8], names: GodNames? = none) -> Myth {
  var myth = Myth(seed, names: names)
  for pick in picks {
    options = myth.options()
    if options.is_empty() { break }
    expect myth.choose(options[Int(pick) % options.size])
  }

  myth
}

pub fn myth_of(code: Str) -> Myth { from_code(code) else panic("{code} is a myth") }

test "a myth is twelve turns, six needs and three offerings" (seed: u32, picks: [u8; 21]) {
  for turn in 0..12 {
    expect myth_after(seed, picks[..turn]).step() == :churning(turn)
  }

  for index, need in Need.all {
    myth = myth_after(seed, picks[..12 + index])
    expect myth.step() == :living(need) and myth.options().size == 12 - index
    expect myth.used_for(need) is none
  }

  for index, craft in Craft.all {
    myth = myth_after(seed, picks[..18 + index])
    expect myth.step() == :appeasing(craft) and myth.options().size == 6 - index
    expect myth.offering_for(craft) is none
  }

  myth = myth_after(seed, picks)
  expect myth.step() == :ended and myth.options().is_empty()
  expect Set.of(myth.used).size == 6 and myth.used_for(:guide) == myth.used[5]
  expect Set.of(myth.used + myth.offerings).size == 9
  expect myth.offering_for(:travel) == myth.offerings[2]
}

test "a myth is finished with no offerings or with three" {
  count = each(0..=21)
  expect myth_after(7, List.filled(count, u8(0))).is_finished() == (count is 18 | 21)
}

test "an offering is something that was kept and hasn't served, and there's no fourth" {
  code = "4242-5bc6hgy8v1325231v8"
  expect myth_of(code).options() == [Thing.fish, :sun, :tigers, :lightning, :rain, :bells]
  expect myth_of("{code}6hb").offerings == [Thing.tigers, :lightning, :fish]
  expect myth_of("{code}6hb").sea == myth_of(code).sea
  for added in ["66b", "5hb", "9hb", "6hbc"] { expect from_code("{code}{added}") is none }
}

test "the people can't use what sank, what was there at first, or one thing twice" {
  var myth = myth_after(7, [0; 13])
  for thing in [myth.sea.sunk[0], Thing.rope, myth.used[0]] { expect not myth.choose(thing) }
}

test "a myth comes back from its code" (seed: u32, picks: List<u8>) {
  myth = myth_after(seed, picks)
  expect from_code(myth.code()) == myth
}

test "a myth comes back from its code with its gods' names" (seed: u32, picks: List<u8>) {
  names = GodNames { left: "Io", right: "Quetzalcoatl" }
  myth = myth_after(seed, picks, names: names)
  expect from_code(myth.code()) == myth and myth.names == names
  expect myth.code() == myth_after(seed, picks).code().replace("-", ".Io.Quetzalcoatl-")
}

test "a code is refused if the form couldn't have given its names" {
  expect from_code("7.Io.Ada-i") is not none
  for names in [
    "", ".", "Io", "Io.", ".Ada", "Io.Io", "Io.Q", "Io.Quetzalcoatls", "io.Ada", "Io.ADA", "Io.R2",
    "Io.[left]", "[.Ada", "Io. Ada", "Io.Zoë", "Io.Ada.Eve", "Io.Jo-Ann", "Moon.Ada", "Io.Birds",
  ] {
    expect from_code("7.{names}-i") is none
  }
}

test "a saved myth whose names are now refused keeps its sea and its choices" (
  seed: u32,
  picks: List<u8>,
) {
  myth = myth_after(seed, picks)
  for names in ["Cows.Apsu", "Io.Lightnings", "Fishes.Honeys"] {
    code = myth.code().replace("-", ".{names}-")
    expect from_saved(code) == myth and from_code(code) is none
  }
}

test "a saved myth that no version could have written is still set aside" {
  for names in [
    "Cow.Apsu", "Cows.Moon", "Cows.Cows", "cows.Apsu", "Cows.R2", "Cows", "Cows.Io.Ada",
  ] {
    expect from_saved("7.{names}-i") is none
  }

  expect from_saved("7.Cows.Apsu-a") is none and from_saved("7.Cows.Apsu") is none
}

test "a damaged code is refused" {
  for code in ["", "7", "x-", "-", "4294967296-", "7-!", "7-é", "7-a"] {
    expect from_code(code) is none
  }

  // This tries to keep two things from one offer.
  expect from_code(myth_after(7, [0]).code() + myth_after(7, [1]).code()[2..]) is none
  expect from_code(myth_after(7, [0; 18]).code() + "b") is none
}

// Links that people have shared have to go on meaning the same myth.
expect myth_after(7, [0; 18]).code() == "7-ivn39rguoe5aivn39r"

import ../samples { with_names }
import ./myth { myth_after }

test "a myth comes back from its code" (seed: u32, picks: List<u8>) {
  myth = myth_after(seed, picks)
  expect from_link(to_code(myth)) == myth
}

test "a myth comes back from its code with its gods' names" (seed: u32, picks: List<u8>) {
  names = GodNames { left: "Io", right: "Quetzalcoatl" }
  myth = myth_after(seed, picks, names: names)
  expect from_link(to_code(myth)) == myth and myth.names == names
  expect to_code(myth) == with_names(to_code(myth_after(seed, picks)), "Io.Quetzalcoatl")
}

test "a code is refused if the form couldn't have given its names" {
  expect from_link("7.Io.Ada-i") is not none
  for names in [
    "", ".", "Io", "Io.", ".Ada", "Io.Io", "Io.Q", "Io.Quetzalcoatls", "io.Ada", "Io.ADA", "Io.R2",
    "Io.[left]", "[.Ada", "Io. Ada", "Io.Zoë", "Io.Ada.Eve", "Io.Jo-Ann", "Moon.Ada", "Io.Birds",
  ] {
    expect from_link("7.{names}-i") is none
  }
}

test "a saved myth whose names are now refused keeps its sea and its choices" (
  seed: u32,
  picks: List<u8>,
) {
  myth = myth_after(seed, picks)
  for names in ["Cows.Apsu", "Io.Lightnings", "Fishes.Honeys"] {
    code = with_names(to_code(myth), names)
    expect from_saved(code) == myth and from_link(code) is none
  }
}

test "a saved myth that no version could have written is still set aside" {
  for names in [
    "Cow.Apsu", "Cows.Moon", "Cows.Cows", "cows.Apsu", "Cows.R2", "Cows", "Cows.Io.Ada",
  ] {
    expect from_saved("7.{names}-i") is none
  }

  expect from_saved("7.Cows.Apsu-a") is none and from_saved("7.Cows.Apsu") is none
}

test "a damaged code is refused" {
  for code in ["", "7", "x-", "-", "4294967296-", "7-!", "7-é", "7-a"] {
    expect from_link(code) is none
  }

  // This tries to keep two things from one offer.
  expect from_link(to_code(myth_after(7, [0])) + to_code(myth_after(7, [1]))[2..]) is none
  expect from_link(to_code(myth_after(7, [0; 18])) + "b") is none
}

// Links that people have shared have to go on meaning the same myth.
expect to_code(myth_after(7, [0; 18])) == "7-ivn39rguoe5aivn39r"

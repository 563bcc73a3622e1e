import ../samples { needs_met }
import ./codes { from_link }

// The myth after choosing the option at each of these places, counting round if there are fewer.
pub fn myth_after(seed: u32, picks: [u8], names: GodNames? = none) -> Myth {
  var myth = Myth(seed, names: names)
  for pick in picks {
    options = myth.options()
    if options.is_empty() { break }
    expect myth.choose(options[Int(pick) % options.size])
  }

  myth
}

pub fn myth_of(code: Str) -> Myth { from_link(code) else panic("{code} is a myth") }

test "a myth is twelve turns, six needs and three offerings" (seed: u32, picks: [u8; 21]) {
  for turn in 0..12 {
    expect myth_after(seed, picks[..turn]).step() == :churning(turn)
  }

  for index, need in Need.all {
    myth = myth_after(seed, picks[..12 + index])
    expect myth.step() == :living(need) and myth.options().size == 12 - index
    expect myth.used_for(need) is none
  }

  for index, craft in Craft.all {
    myth = myth_after(seed, picks[..18 + index])
    expect myth.step() == :appeasing(craft) and myth.options().size == 6 - index
    expect myth.offering_for(craft) is none
  }

  myth = myth_after(seed, picks)
  expect myth.step() == :ended and myth.options().is_empty()
  expect Set.of(myth.used).size == 6 and myth.used_for(:guide) == myth.used[5]
  expect Set.of(myth.used + myth.offerings).size == 9
  expect myth.offering_for(:travel) == myth.offerings[2]
}

test "asking brings up one more turn, need or grudge, until the myth has ended" {
  for (choice_count, turns, needs, grudges) in [
    (0, 1, 0, 0), (11, 12, 0, 0), (12, 12, 1, 0), (17, 12, 6, 0), (18, 12, 6, 1), (20, 12, 6, 3),
    (21, 12, 6, 3),
  ] {
    myth = myth_after(7, List.filled(choice_count, u8(0)))
    expect myth.progress(true) == Progress { turns, needs, grudges }
    made = myth.progress(false)
    expect made.turns + made.needs + made.grudges == choice_count
  }
}

test "a myth is finished with no offerings or with three" {
  count = each(0..=21)
  expect myth_after(7, List.filled(count, u8(0))).is_finished() == (count is 18 | 21)
}

test "an offering is something that was kept and hasn't served, and there's no fourth" {
  expect myth_of(needs_met).options() == [Thing.fish, :sun, :tigers, :lightning, :rain, :bells]
  expect myth_of("{needs_met}6hb").offerings == [Thing.tigers, :lightning, :fish]
  expect myth_of("{needs_met}6hb").sea == myth_of(needs_met).sea
  for added in ["66b", "5hb", "9hb", "6hbc"] { expect from_link("{needs_met}{added}") is none }
}

test "the people can't use what sank, what was there at first, or one thing twice" {
  var myth = myth_after(7, [0; 13])
  for thing in [myth.sea.sunk[0], Thing.rope, myth.used[0]] { expect not myth.choose(thing) }
}

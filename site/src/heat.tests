// These sites are in one row, and are 10 and 26 atoms from the first.
const under_flame = 5846
const beside_flame = under_flame + 10
const far_away = under_flame + 26

fn hold(edit heat: Heat, oven: Kelvin, flame: Flame?) {
  for _ in 0..180 { heat.step(oven, flame) }
}

fn flame_of(kelvin: Kelvin) -> Flame { Flame { at: plane.center(under_flame), radius: 10, kelvin } }

test "a flame warms only the patch round it, which cools again when it's gone" {
  var heat = Heat()
  hold(edit heat, cold, flame_of(1000))
  expect heat.kelvins[under_flame] == 1000
  expect 300 < heat.kelvins[beside_flame] < 800
  expect heat.kelvins[far_away] == cold

  hold(edit heat, cold, none)
  expect heat.kelvins.all(kelvin => kelvin == cold)
}

test "the oven warms every site, and a cooler flame doesn't chill any" {
  var heat = Heat()
  hold(edit heat, 900, flame_of(500))
  expect heat.kelvins.all(kelvin => kelvin == 900)
}

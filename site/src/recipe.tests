test "a recipe holds, falls in a straight line, and ends at 20 K" {
  recipe = Recipe { kelvin: 1000, hold: 3000, cooling: 6000 }
  expect recipe.total() == 9000
  expect [0, 3000, 3001, 4500, 6000, 8993, 9000].map(tick => recipe.kelvin_at(tick))
    == [1000, 1000, 999, 755, 510, 21, 20]
}

test "with no cooling time, the dish is hot until the very end" {
  expect quench.kelvin_at(4999) == 2400 and quench.kelvin_at(5000) == 20
  expect quench.steady_until(0) == 5000
}

test "a steady stretch ends just where the temperature falls into the next 10 K" {
  recipe = Recipe { kelvin: each(300, 2400), hold: 1000, cooling: each(1000, 200_000) }
  var tick = 0, level = recipe.kelvin / 10
  while tick < recipe.total() {
    end = recipe.steady_until(tick)
    expect recipe.kelvin_at(tick) / 10 == recipe.kelvin_at(end - 1) / 10 == level
    (tick, level) = (end, level - 1)
  }

  expect level == 1
}

// These come from a version of sfc32 that was written apart from this one.
test "the rolls are sfc32's" {
  var dice = Dice(1)
  expect [dice.roll(), dice.roll(), dice.roll()] == [14_396_146, 2_454_105, 830_359]
  for _ in 0..996 { _ = dice.roll() }
  expect dice.roll() == 9_077_055
}

// A turn draws a direction, and then the roll that decides it.
test "the roll after each direction is as likely to be in one eighth of the range as another" {
  var dice = Dice(1), counts = List.filled(6 * 8, 0)
  for _ in 0..6 * 8 * 200_000 {
    direction = dice.below(6)
    counts[direction * 8 + dice.roll() * 8 / sides] += 1
  }

  // That's 1%, and four and a half standard deviations.
  for count in counts { expect (count - 200_000).abs() < 2000 }
}

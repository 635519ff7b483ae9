import shading { vec2 }
import ./dice { Dice }
import ./tools { Stroke, Tool }

// The atoms begin packed along the bottom, so these sites are empty and aren't in the bed.
fn high(k: Int) -> Site { 20 * dish.columns / 2 + 10 + k }

// A dish in which atoms are moved by hand, either as part of the press or as hops might move them.
type Trial { lattice: Lattice, bed: Bed, press: Press }

// Atoms 0 to 3 are on the first four high sites.
fn Trial.new() -> Trial {
  var lattice = Lattice()
  for atom in 0..4 { lattice.move(atom, high(atom)) }
  Trial { lattice, bed: Bed(), press: Press(Bed()) }
}

fn Trial.cut(edit self, atom: Atom, to: Int) {
  before = @lattice.homes
  @lattice.move(atom, high(to))
  @bed.add_chip(atom, high(to))
  @press.add_stroke(before, @lattice)
}

fn Trial.hop(edit self, atom: Atom, to: Int) { @lattice.move(atom, high(to)) }

fn Trial.can_take_back(self) -> Bool { @press.can_take_back(@lattice, @bed) }

// Returns which high sites the four atoms end up on.
fn Trial.take_back(edit self) -> List<Int> {
  @press.take_back(edit @lattice, edit @bed)
  @lattice.homes[..4].map(home => home - high(0))
}

test "atoms that a press has shuffled among their own sites all go back" {
  var trial = Trial()
  for (atom, to) in [(0, 9), (1, 0), (2, 1), (0, 2)] { trial.cut(atom, to) }
  expect trial.can_take_back()
  expect trial.take_back() == [0, 1, 2, 3] and trial.bed == Bed()
}

test "a chip goes back from wherever it has hopped to, and other hops are kept" {
  var trial = Trial()
  trial.cut(0, 9)
  trial.hop(0, 10)
  trial.hop(3, 9)
  expect trial.take_back() == [0, 1, 2, 9] and trial.bed == Bed()
}

test "a chip whose site has healed stays, and is still spare, as is one that it's in the way of" {
  (first, second, healer) = each((0, 1, 2), (1, 0, 2), (1, 2, 0), (2, 1, 0))
  var trial = Trial()
  trial.cut(3, 8)
  trial.cut(first, 9)
  trial.cut(second, first)
  trial.hop(healer, second)
  sites = trial.take_back()
  expect (sites[first], sites[second], sites[healer], sites[3]) == (9, first, second, 3)
  expect trial.bed.spares(trial.lattice)[..2] == [high(first), high(9)]
  expect not trial.bed.has(high(8))
}

test "of two atoms that were cut from one site, one goes back" {
  var trial = Trial()
  trial.cut(0, 8)
  trial.hop(1, 0)
  trial.cut(1, 9)
  expect trial.take_back() == [0, 9, 2, 3]
}

test "there's nothing to take back while the only site has healed" {
  var trial = Trial()
  expect not trial.can_take_back()
  trial.cut(0, 9)
  trial.hop(1, 0)
  expect not trial.can_take_back()
  trial.hop(1, 1)
  expect trial.can_take_back()
}

test "drawing over spare atoms leaves something to take back, but drawing over others doesn't" {
  (y, is_spare) = each((F32(72), true), (F32(55), false))
  var trial = Trial(), dice = Dice(1)
  stroke = Stroke { from: vec2(30, y), to: vec2(60, y), radius: 1.5 }
  Tool.build.apply(edit trial.lattice, edit trial.bed, stroke, edit dice)
  expect trial.lattice == Trial().lattice and trial.can_take_back() == is_spare
}

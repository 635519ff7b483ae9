// Random numbers for hops. The standard generator works in 64 bits, which is too slow in JavaScript
// for millions of rolls a second, so this is Chris Doty-Humphrey's 32-bit sfc32.

pub type Dice { a: u32, b: u32, c: u32, counter: u32 = 1 }

pub fn Dice.new(seed: u32) -> Dice {
  var dice = Dice { a: 0, b: seed, c: 0x9e3779b9 }
  for _ in 0..15 { _ = dice.roll() }
  dice
}

// A roll has this many equally likely results, counting from 0.
pub const sides = 1 << 24

pub type Roll = Int where 0 <= it < sides

pub fn Dice.roll(edit self) -> Roll {
  word = @a +% @b +% @counter
  @counter = @counter +% 1
  @a = @b ^ (@b >> 9)
  @b = @c +% (@c <<% 3)
  @c = ((@c <<% 21) | (@c >> 11)) +% word
  word >> 8
}

pub fn Dice.below(edit self, limit: u16) -> Int {
  require limit > 0
  claim 0 <= result < limit

  @roll() % limit
}

// A number from 0.0 up to 1.0.
pub fn Dice.fraction(edit self) -> F32 { F32(@roll()) / F32(sides) }

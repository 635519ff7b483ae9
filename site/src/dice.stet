// Random numbers for hops. The standard generator works in 64 bits, which is too slow in JavaScript
// for millions of rolls a second, so this is Chris Doty-Humphrey's 32-bit sfc32.

// The four words are in a list because JavaScript would box each one as a field.
pub type Dice { words: List<u32> } where words.size == 4

pub fn Dice.new(seed: u32) -> Dice {
  var dice = Dice { words: [0, seed, 0x9e3779b9, 1] }
  for _ in 0..15 { _ = dice.roll() }
  dice
}

// A roll has this many equally likely results, counting from 0.
pub const sides = 1 << 24

pub type Roll = Int where 0 <= it < sides

pub fn Dice.roll(edit self) -> Roll {
  edit words = @words
  (a, b, c, counter) = (words[0], words[1], words[2], words[3])
  word = a +% b +% counter
  words[0] = b ^ (b >> 9)
  words[1] = c +% (c <<% 3)
  words[2] = ((c <<% 21) | (c >> 11)) +% word
  words[3] = counter +% 1
  word >> 8
}

pub fn Dice.below(edit self, limit: u16) -> Int {
  require limit > 0
  claim 0 <= result < limit

  @roll() % limit
}

// A number from 0.0 up to 1.0.
pub fn Dice.fraction(edit self) -> F32 {
  claim 0 <= result < 1

  F32(@roll()) / F32(sides)
}

// A heat treatment's plan: how hot the dish is at each tick. A tick is the time in which each atom
// tries one hop, on average.
import ./heat { cold }
import ./hop { Kelvin }

pub type Temperature = Int where 300 <= it <= 2400 and it % 20 == 0
pub type Hold = Int where 1000 <= it <= 50_000 and it % 1000 == 0
pub type Cooling = Int where 0 <= it <= 200_000 and it % 1000 == 0

pub data Recipe { kelvin: Temperature, hold: Hold, cooling: Cooling }

pub const quench = Recipe { kelvin: 2400, hold: 5000, cooling: 0 }
pub const slow_cool = Recipe { ..quench, cooling: 50_000 }

pub fn Recipe.total(self) -> Int { @hold + @cooling }

// The dish's temperature once so many ticks are done.
pub fn Recipe.kelvin_at(self, tick: Int) -> Kelvin {
  claim 20 <= result <= @kelvin
  claim if tick >= @hold + @cooling { result == 20 } else if tick <= @hold { result == @kelvin }

  // While it cools, it's on the straight line, or less than 1 K below it.
  spec line = @kelvin * @cooling - (@kelvin - 20) * (tick - @hold)
  claim if @hold < tick < @hold + @cooling { line - @cooling < result * @cooling <= line }

  if tick >= @total() { return cold }
  if tick <= @hold { return @kelvin }
  cold + (@kelvin - cold) * (@total() - tick) / @cooling
}

// Hops go by whole steps of 10 K, so their chances stay the same for a stretch of ticks. This is
// where the stretch that starts at `tick` ends.
pub fn Recipe.steady_until(self, tick: Int) -> Int {
  require 0 <= tick < @total()
  claim tick < result <= @total()
  claim every later in tick..result { @kelvin_at(later) / 10 == @kelvin_at(tick) / 10 }

  least = @kelvin_at(tick) / hop.kelvin_step * hop.kelvin_step
  ticks_below = ((least - cold) * @cooling).ceil_div(@kelvin - cold)
  min(@total() - ticks_below + 1, @total())
}

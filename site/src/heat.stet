// The temperature of every site. The oven warms the whole dish, and the flame one patch of it.
import shading { Vec2, smoothstep }
import ./dish
import ./hop { Kelvin }
import ./plane

// Left to itself, the dish is too cold for anything to move.
pub const cold: Kelvin = 20

pub data Flame { at: Vec2, radius: F32, kelvin: Kelvin }

pub type Heat { pub readonly kelvins: List<Kelvin>, pub readonly coolest: Kelvin }
  where kelvins.size == dish.site_count
  claim @kelvins.has(@coolest) and every kelvin in @kelvins { kelvin >= @coolest }

// The whole dish at one temperature.
pub fn Heat.new(kelvin: Kelvin = cold) -> Heat {
  Heat { kelvins: List.filled(dish.site_count, kelvin), coolest: kelvin }
}

// Each site closes part of the gap to the temperature that it's being held at. It cools more slowly
// than it warms, so a moving flame leaves a fading trail.
pub fn Heat.step(edit self, oven: Kelvin, flame: Flame?) {
  for site, edit kelvin in @kelvins {
    goal = if flame is some(lit) { lit.warmth_at(plane.center(site), oven) } else { oven }
    if goal > kelvin { kelvin += (goal - kelvin + 5) / 6 }
    if goal < kelvin { kelvin -= (kelvin - goal + 23) / 24 }
  }

  @coolest = @kelvins.min() else cold
}

// A flame is evenly hot in its middle, and fades out a little way past its radius.
fn Flame.warmth_at(self, point: Vec2, oven: Kelvin) -> Kelvin {
  reach = @radius * 1.5
  if (point.y - @at.y).abs() > reach { return oven }
  share = smoothstep(reach, @radius * 0.6, (point - @at).length())
  (F32(oven) + F32(max(@kelvin - oven, 0)) * share).to_int_clamped(0, hop.hottest)
}

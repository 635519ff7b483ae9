// An atom as it's drawn: a glossy ball, which shivers when it's warm.
import shading { Quad, Rgb, Rgba, Vec2, Vec3, saturate, smoothstep, sqrt, vec2, vec3 }
import ./floor
import ./lattice { Atom }
import ./palette
import ./world { World }

const packed_radius: F32 = 0.485
const shrunk_radius: F32 = 0.27
const halo_radius: F32 = 2
const flying_color = shading.srgb(0x7fb2ff)

// `shine` is 0.0 in the bulk, and rises to 1.0 as an atom loses neighbors.
pub data Ball { at: Vec2, radius: F32, color: Rgb, shine: F32, glow: F32, is_flying: Bool }

// The balls are packed so that they touch, unless they're shrunk to show the bonds between them.
pub fn of(world: World, shows_bonds: Bool) -> List<Ball> {
  radius = if shows_bonds { shrunk_radius } else { packed_radius }
  List.filled_by(lattice.atom_count, atom => ball_for(world, atom, radius))
}

fn ball_for(world: World, atom: Atom, radius: F32) -> Ball {
  (home, trip) = (world.lattice.homes[atom], world.trips[atom])
  neighbors = world.lattice.neighbors(home)
  warmth = floor.warmth_of(world.heat.kelvins[home])
  Ball {
    at: if warmth > 0 {
      trip.position() + shiver(atom, world.seconds()) * (warmth * 0.06)
    } else {
      trip.position()
    },
    radius: radius * (1 + trip.height() * 0.25),
    color: palette.color_for(neighbors).mix(flying_color, trip.height() * 0.6),
    shine: sqrt(F32(6 - neighbors) / 6),
    glow: floor.glow_at(world.heat, home),
    is_flying: trip.is_flying(),
  }
}

// Each atom has a rhythm of its own, so that they don't all move together.
fn shiver(atom: Int, seconds: F64) -> Vec2 {
  phase = F64(atom) * 2.4 + seconds * F64(17 + atom % 11)
  vec2(F32(phase.sin()), F32((phase * 1.37).cos()))
}

pub fn Ball.quad(self) -> Quad { Quad.square(@at, @radius + 0.15) }

// A lamp at the top left lights the ball, and the hot floor lights its rim. `blur` is the width of
// a pixel.
pub fn Ball.color_at(self, point: Vec2, blur: F32) -> Rgba {
  offset = (point - @at) / @radius
  normal = Vec3.of(offset, sqrt(saturate(1 - offset.length_squared())))
  facing = saturate(normal.dot(vec3(-0.37, -0.46, 0.81)))
  glint = saturate(normal.dot(vec3(-0.3, -0.37, 0.879))).powi(36) * (0.1 + @shine * 0.55)
  shade = (0.22 + facing * facing * 0.9) * (1 - saturate(@glow) * (1 - @shine) * 0.5)
  lit = @color * shade + shading.gray(glint)
  rim = floor.ember(@glow) * ((1 - normal.z).powi(2) * 0.8 + 0.05) * (1 - @shine * 0.8)
  (lit + rim).with_alpha(smoothstep(@radius + blur / 2, @radius - blur / 2, (point - @at).length()))
}

pub fn Ball.halo_quad(self) -> Quad { Quad.square(@at, halo_radius) }

pub fn Ball.halo_at(self, point: Vec2) -> Rgba {
  @color.with_alpha(smoothstep(halo_radius, 0, (point - @at).length()).powi(3) * @shine * 0.04)
}

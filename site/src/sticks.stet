// A bond as it's drawn, when the atoms are shrunk to show them.
import shading { Quad, Rgb, Rgba, Vec2, saturate, smoothstep }
import ./balls { Ball }
import ./dish
import ./lattice { Lattice }
import ./plane

const radius: F32 = 0.075

pub data Stick { from: Vec2, to: Vec2, from_color: Rgb, to_color: Rgb }

// `atoms` has a ball for each atom, in order. A bond isn't drawn until both its atoms have arrived.
pub fn of(lattice: Lattice, atoms: [Ball]) -> List<Stick> {
  var sticks = List<Stick>()
  for atom, home in lattice.homes {
    for direction in 0..3 {
      other = lattice.occupants[dish.neighbor(home, direction)] else continue
      (a, b) = (atoms[atom], atoms[other])
      if (a.at - b.at).length() > 1.4 { continue }
      sticks.push(Stick { from: a.at, to: b.at, from_color: a.color, to_color: b.color })
    }
  }

  sticks
}

pub fn Stick.quad(self) -> Quad { Quad.stroke(@from, @to, radius * 3) }

// `blur` is the width of a pixel.
pub fn Stick.color_at(self, point: Vec2, blur: F32) -> Rgba {
  off_center = plane.distance_to_line(point, @from, @to)
  color = @from_color.mix(@to_color, smoothstep(0.3, 0.7, (point - @from).length()))
  roundness = 1 - saturate(off_center / radius).powi(2) * 0.6
  (color * roundness).with_alpha(smoothstep(radius + blur / 2, radius - blur / 2, off_center))
}

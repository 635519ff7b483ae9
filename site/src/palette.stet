// The colors of the atoms, which the picture and the page's legend share.
import shading { Rgb, srgb }
import ./lattice { Neighbors }

// The bulk is a dim blue, and an atom gets warmer and brighter with each neighbor that it loses.
pub const hexes: [u32; 7] = [0xffffff, 0xff6fd8, 0xff7a45, 0xffd84d, 0x5ff0d2, 0x4da3ff, 0x303f7d]

const colors: List<Rgb> = hexes.map(hex => srgb(hex))

pub fn color_for(neighbors: Neighbors) -> Rgb { colors[neighbors] }

// The colors of the atoms, which the picture and the page's legend share.
import shading { Rgb, srgb }
import ./lattice { Neighbors }

// The bulk is a dim blue, and an atom gets warmer and brighter with each neighbor that it loses.
pub const hexes: [u32; 7] = [0xffffff, 0xf28cff, 0xff5d8f, 0xff9440, 0xf5dc55, 0x3fd6c0, 0x2f4a85]

const colors: List<Rgb> = hexes.map(hex => srgb(hex))

pub fn color_for(neighbors: Neighbors) -> Rgb { colors[neighbors] }

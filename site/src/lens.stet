// The page's view of the dish, and the ways to move it.
import extra/gestures
import ./bench
import ./lattice { Lattice }
import ./viewport { Viewport }

pub var shown = Viewport()

pub fn resize(width: F64, height: F64) { @shown.resize(width, height) }

pub fn move_view(motion: gestures.Motion) {
  bench.end_tour()
  @shown.follow(motion)
}

pub fn zoom_by(scale: F64) {
  bench.end_tour()
  @shown.zoom_by(scale)
}

pub fn turn_wheel(event: PointerEvent) {
  claim never uses Lattice.move

  move_view(gestures.wheel(event, always_zooms: true))
}

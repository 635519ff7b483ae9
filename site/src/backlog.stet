// The tool's work, on its way to the crystal. Nobody can know whether a finger that lands is the
// first of two, so its work is held back until that's clear, and is then either done or dropped.
import ./heat { Flame }
import ./tools { Stroke, Tool }

// A second finger that lands within this long of the first makes the whole touch a pinch.
const pinch_ms = 250.0

pub data Work { tool: Tool, stroke: Stroke }

// `landed` is when a finger landed, for as long as its work is held back. Strokes take no time, so
// they catch up all at once. Warming does, so there's a flame for each step, and they burn in turn.
pub type Backlog {
  landed: F64? = none,
  strokes: List<Work> = [],
  flames: List<Flame> = [],
  earlier_flames: List<Flame> = [],  // These are left from presses that have ended.
}

pub fn Backlog.new() -> Backlog { Backlog {} }

// A finger has landed, with no other down.
pub fn Backlog.hold(edit self, now: F64) { @landed = now }

pub fn Backlog.add_stroke(edit self, work: Work) { @strokes.push(work) }

pub fn Backlog.add_flame(edit self, flame: Flame) { @flames.push(flame) }

pub fn Backlog.pass_time(edit self, now: F64) {
  if @landed is some(time) and now - time > pinch_ms { @landed = none }
}

// The press has ended, so all of its work is due.
pub fn Backlog.finish(edit self) {
  @landed = none
  @earlier_flames.append(replace(edit @flames, []))
}

// A second finger has landed. That ends the press, and if it came soon enough, drops its work.
pub fn Backlog.interrupt(edit self, now: F64) {
  spec is_late = if old @landed is some(time) { now - time > 250.0 } else { true }
  claim @landed is none and @flames.is_empty()
  claim identical(@strokes, if is_late { old @strokes } else { [] })
  claim identical(@earlier_flames, old @earlier_flames + if is_late { old @flames } else { [] })

  @pass_time(now)
  if @landed is not none { (@strokes, @flames) = ([], []) }
  @finish()
}

// Drops the present press's work. What's left of an earlier one's warming still burns.
pub fn Backlog.cancel(edit self) { self = Backlog { earlier_flames: @earlier_flames } }

pub fn Backlog.take_strokes(edit self) -> List<Work> {
  if @landed is none { replace(edit @strokes, []) } else { [] }
}

// The flame for this step. The present press goes first, so that the mouse never has to wait.
pub fn Backlog.take_flame(edit self) -> Flame? {
  if @landed is none and not @flames.is_empty() { return @flames.remove(0) }
  if @earlier_flames.is_empty() { none } else { @earlier_flames.remove(0) }
}

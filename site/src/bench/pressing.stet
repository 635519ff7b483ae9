// The life of a press. `begin_press` starts it, its work goes through the backlog to the lab, and
// `end_press` alone ends it.
//
// A press is under way for just as long as `is_pressed` is true. Its pointer may stay down for
// longer, as after Undo, and only the Hand knows of that. `lab.press` is just Undo's record of what
// the press has moved, so a press that has only warmed has none.
part of bench

var is_pressed = false
var backlog = Backlog()

// Undo knows of a press for just as long as it's held, from when its tool is any but Warm.
tested claim if @is_pressed { @tool == :warm or @lab.press is not none } else { @lab.press is none }

// `landed` is when a finger landed, if it's a finger's press. Its work then waits, to see whether a
// second one is coming.
pub fn begin_press(point: Vec2, landed: F64?) {
  settings.stop_roaming()

  // A browser may never report that the last press was let go, as with Space while ⌘ is down.
  end_press(:let_go)
  @pointer = point

  // A press that's made during a run isn't taken up when the run ends.
  if @is_running { return }
  @is_pressed = true
  @lab.begin_press(@tool)
  if landed is some(time) { @backlog.hold(time) }
  add_stroke(point, point)
}

type Ending = let_go | view_moving(since: F64) | run_starting | undone | crystal_replaced

// Each ending says what becomes of the work that's still waiting. A finger's warming outlasts its
// press, so there may be some of that even with no press to end.
fn end_press(ending: Ending) {
  @is_pressed = false
  match ending {
    // It's all due, though warming still takes its time.
    :let_go => @backlog.finish()

    // It's dropped if this makes the touch a pinch, and is otherwise due.
    :view_moving(since) => @backlog.interrupt(since)

    // It's all done now, even the warming.
    :run_starting => {
      @backlog.finish()
      apply_due_strokes()
      while @backlog.take_flame() is some(flame) {
        @lab.step(settings.oven, flame, settings.pace.ticks)
      }
    }

    // It's dropped, and the work that's been done is taken back.
    :undone => {
      @backlog.cancel()
      @lab.undo()
    }

    // It's dropped, along with any warming that's left from earlier presses.
    :crystal_replaced => @backlog = Backlog()
  }

  apply_due_strokes()
  @lab.end_press()
}

pub fn release() { end_press(:let_go) }

// The canvas keeps a pointer until it's let go, so one that leaves has no work waiting.
pub fn leave() {
  @pointer = none
  end_press(:let_go)
}

// A second finger or another button has gone down, to move the view.
pub fn interrupt(now: F64) {
  @pointer = none
  end_press(:view_moving(now))
}

// A press that has only warmed goes on, and the one before it is taken back.
pub fn undo() {
  if @lab.press is none { @lab.undo() } else { end_press(:undone) }
}

// A press goes on with the new tool. If it has only warmed so far, Undo's record of it begins here.
pub fn pick(choice: Tool) {
  if @is_running { return }
  @tool = choice
  if @is_pressed { @lab.begin_press(choice) }
}

pub fn move(from: Vec2, to: Vec2) {
  if @is_pressed and @tool.timing == :drag { add_stroke(from, to) }
  @pointer = to
}

// Warm and Pepper work at each step.
fn hold_tool() {
  if @is_pressed and @tool.timing == :hold and @pointer is some(at) {
    if @tool == :warm { @backlog.add_flame(flame_at(at)) } else { add_stroke(at, at) }
  }
}

pub fn pass_time(now: F64) {
  @backlog.pass_time(now)
  apply_due_strokes()
}

fn add_stroke(from: Vec2, to: Vec2) {
  @backlog.add_stroke(Work { tool: @tool, stroke: Stroke { from, to, radius: @radius } })
  apply_due_strokes()
}

fn apply_due_strokes() {
  for work in @backlog.take_strokes() { @lab.apply(work.tool, work.stroke) }
}

// The row under the dish: the tools, Undo and the zoom buttons.
import icons { Icon }
import extra/zoomable/buttons
import ./bench
import ./lens
import ./pointers
import ./tools { Tool }
import ./viewport

pub view Toolbar() {
  <div class="toolbar">
    <div class="choices" role="group" aria-label="Tool">
      for tool in Tool.all {
        <button
          class="ghost"
          aria-pressed={tool == bench.tool}
          disabled={bench.is_running}
          on.click={bench.pick(tool)}
        >
          <ToolIcon tool={tool}/>
          {tool.title}
        </button>
      }
    </div>
    <UndoButton/>
    <ZoomButtons/>
    <p id="tool-hint">
      if bench.is_running {
        "A run locks the tools, flame, oven and recipe."
      } else if bench.tool == :build {
        <BuildHint/>
      } else {
        {bench.tool.hint}
      }
    </p>
  </div>
}

// While the dish is held, Undo acts as soon as it's pressed. A click would come after the dish had
// lost the focus and let go of Space, and a second finger's tap makes none. If one does follow, it
// mustn't undo again. The dish keeps the focus, or else a Space that's held would press this too.
view UndoButton() {
  var has_undone = false

  fn press(event: PointerEvent) {
    @has_undone = pointers.is_any_down and event.button == 0
    if @has_undone { bench.undo() }
  }

  fn click(event: PointerEvent) {
    is_by_key = event.click_count == 0
    if is_by_key or not @has_undone { bench.undo() }
  }

  // A button that's disabled outright would drop the focus as soon as it was pressed.
  <button
    class="undo"
    aria-disabled={not bench.can_undo}
    on.pointerdown={press(event)}
    on.mousedown={if @has_undone { event.prevent_default() }}
    on.click={click(event)}
  >
    <Icon name={icons.undo_2}/>"Undo"
  </button>
}

view ZoomButtons() {
  live scale = lens.shown.zoom.scale

  <div class="zoom">
    <buttons.Buttons
      can_zoom_in={@scale < viewport.most_zoom}
      can_zoom_out={@scale > 1.0}
      on.zoom={lens.zoom_by(value)}
    />
  </div>
}

// Both wordings are short, since a second line would resize the dish in the middle of a drag.
view BuildHint() {
  live count = bench.lab.world.bed.spares(bench.lab.world.lattice).size

  if @count == 0 {
    <strong id="spare">"The bed is empty."</strong>
    " Carve some more atoms to draw with."
  } else {
    "{Tool.build.hint} "
    <strong id="spare">"{@count.with_noun("spare atom", "spare atoms")}."</strong>
  }
}

view ToolIcon(tool: Tool) {
  match tool {
    :warm => <Icon name={icons.flame}/>
    :scratch => <Icon name={icons.slash}/>
    :punch => <Icon name={icons.circle_dot}/>
    :carve => <Icon name={icons.slice}/>
    :pepper => <Icon name={icons.spray_can}/>
    :build => <Icon name={icons.pencil}/>
  }
}

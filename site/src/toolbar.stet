// The row of tools under the dish.
import icons { Icon }
import ./bench
import ./tools { Tool }

pub view Toolbar() {
  <div class="toolbar">
    <div class="choices" role="group" aria-label="Tool">
      for tool in Tool.all {
        <button class="ghost" aria-pressed={tool == bench.tool} on.click={bench.pick(tool)}>
          <ToolIcon tool={tool}/>
          {tool.title}
        </button>
      }
    </div>
    <p id="tool-hint">{bench.tool.hint}</p>
  </div>
}

view ToolIcon(tool: Tool) {
  match tool {
    :warm => <Icon name={icons.flame}/>
    :scratch => <Icon name={icons.slash}/>
    :punch => <Icon name={icons.circle_dot}/>
    :carve => <Icon name={icons.slice}/>
    :pepper => <Icon name={icons.spray_can}/>
    :build => <Icon name={icons.pencil}/>
  }
}

// The tools that work on the sheets.
import icons { Icon }
import ../commands
import ../rules/gesture { Tool }
import ../studio

pub view Toolbar() {
  <div class="tools" role="group" aria-label="Tools">
    for tool in Tool.all {
      <button
        class="ghost"
        data-tip={tool.label}
        data-tip-keys={commands.key_for(tool).upper_ascii()}
        aria-pressed={studio.tool == tool}
        on.click={studio.choose_tool(tool)}
      >
        match tool {
          :move => <Icon name={icons.mouse_pointer_2}/>
          :bend => <Icon name={icons.spline}/>
          :redraw => <Icon name={icons.pencil}/>
          :shape => <Icon name={icons.lasso}/>
          :oval => <Icon name={icons.circle}/>
          :line => <Icon name={icons.signature}/>
        }
        {tool.label}
      </button>
    }
    <label data-tip="Move or resize a part without those that it carries">
      <input
        type="checkbox"
        role="switch"
        checked={studio.moves_alone}
        on.change={studio.set_moves_alone(checked)}
      />
      "Move alone"
    </label>
  </div>
}

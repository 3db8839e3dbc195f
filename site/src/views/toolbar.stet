// The tools that work on the sheets.
import icons { Icon }
import ../choices
import ../commands
import ../rules/gesture { Tool }

pub view Toolbar() {
  <div class="tools" role="group" aria-label="Tools">
    for tool in Tool.all {
      <button
        class="ghost"
        data-tip={tool.label}
        data-tip-keys={commands.key_for(tool).upper_ascii()}
        aria-pressed={choices.tool == tool}
        on.click={choices.choose_tool(tool)}
      >
        match tool {
          :move => <Icon name={icons.mouse_pointer_2}/>
          :bend => <Icon name={icons.spline}/>
          :redraw => <Icon name={icons.pencil}/>
          :shape => <Icon name={icons.lasso}/>
          :oval => <Icon name={icons.circle}/>
          :line => <Icon name={icons.signature}/>
        }
        {tool.label}
      </button>
    }
    <label data-tip="Move or resize a part without those that it carries">
      <input
        type="checkbox"
        role="switch"
        checked={choices.moves_alone}
        on.change={choices.set_moves_alone(checked)}
      />
      "Move alone"
    </label>
  </div>
}

// The buttons that choose what the hand does.
import icons { Icon }
import ./keyboard
import ./session
import ./tool { Tool }

pub view Toolbar() {
  <div class="tools" role="group" aria-label="Tool">
    for tool in Tool.all {
      <button
        class="plain"
        data-tip={tool.label}
        data-tip-keys={keyboard.key_of(tool)}
        aria-pressed={session.tool == tool}
        on.click={session.choose_tool(tool)}
      >
        match tool {
          :pinch => <Icon name={icons.line_squiggle}/>
          :fray => <Icon name={icons.brush_cleaning}/>
          :part => <Icon name={icons.unfold_horizontal}/>
          :smooth => <Icon name={icons.hand}/>
          :darn => <Icon name={icons.spool}/>
        }
        <span class="tool-name">{tool.label}</span>
      </button>
    }
  </div>
}

import icons { Icon }

import ./commands { Command }
import ./pen
import ./walk

pub view Toolbar() {
  <div class="toolbar" role="group" aria-label="Tools">
    <Tool command={:add_pole}><span class="pole"><Icon name={icons.x}/></span></Tool>
    <Tool command={:add_zero}><span class="zero"><Icon name={icons.circle}/></span></Tool>
    <Tool command={:draw} aria-pressed={pen.is_on}><Icon name={icons.pencil}/></Tool>
    <Tool command={:reverse}><Icon name={icons.arrow_left_right}/></Tool>
    <Tool command={:walk} aria-pressed={walk.is_walking}><Icon name={icons.footprints}/></Tool>
    <div class="history">
      <IconTool command={:undo}><Icon name={icons.undo_2}/></IconTool>
      <IconTool command={:redo}><Icon name={icons.redo_2}/></IconTool>
    </div>
  </div>
}

view Tool(command: Command, children: view(), ...button) {
  <button ... disabled={not commands.is_available(command)} on.click={commands.run(command)}>
    children()
    {command.label}
  </button>
}

view IconTool(command: Command, children: view()) {
  <button
    class="ghost icon"
    aria-label={command.label}
    data-tip={command.label}
    disabled={not commands.is_available(command)}
    on.click={commands.run(command)}
  >
    children()
  </button>
}

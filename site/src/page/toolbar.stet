// The buttons along the bottom.
import icons { Icon }
import ./session { Tool }

pub view Toolbar() {
  <div class="toolbar">
    <div class="tools" role="group" aria-label="Tools">
      <ToolButton tool={:dig}><Icon name={icons.pickaxe}/></ToolButton>
      <ToolButton tool={:prop}><Icon name={icons.utility_pole}/></ToolButton>
      <ToolButton tool={:scoop}><Icon name={icons.shovel}/></ToolButton>
      <ToolButton tool={:pour}><Icon name={icons.paint_bucket}/></ToolButton>
    </div>
    <div class="tools">
      <IconButton
        label="Undo"
        disabled={not session.history.can_undo()}
        on.click={session.take_back()}
      >
        <Icon name={icons.undo_2}/>
      </IconButton>
      <IconButton label="Start over" on.click={session.start_over()}>
        <Icon name={icons.rotate_ccw}/>
      </IconButton>
    </div>
  </div>
}

view ToolButton(tool: Tool, children: view()) {
  <button
    class="ghost"
    aria-label={tool.label}
    aria-pressed={session.tool == tool}
    data-tip={tool.hint}
    on.click={session.choose(tool)}
  >
    children()
    {tool.label}
    if tool == :prop { <span class="count">"{session.work.spare_props}"</span> }
  </button>
}

view IconButton(label: Str, children: view(), ...button) {
  <button class="ghost icon" aria-label={label} data-tip={label} ...>children()</button>
}

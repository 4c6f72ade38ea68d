// The buttons along the bottom.
import icons { Icon }
import ../game/hint
import ./commands { Action, perform }
import ./session { Tool }
import ./sound
import ./sums
import ./watch

pub view Toolbar() {
  <div class="toolbar">
    <div class="tools" role="group" aria-label="Tools">
      <ToolButton does={:dig} tool={:dig}><Icon name={icons.pickaxe}/></ToolButton>
      <ToolButton does={:prop} tool={:prop}><Icon name={icons.utility_pole}/></ToolButton>
      <ToolButton does={:scoop} tool={:scoop}><Icon name={icons.shovel}/></ToolButton>
      <ToolButton does={:pour} tool={:pour}><Icon name={icons.paint_bucket}/></ToolButton>
      <button
        class="ghost errand"
        disabled={not session.work.can_go_on()}
        data-tip="Send her on her errand again, even past a warning."
        data-tip-keys={Action.go_on.keys}
        on.click={perform(:go_on)}
      >
        "Go on"
      </button>
      <button
        class="ghost errand hint"
        disabled={not hint.is_offered(session.work)}
        data-tip={
          if sums.chalked is none {
            "Chalk the best prop for her warning."
          } else {
            "Set the chalked prop."
          }
        }
        data-tip-keys={Action.hint.keys}
        on.click={perform(:hint)}
      >
        if sums.chalked is none { "Hint" } else { "Set it" }
      </button>
    </div>
    <div class="tools">
      <button
        class="ghost"
        aria-pressed={watch.is_on}
        data-tip="Let her dig by herself."
        on.click={perform(:watch)}
      >
        <Icon name={icons.eye}/>
        "Watch"
      </button>
      <IconButton does={:undo} disabled={not commands.can_undo}>
        <Icon name={icons.undo_2}/>
      </IconButton>
      <IconButton does={:start_over}><Icon name={icons.rotate_ccw}/></IconButton>
      <IconButton does={:sound} aria-pressed={sound.is_on}>
        <Icon name={icons.volume_2}/>
      </IconButton>
      <IconButton does={:help}><Icon name={icons.info}/></IconButton>
      <button
        class={if session.work.stage == :finished { "primary" } else { "ghost" }}
        on.click={perform(:next_bank)}
      >
        "Next bank"
        <Icon name={icons.chevron_right}/>
      </button>
    </div>
  </div>
}

view ToolButton(does: Action, tool: Tool, children: view()) {
  <button
    class="ghost"
    aria-label={does.label}
    aria-pressed={session.tool == tool and not watch.is_on}
    data-tip={tool.hint}
    data-tip-keys={does.keys}
    on.click={perform(does)}
  >
    children()
    {does.label}
    if tool == :prop { <span class="count">"{session.work.spare_props}"</span> }
  </button>
}

view IconButton(does: Action, children: view(), ...button) {
  <button
    class="ghost icon"
    aria-label={does.label}
    data-tip={does.label}
    on.click={perform(does)}
    ...
  >
    children()
  </button>
}

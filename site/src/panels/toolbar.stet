// The tools, along the bottom of the window.
import icons { Icon }
import widgets/menus
import ../asking
import ../controls
import ../notices
import ../stories { Story }
import ../tools { Tool }
import ./inquiry_strip { InquiryStrip }

pub view Toolbar(can_undo: Bool) {
  <footer>
    if asking.stand_in is some(rerun) {
      <InquiryStrip suspect={rerun.suspect.name}/>
    } else {
      <HintOrNotice/>
    }
    <div class="panel tools" role="group" aria-label="Tools">
      for tool in Tool.all {
        <button
          class="ghost tool-{tool.name}"
          aria-pressed={controls.tool == tool}
          disabled={asking.is_open}
          on.click={controls.choose(tool)}
        >
          <ToolIcon tool={tool}/>
          {tool.label}
        </button>
      }
      <button
        class="ghost"
        disabled={not can_undo or asking.is_open}
        on.click={controls.give(:undo)}
      >
        <Icon name={icons.undo_2}/>"Undo"
      </button>
      <button class="ghost" on.click={controls.ask()}>
        <Icon name={icons.search}/>"Who took it?"
      </button>
      <menus.Menu class="ghost">
        view label() {
          <Icon name={icons.rotate_ccw}/>
          "Start over"
        }
        for story in Story.all {
          <menus.MenuItem on.click={controls.start_over(story)}>{story.label}</menus.MenuItem>
        }
      </menus.Menu>
      <button class="ghost" on.click={controls.show_help(true)}>
        <Icon name={icons.life_buoy}/>"Help"
      </button>
    </div>
  </footer>
}

// Each notice is a new element, so that a screen reader hears one that's repeated.
view HintOrNotice() {
  <div>
    if notices.latest is none { <p class="hint">{tools.hint(controls.tool)}</p> }
    <div role="alert">
      if notices.latest is some(notice) { <p class="notice" key={notices.count}>{notice}</p> }
    </div>
  </div>
}

view ToolIcon(tool: Tool) {
  match tool {
    :wall => <Icon name={icons.brick_wall}/>
    :barrier => <Icon name={icons.shield}/>
    :pink | :violet | :orange => <span class="load"><Icon name={icons.truck}/></span>
    :remove => <Icon name={icons.pickaxe}/>
  }
}

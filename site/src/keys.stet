// The keyboard's shortcuts.
import widgets/shortcuts { Command }
import ./asking
import ./controls
import ./tools { Tool }

pub type Action = choose(Tool) | undo | pause | hurry | storm | ghost | ask | cancel | help

pub const commands: List<Command<Action>> = tool_commands() + [
  Command { id: Action.undo, label: "Undo", keys: "z" },
  Command { id: Action.undo, label: "Undo", keys: "mod+z" },
  Command { id: Action.pause, label: "Pause or play", keys: "p" },
  Command { id: Action.hurry, label: "Faster or slower", keys: "f" },
  Command { id: Action.storm, label: "Call up a storm", keys: "s" },
  Command { id: Action.ghost, label: "Show or hide the ghost", keys: "g" },
  Command { id: Action.ask, label: "Who took it?", keys: "w" },
  Command { id: Action.cancel, label: "Cancel a drag, or close the inquiry", keys: "escape" },
  Command { id: Action.help, label: "Help", keys: "?" },
]

fn tool_commands() -> List<Command<Action>> {
  Tool.all.map(tool => Command {
    id: Action.choose(tool),
    label: tool.label,
    keys: "{Int(tool) + 1}",
  })
}

var listener = shortcuts.Listener()

pub fn press(event: KeyEvent) {
  chosen = @listener.press(event, commands) else return
  if event.repeat { return }
  match chosen {
    :choose(tool) => controls.choose(tool)
    :undo => controls.give(:undo)
    :pause => controls.set_pace(if controls.pace == :paused { :steady } else { :paused })
    :hurry => controls.set_pace(if controls.pace == :fast { :steady } else { :fast })
    :storm => controls.give(:start_storm)
    :ghost => controls.show_ghost(not controls.shows_ghost)
    :ask => controls.ask()
    :cancel => if asking.is_open { asking.close() } else { controls.put_down() }
    :help => controls.show_help(true)
  }
}

// The keys. One list feeds both the keyboard and the help.
import widgets/shortcuts { Command }
import ./arrows
import ./stage
import ./steering
import ./tool { Tool }

pub type Action = choose(Tool) | use_tool | raid | leave | pause | zoom_in | zoom_out | help

pub live commands: List<Command<Action>> = Tool.all.map(tool => Command {
  id: Action.choose(tool),
  label: tool.label,
  keys: "{Int(tool) + 1}",
})
  + [
    Command { id: Action.use_tool, label: "Use the tool at the aim, or beside the fox", keys: "e" },
    Command { id: Action.raid, label: "Start a raid", keys: "r" },
    Command { id: Action.leave, label: "Leave the raid", keys: "l" },
    Command { id: Action.pause, label: "Pause or play", keys: "p" },
    Command { id: Action.zoom_in, label: "Zoom in", keys: "plus" },
    Command { id: Action.zoom_out, label: "Zoom out", keys: "-" },
    Command { id: Action.help, label: "How it works", keys: "?" },
  ]

pub var shows_help = false
var listener = shortcuts.Listener()

pub fn set_help(is_shown: Bool) {
  @shows_help = is_shown
  arrows.release()
}

pub fn key_down(event: KeyEvent) {
  arrows.hold(event, is_down: true)

  // The listener would take a + that's typed with Shift for another key.
  typed = KeyEvent { ..event, shift: event.shift and event.key != "+" }
  chosen = @listener.press(typed, @commands) else return
  if event.repeat { return }
  match chosen {
    :choose(tool) => stage.choose(tool)
    :use_tool => stage.use_tool(arrows.aimed_at())
    :raid => stage.start_raid()
    :leave => stage.leave_raid()
    :pause => stage.toggle_pause()
    :zoom_in => steering.zoom_by(2)
    :zoom_out => steering.zoom_by(0.5)
    :help => set_help(true)
  }
}

// The keyboard's shortcuts.
import widgets/shortcuts { Command }
import ./bench
import ./settings
import ./tools { Tool }

pub type Action = pick(Tool) | undo | pause | show_bonds | start_over

pub const all: List<Command<Action>> = Tool.all.map(tool => Command {
  id: Action.pick(tool),
  label: tool.title,
  keys: "{Int(tool) + 1}",
})
  + [
    Command { id: Action.undo, label: "Undo", keys: "mod+z" },
    Command { id: Action.pause, label: "Pause or go on", keys: "p" },
    Command { id: Action.show_bonds, label: "Show or hide the bonds", keys: "b" },
    Command { id: Action.start_over, label: "Start this specimen over", keys: "r" },
  ]

var listener = shortcuts.Listener()

pub fn press(event: KeyEvent) {
  bench.end_tour()
  command = @listener.press(event, all) else return
  match command {
    :pick(tool) => bench.pick(tool)
    :undo => if not event.repeat { bench.undo() }
    :pause => settings.toggle_pause()
    :show_bonds => settings.toggle_bonds()
    :start_over => bench.choose(bench.lab.world.specimen)
  }
}

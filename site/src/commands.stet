// The keyboard's shortcuts.
import widgets/shortcuts
import ./drill
import ./rules/fleet { Vessel }
import ./screens
import ./views/study

pub type Command = choose(Vessel) | help

pub live all = Vessel.all.map(vessel => choosing(vessel))
  + [shortcuts.Command { id: Command.help, label: "How it works", keys: "?" }]

var listener = shortcuts.Listener()

fn choosing(vessel: Vessel) -> shortcuts.Command<Command> {
  shortcuts.Command { id: Command.choose(vessel), label: vessel.label, keys: "{Int(vessel) + 1}" }
}

pub fn press(event: KeyEvent) {
  match @listener.press(event, @all) {
    some(:choose(vessel)) => choose(vessel)
    some(:help) => screens.show_help(true)
    none => {}
  }
}

// The model gets the focus, so that the arrow keys and Enter finish the answer.
fn choose(vessel: Vessel) {
  match screens.current {
    :drill if drill.current.stage == :night => drill.name(vessel)
    :study => study.choose(vessel)
    else => return
  }

  Window.focus("turntable")
}

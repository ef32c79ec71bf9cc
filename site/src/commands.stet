// The keyboard's shortcuts.
import widgets/shortcuts
import ./drill
import ./rules/fleet { Vessel }
import ./rules/steering { Action }
import ./screens
import ./views/study

pub type Command = choose(Vessel) | steer(Action) | hint | help

pub live all = Vessel.all.map(vessel => choosing(vessel))
  + [steering_by(:give_way, "g"), steering_by(:stand_on, "s"), steering_by(:both_turn, "b")]
  + [shortcuts.Command { id: Command.hint, label: "Hint", keys: "h" }]
  + [shortcuts.Command { id: Command.help, label: "How it works", keys: "?" }]

var listener = shortcuts.Listener()

fn choosing(vessel: Vessel) -> shortcuts.Command<Command> {
  shortcuts.Command { id: Command.choose(vessel), label: vessel.label, keys: "{Int(vessel) + 1}" }
}

fn steering_by(action: Action, keys: shortcuts.Keys) -> shortcuts.Command<Command> {
  shortcuts.Command { id: Command.steer(action), label: action.label, keys }
}

pub fn press(event: KeyEvent) {
  match @listener.press(event, @all) {
    some(:choose(vessel)) => choose(vessel)
    some(:steer(action)) => steer(action)
    some(:hint) => take_hint()
    some(:help) => screens.show_help(true)
    none => {}
  }
}

// The model gets the focus, so that the arrow keys and Enter finish the answer.
fn choose(vessel: Vessel) {
  match screens.current {
    :drill if drill.current.stage == :night and not drill.current.is_crossed_out(vessel) =>
      drill.name(vessel)
    :study => study.choose(vessel)
    else => return
  }

  Window.focus("turntable")
}

fn take_hint() {
  if screens.current != :drill or not drill.current.can_hint() { return }
  drill.take_hint()
  Window.focus("turntable")
}

fn steer(action: Action) {
  if screens.current != :drill or drill.current.stage != :night or drill.meeting is none { return }
  drill.steer(action)
  Window.focus("turntable")
}

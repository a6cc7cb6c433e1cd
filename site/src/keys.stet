// The keyboard's way to play.
import widgets/shortcuts { Command }

import ./planning
import ./turns

pub type Order = follow(slot: Int) | rest | go | back | clear | suggest

pub const commands: List<Command<Order>> = [
  Command { id: :follow(0), label: "Plan the left segment", keys: "1" },
  Command { id: :follow(1), label: "Plan the middle segment", keys: "2" },
  Command { id: :follow(2), label: "Plan the right segment", keys: "3" },
  Command { id: :rest, label: "Plan a rest", keys: "r" },
  Command { id: :go, label: "Take the first step", keys: "g" },
  Command { id: :suggest, label: "Suggest a route", keys: "s" },
  Command { id: :back, label: "Drop the last step", keys: "backspace" },
  Command { id: :clear, label: "Clear the plan", keys: "escape" },
]

var listener = shortcuts.Listener()

pub fn is_command(event: KeyEvent) -> Bool {
  commands.any(command => shortcuts.keys_of(event) == command.keys)
}

pub fn press(event: KeyEvent) {
  order = @listener.press(event, commands) else return

  // A held key would go on to act on the next turn, or on the page behind a dialog that it closed.
  if event.repeat { return }

  snail = planning.plan.snail
  match order {
    :follow(slot) => if snail.landing(snail.shell.marked()[slot], planning.plan.rival)
        is some(tile) {
      planning.plan_step(tile)
    }
    :rest => planning.plan_step(snail.tile)
    :go => turns.go()
    :back => planning.drop_last_step()
    :clear => planning.keep_steps(0)
    :suggest => planning.suggest()
  }
}

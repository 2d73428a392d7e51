// Playing with the keyboard.
import widgets/shortcuts { Command }
import ./aim
import ./dragging
import ./foresight
import ./hinting
import ./physics/air { BubbleSize }
import ./physics/geometry { Point, point }
import ./session
import ./space

pub type Action =
  | turn(Int)
  | resize(Int)
  | blow
  | undo
  | start_over
  | hint
  | look_ahead
  | deep_breath
  | next_thorn
  | nudge(Point)

const main_commands: List<Command<Action>> = [
  Command { id: :turn(-1), label: "Move the wand counterclockwise", keys: "left" },
  Command { id: :turn(1), label: "Move the wand clockwise", keys: "right" },
  Command { id: :resize(1), label: "A larger bubble", keys: "up" },
  Command { id: :resize(-1), label: "A smaller bubble", keys: "down" },
  Command { id: :blow, label: "Blow", keys: "space" },
  Command { id: :undo, label: "Undo", keys: "z" },
  Command { id: :start_over, label: "Start over", keys: "r" },
  Command { id: :hint, label: "Hint", keys: "h" },
  Command { id: :look_ahead, label: "Look ahead", keys: "l" },
]

const puzzle_commands: List<Command<Action>> = [
  Command { id: :deep_breath, label: "Deep breath", keys: "d" },
]

const thorn_commands: List<Command<Action>> = [
  Command { id: :next_thorn, label: "Choose the next thorn", keys: "n" },
  Command { id: :nudge(point(-1.0, 0.0)), label: "Move it left", keys: "shift+left" },
  Command { id: :nudge(point(1.0, 0.0)), label: "Move it right", keys: "shift+right" },
  Command { id: :nudge(point(0.0, -1.0)), label: "Move it up", keys: "shift+up" },
  Command { id: :nudge(point(0.0, 1.0)), label: "Move it down", keys: "shift+down" },
]

pub live commands = if session.is_daydream {
  main_commands + thorn_commands
} else {
  main_commands + puzzle_commands
}

var listener = shortcuts.Listener()

pub fn press(event: KeyEvent) {
  // A Space that's held down mustn't press a button that has taken the focus since, as an ending's
  // does.
  if event.key == " " and event.repeat { return event.prevent_default() }

  // Space belongs to the button that has the focus, if one has.
  if event.key == " " and not event.target_is_self { return }
  if event.key.to_int() is some(digit) and not (event.ctrl or event.meta or event.alt) {
    if BubbleSize.of(digit) is some(puffs) { aim.choose_size(puffs) }
    return space.give_back_to_blow(:press)
  }

  action = @listener.press(event, @commands) else return

  // A key that's held down keeps moving the wand or a thorn, but doesn't spend all the breath.
  if event.repeat and action is not :turn(_) | :nudge(_) { return }
  run(action, event.repeat)

  // If the button took the focus while Space was down, letting go would blow a second bubble.
  if action != :blow { space.give_back_to_blow(:press) }
}

fn run(action: Action, is_repeat: Bool) {
  match action {
    :turn(steps) => aim.turn(steps)
    :resize(change) => aim.resize(change)
    :blow => session.blow()
    :undo => session.take_back()
    :hint => hinting.ask()
    :look_ahead => foresight.toggle()
    :deep_breath => session.take_deep_breath()
    :start_over => session.start_over()
    :next_thorn => dragging.choose_next()
    :nudge(heading) => dragging.nudge(heading, is_repeat)
  }
}

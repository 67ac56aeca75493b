// The keyboard's commands.
import widgets/shortcuts { Command }
import ./game

pub type Order = clockwise | counterclockwise | undo_click | undo_turn | start_over | hint

pub const commands: List<Command<Order>> = [
  Command { id: Order.clockwise, label: "One click clockwise", keys: "right" },
  Command { id: Order.counterclockwise, label: "One click counterclockwise", keys: "left" },
  Command { id: Order.undo_click, label: "Undo a click", keys: "backspace" },
  Command { id: Order.undo_turn, label: "Undo a turn", keys: "z" },
  Command { id: Order.start_over, label: "Start over", keys: "r" },
  Command { id: Order.hint, label: "Ask for a hint", keys: "h" },
]

var listener = shortcuts.Listener()

pub fn press(event: KeyEvent) {
  order = @listener.press(event, commands) else return
  match order {
    :clockwise => game.turn(1)
    :counterclockwise => game.turn(-1)
    :undo_click => game.undo_click()
    :undo_turn => game.undo_turn()
    :start_over => game.start_over()
    :hint => game.ask_for_hint()
  }
}

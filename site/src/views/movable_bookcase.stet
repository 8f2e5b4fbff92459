// A bookcase on the floor plan that can be dragged, or moved by the keys.
import widgets/shortcuts { Command }
import ../rules/bookcase { Bookcase, Direction }
import ../state/furniture
import ../state/gesture
import ../state/planner
import ./bookcase_top { BookcaseTop }
import ./pointing { spot_of }

type Order = nudge(Direction) | turn | flip | measure | remove

const commands = [
  Command { id: Order.nudge(:north), label: "Move north", keys: "up" },
  Command { id: Order.nudge(:east), label: "Move east", keys: "right" },
  Command { id: Order.nudge(:south), label: "Move south", keys: "down" },
  Command { id: Order.nudge(:west), label: "Move west", keys: "left" },
  Command { id: Order.turn, label: "Turn", keys: "t" },
  Command { id: Order.flip, label: "Flip", keys: "f" },
  Command { id: Order.measure, label: "Change its shelves", keys: "enter" },
  Command { id: Order.measure, label: "Change its shelves", keys: "space" },
  Command { id: Order.remove, label: "Remove", keys: "delete" },
  Command { id: Order.remove, label: "Remove", keys: "backspace" },
]

fn carry_out(order: Order) {
  match order {
    :nudge(direction) => furniture.move(direction.dx, direction.dy)
    :turn => furniture.turn()
    :flip => furniture.flip()
    // Tab can't get there, since it selects each bookcase that it passes.
    :measure => Window.focus("bookcase-editor")
    :remove => furniture.remove()
  }
}

pub view MovableBookcase(number: Int, standing: Bookcase) {
  var listener = shortcuts.Listener()
  live is_selected = furniture.selected is some((chosen, _)) and chosen == number
  live held = if @is_selected { furniture.held } else { none }

  // The events that it uses are stopped, or the frame round the plan would pan too. Browsers ignore
  // `touch-action` inside an SVG, so it's `on.touchmove` that keeps a finger from scrolling the
  // page.
  <BookcaseTop
    number={number}
    standing={@held else standing}
    is_refused={
      @held is some(proposed) and planner.current.floor.refusal(number, proposed) is not none
    }
    role="button"
    tabindex="0"
    aria-pressed={@is_selected}
    on.focus={furniture.select(number)}
    on.pointerdown={
      event.stop_propagation()
      if event.button == 0 { furniture.begin_drag(number, event.id, spot_of(event)) }
    }
    on.pointermove={furniture.continue_drag(event.id, spot_of(event))}
    on.pointerup={furniture.end_drag(event.id)}
    on.touchmove.prevent={}
    on.pointercancel={gesture.let_go()}
    on.keydown={
      order = @listener.press(event, commands) else return
      event.stop_propagation()
      furniture.select(number)
      carry_out(order)
    }
  />
}

// The controls that lie over the picture: a handle on the dial, and a button on each side of it.
import browser
import icons { Icon }
import ./attempt { Direction }
import ./game
import ./grip { Grip }
import ./layout { Point }
import ./winding

// Where the dial's center is in the window.
fn center_of(event: PointerEvent) -> Point {
  Point {
    x: event.client_x - event.x + event.width / 2.0,
    y: event.client_y - event.y + event.height / 2.0,
  }
}

fn hand_of(event: PointerEvent) -> Point { Point { x: event.client_x, y: event.client_y } }
fn radius_of(event: PointerEvent) -> F64 { event.width / 2.0 }

fn is_pressed(event: PointerEvent) -> Bool {
  browser.event_of(event.handle)?.as<MouseEvent>()?.buttons != 0
}

pub view DialControls() {
  var grip: Grip? = none

  fn take_hold(event: PointerEvent) {
    if event.button != 0 or @grip is not none { return }
    winding.catch_dial()
    @grip = Grip(event.id, center_of(event), hand_of(event), radius_of(event))
  }

  fn follow(event: PointerEvent) {
    // If a press is taken away before it has moved, this is the only sign of it.
    if not is_pressed(event) { return let_go(event) }
    if edit @grip is some(held) and held.pointer == event.id {
      game.turn(held.move_to(hand_of(event), radius_of(event)))
    }
  }

  fn let_go(event: PointerEvent) {
    if @grip?.pointer == event.id { @grip = none }
  }

  <div
    class="dial-controls"
    style.top="{100.0 * layout.dial_center(game.safe).y / layout.height}%"
    style.--dial-width="{200.0 * layout.dial_radius / layout.width(game.safe)}%"
  >
    <ClickButton direction={:counterclockwise}/>
    <div
      class="handle"
      class.held={@grip is not none}
      on.pointerdown={take_hold(event)}
      on.pointermove={follow(event)}
      on.pointerup={let_go(event)}
      on.pointercancel={let_go(event)}
      on.lostpointercapture={let_go(event)}
    ></div>
    <ClickButton direction={:clockwise}/>
  </div>
}

view ClickButton(direction: Direction) {
  <button aria-label="One click {direction.label}" on.click={game.turn(direction.step)}>
    <Icon name={if direction == :clockwise { icons.rotate_cw } else { icons.rotate_ccw }}/>
  </button>
}

// The controls that lie over the picture: a handle on the dial, and a button on each side of it.
import browser
import icons { Icon }
import ./attempt { Direction }
import ./game
import ./grip { Grip }
import ./layout { Point }
import ./winding

// Where the dial's center is in the window.
fn center_of(event: PointerEvent) -> Point {
  Point {
    x: event.client_x - event.x + event.width / 2.0,
    y: event.client_y - event.y + event.height / 2.0,
  }
}

fn hand_at(event: PointerEvent, center: Point) -> Point {
  radius = event.width / 2.0
  Point { x: (event.client_x - center.x) / radius, y: (event.client_y - center.y) / radius }
}

fn is_pressed(event: PointerEvent) -> Bool {
  browser.event_of(event.handle)?.as<MouseEvent>()?.buttons != 0
}

pub view DialControls() {
  var grip: Grip? = none

  // A drag goes round the dial as it stood when the hand landed, so only the hand can make a click.
  var center = Point {}

  fn take_hold(event: PointerEvent) {
    if event.button != 0 or @grip is not none { return }
    winding.catch_dial()
    @center = center_of(event)
    @grip = Grip(event.id, hand_at(event, @center))
  }

  fn follow(event: PointerEvent) {
    // If a press is taken away before it has moved, this is the only sign of it.
    if not is_pressed(event) { return let_go(event) }
    if edit @grip is some(held) and held.pointer == event.id {
      game.turn(held.move_to(hand_at(event, @center)))
    }
  }

  fn let_go(event: PointerEvent) {
    if @grip?.pointer == event.id { @grip = none }
  }

  <div
    class="dial-controls"
    style.top="{100.0 * layout.dial_center(game.safe).y / layout.height}%"
    style.--dial-width="{200.0 * layout.dial_radius / layout.width(game.safe)}%"
  >
    <ClickButton direction={:counterclockwise}/>
    <div
      class="handle"
      class.held={@grip is not none}
      on.pointerdown={take_hold(event)}
      on.pointermove={follow(event)}
      on.pointerup={let_go(event)}
      on.pointercancel={let_go(event)}
      on.lostpointercapture={let_go(event)}
    ></div>
    <ClickButton direction={:clockwise}/>
  </div>
}

view ClickButton(direction: Direction) {
  <button aria-label="One click {direction.label}" on.click={game.turn(direction.step)}>
    <Icon name={if direction == :clockwise { icons.rotate_cw } else { icons.rotate_ccw }}/>
  </button>
}

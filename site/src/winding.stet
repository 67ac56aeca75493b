// Turns the dial by itself, slowly enough to watch, for a long turn or a run of the plan.
import ./aiming
import ./attempt { Direction, direction_of }
import ./game
import ./planning

const click_time = 65ms
const settling_time = 250ms

// Where the clicks come from. Each leaves it as it's made, so a run can be stopped at any moment.
pub type Course = long_turn(clicks: Int) | plan

fn Course.take_click(edit self) -> Direction? {
  match self {
    :plan => planning.take_click()
    :long_turn(0) => none
    :long_turn(clicks) => {
      direction = direction_of(clicks)
      self = :long_turn(clicks - direction.step)
      direction
    }
  }
}

pub action wind(course: Course) {
  skip if running

  aiming.clear()
  var rest = course
  while rest.take_click() is some(direction) {
    game.advance(direction.step)
    await sleep(click_time)
  }

  // A press that comes just too late to stop this turn mustn't start another.
  await sleep(settling_time)
}

pub live is_under_way = wind.running

// Anything else that the player does catches the dial, and ends a long turn or a run where it is.
pub fn catch_dial() {
  wind.stop()
  aiming.clear()
}

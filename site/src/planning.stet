// The plan that's being written for the safe on the bench, and the player's edits to it.
import widgets/toasts
import ./attempt { Attempt, Direction }
import ./game
import ./plan { Clicks, Plan, Refusal }
import ./readings
import ./winding { catch_dial }
import ./words

pub var is_on = false
pub var plan = Plan()

// The attempt as it stands, and then after each line.
pub live stages = readings.rehearse(game.attempt, @plan.lines)

tested claim not game.is_open or @plan.lines.is_empty()

pub fn switch(is_on: Bool) {
  catch_dial()
  @is_on = is_on
}

pub fn refuse(refusal: Refusal) {
  catch_dial()
  toasts.show(words.refusal(refusal), kind: :error)
}

pub fn select_line(number: Size) {
  catch_dial()
  @plan.select(number)
}

// Returns false if the line was refused.
pub fn add_line(direction: Direction, clicks: Clicks) -> Bool {
  catch_dial()
  @plan.add(direction, clicks) catch refusal {
    refuse(refusal)
    return false
  }

  true
}

pub fn change_line(index: Size, direction: Direction, clicks: Clicks) {
  catch_dial()
  @plan.change(index, direction, clicks)
}

pub fn delete_line(index: Size) {
  catch_dial()
  @plan.delete(index)
}

// Writes the attempt's turns at the front of the plan, and returns it rewound, unless it's refused.
pub fn take_turns_from(take attempt: Attempt) -> Attempt {
  @plan.revise(edit attempt)
  attempt
}

pub fn take_click() -> Direction? { @plan.take_click() }

pub fn clear() { @plan = Plan() }

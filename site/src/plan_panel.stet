// Draws the plan: its lines, what each of them would do, and the controls for writing them.
import browser
import icons { Icon }
import ./attempt { Direction, direction_of }
import ./game
import ./plan { Clicks, Line, read_clicks }
import ./planning
import ./readings { Reading, reading }
import ./winding
import ./words

pub view PlanningSwitch(...label) {
  <label class="switch" ...>
    "Planning"
    <input
      type="checkbox"
      role="switch"
      checked={planning.is_on}
      on.change={planning.switch(checked)}
    />
  </label>
}

// This stays when the safe opens, since the page has to hold still then.
pub view PlanPanel(...section) {
  <section class="plan-panel" aria-label="Plan" ...>
    <fieldset class="controls" disabled={game.is_open}>
      <NewLine/>
      <Actions/>
    </fieldset>
    <Lines/>
  </section>
}

view Actions() {
  <div class="actions">
    <button
      class="primary"
      disabled={planning.plan.lines.is_empty()}
      on.click={winding.wind(:plan)}
    >
      <Icon name={icons.play}/>"Run plan"
    </button>
    <button disabled={not winding.is_under_way} on.click={winding.catch_dial()}>
      <Icon name={icons.square}/>"Stop"
    </button>
    <button disabled={not game.attempt.can_undo()} on.click={game.revise()}>
      <Icon name={icons.pencil}/>"Revise"
    </button>
  </div>
}

view Lines() {
  var box: HTMLElement? = none
  live selected_id = planning.plan.lines.get(planning.plan.selected - 1)?.id

  // Only the list scrolls, so that the forecast stays under the pointer that's picking on it.
  task show_selected_line {
    restart on @selected_id

    await next_draw()
    list = @box else return
    row = list.query_selector(".selected")?.as<HTMLElement>() else return
    top = F64(row.offset_top)
    list.scroll_top =
      min(top, max(list.scroll_top, top + F64(row.offset_height - list.client_height)))
  }

  task show_running_line {
    run while winding.is_under_way

    if @box is some(list) { list.scroll_top = 0.0 }
  }

  <div class="lines" tabindex="-1" on.mount={@box = element}>
    <button
      class="plain origin"
      class.selected={planning.plan.selected == 0}
      aria-pressed={planning.plan.selected == 0}
      on.click={planning.select_line(0)}
    >
      "From the wheels as they stand"
    </button>
    <ol>
      for index, line in planning.plan.lines { <Row index={index} line={line}/> }
    </ol>
    if planning.plan.lines.is_empty() {
      <p class="blank">
        if game.is_open {
          "The safe is open, so there’s nothing to plan."
        } else {
          "Pick a turn on the forecast, or type one above. Nothing moves until you run the plan."
        }
      </p>
    }
  </div>
}

view NewLine() {
  var direction = Direction.clockwise
  var typed = ""

  fn add() {
    clicks = read_clicks(@typed) else return planning.refuse(:bad_number)
    if planning.add_line(@direction, clicks) { @typed = "" }
  }

  <form on.submit={add()} on.focusin={winding.catch_dial()}>
    <DirectionButton
      of="new line"
      direction={@direction}
      on.flip={
        winding.catch_dial()
        @direction = value
      }
    />
    <input
      inputmode="numeric"
      autocomplete="off"
      aria-label="Clicks of new line"
      placeholder="clicks"
      value={edit @typed}
    />
    <button class="add">
      if planning.plan.selected == 0 { "Add first" } else { "Add after {planning.plan.selected}" }
    </button>
  </form>
}

// What's being typed over a line's clicks, and the number to go back to while that's no good.
data Draft { text: Text, was: Clicks }

view Row(index: Size, line: Line) {
  var draft: Draft? = none

  fn retype(text: Str) {
    was = @draft?.was else line.clicks
    @draft = Draft { text, was }
    planning.change_line(index, line.direction, read_clicks(text) else was)
  }

  live is_bad = @draft is some(typed) and read_clicks(typed.text) is none

  fn finish_typing() {
    if @is_bad { planning.refuse(:bad_number) }
    @draft = none
  }

  // In some browsers a tap on Run plan leaves the focus in the field, which has to count down too.
  task give_way_to_run {
    run while winding.is_under_way

    finish_typing()
  }

  number = index + 1

  <li class.selected={planning.plan.selected == number}>
    <button
      class="plain line-number"
      aria-label="Select line {number}"
      aria-pressed={planning.plan.selected == number}
      on.click={planning.select_line(number)}
    >
      "{number}"
    </button>
    <DirectionButton
      of="line {number}"
      direction={line.direction}
      on.flip={planning.change_line(index, value, line.clicks)}
    />
    <input
      inputmode="numeric"
      autocomplete="off"
      aria-label="Clicks of line {number}"
      aria-invalid={@is_bad}
      value={@draft?.text else "{line.clicks}"}
      on.focus={winding.catch_dial()}
      on.input={retype(value)}
      on.keydown.enter={finish_typing()}
      on.blur={finish_typing()}
    />
    <div class="reading" role="presentation" on.click={planning.select_line(number)}>
      <Outcome of={reading(planning.stages[index], planning.stages[number])}/>
    </div>
    <button
      class="ghost delete"
      aria-label="Delete line {number}"
      on.click={planning.delete_line(index)}
    >
      <Icon name={icons.x}/>
    </button>
  </li>
}

view DirectionButton(of: Str, direction: Direction, on.flip: Direction) {
  <button
    type="button"
    class="direction"
    aria-label="Direction of {of}: {direction.label}"
    on.click={on.flip(direction_of(-direction.step))}
  >
    <Icon name={if direction == :clockwise { icons.rotate_cw } else { icons.rotate_ccw }}/>
    <span class="in-full">{direction.label}</span>
    <span class="in-short">
      if direction == :clockwise { "cw" } else { "ccw" }
    </span>
  </button>
}

view Outcome(of: Reading) {
  match of {
    :leaves(train, changes) => {
      <span>{words.wheels_set(train)}</span>
      <Changes count={changes}/>
    }
    :opens(click, changes) => {
      <strong>"opens on its {words.ordinal(click)} click"</strong>
      <Changes count={changes}/>
    }
    :never_reached => <em>"never reached"</em>
  }
}

view Changes(count: Int) {
  <span class="changes" class.over-par={count > game.par}>
    {count.with_noun("change", "changes")}
    if count > game.par { ", over par" }
  </span>
}

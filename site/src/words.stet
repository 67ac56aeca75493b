// How the page puts the clockwork into words.
import ./attempt { Attempt, direction_of }
import ./chart { Row }
import ./hints { Hint }
import ./plan { Refusal, most_clicks, most_lines }
import ./train { Train, Wheel }

const letters = ["A", "B", "C", "D", "E", "F", "G"]

pub fn letter(index: Size) -> Str { letters[index] }

pub fn turn(clicks: Int) -> Text {
  "{clicks.abs().with_noun("click", "clicks")} {direction_of(clicks).label}"
}

// Says where the notch is, by the shorter way round.
pub fn notch(wheel: Wheel) -> Text {
  if wheel.is_aligned() { return "under the bar" }
  past = wheel.position.floor_mod(wheel.size)
  "{turn(if 2 * past <= wheel.size { past } else { past - wheel.size })} of the bar"
}

fn listed(items: [Text]) -> Text {
  last = items.last() else return "nothing"
  if items.size == 1 { last } else { "{items[..items.size - 1].join(", ")} and {last}" }
}

// One row of the forecast, for someone who can't see it.
pub fn outlook(row: Row) -> Text {
  (from, to) = (row.outlook.rest_from, row.outlook.rest_to)
  landings = row.landings.filter(clicks => clicks < from or clicks > to)
  "Wheel {letter(row.index)} {if row.is_aligned { "is set, and " } else { "" }}"
    + "rests for {-from} counterclockwise and {to} clockwise. "
    + "Turns that set it: {listed(landings.map(clicks => turn(clicks)))}."
}

pub fn outcome(before: Attempt, clicks: Int, after: Attempt) -> Text {
  cost = if after.changes() > before.changes() { " It’s a change of direction." } else { "" }
  if after.is_open() { return "Turning {turn(clicks)} opens the safe.{cost}" }
  "Turning {turn(clicks)} leaves {wheels_set(after.train)}.{cost}"
}

pub fn wheels_set(train: Train) -> Text {
  var set = List<Text>()
  for index, wheel in train.wheels {
    if wheel.is_aligned() { set.push(letter(index)) }
  }

  "{listed(set)} set"
}

pub fn ordinal(number: Int) -> Text {
  if number % 100 is 11..=13 { return "{number}th" }
  match number % 10 {
    1 => "{number}st"
    2 => "{number}nd"
    3 => "{number}rd"
    else => "{number}th"
  }
}

expect [1, 2, 3, 4, 11, 12, 13, 21, 22, 23, 90].map(ordinal).join(" ")
  == "1st 2nd 3rd 4th 11th 12th 13th 21st 22nd 23rd 90th"

pub fn refusal(reason: Refusal) -> Text {
  match reason {
    :bad_number => "A line needs a whole number of clicks, from 1 to {most_clicks}."
    :full => "A plan can’t have more than {most_lines} lines."
    :too_many_turns => "With your turns, the plan would have more than {most_lines} lines."
    :turn_too_long(clicks) =>
      "Your turn of {turn(clicks)} won’t fit on a line, which holds up to {most_clicks}."
    :safe_is_open => "An open safe can’t be revised."
  }
}

pub fn advice(hint: Hint, par: Int) -> Text {
  if hint.best_total <= par {
    return "Turn {turn(hint.clicks)}. Par is still within reach."
  }

  total = hint.best_total.with_noun("change", "changes")
  "Turn {turn(hint.clicks)}. From here it takes {total} in all, so undo or start over for par."
}

pub fn verdict(changes: Int, par: Int, was_hinted: Bool) -> Text {
  count = "{changes.with_noun("change", "changes")} of direction"
  if changes > par { return "{count}. It can be done in {par}." }
  if was_hinted {
    return "{count}, which is par. Do it without a hint for the third star."
  }

  "{count}. It can’t be done in fewer."
}

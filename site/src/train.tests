import ./testing/samples { Sketch, fork, sketched }

fn positions(train: Train) -> List<Int> { train.wheels.map(wheel => wheel.position) }
fn pins(train: Train) -> List<Int> { train.wheels.map(wheel => wheel.pin) }

test "a short turn disturbs only the nearest wheel" {
  expect positions(fork().turned(2)) == [2, 0, 0, 0]
  expect pins(fork().turned(2)) == [0, 2, 0, 4]
}

test "a long turn gathers every wheel, and a crossed belt reverses one" {
  expect positions(fork().turned(10)) == [10, 7, 5, -3]
  expect pins(fork().turned(10)) == [0, 3, 2, 0]
}

test "after a change of direction, each pin has its whole slot to cross" {
  expect positions(fork().turned(10).turned(-6)) == [4, 4, 4, -3]
}

test "a notch is aligned after any number of whole laps, either way" {
  aligned = List
    .filled_by(39, at => at - 13)
    .filter(position => Wheel { size: 12, slack: 0, position }.is_aligned())
  expect aligned == [-12, 0, 12, 24]
}

// A plain model of one click, which follows the push out from the dial along each belt.
fn click(edit wheels: List<Wheel>, driver: Size?, step: Int) {
  for index in 0..wheels.size {
    if wheels[index].driver != driver { continue }
    push = if wheels[index].is_reversed { -step } else { step }
    if 0 <= wheels[index].pin + push <= wheels[index].slack {
      wheels[index].pin += push
    } else {
      wheels[index].position += push
      click(edit wheels, index, push)
    }
  }
}

test "long turns match a model that makes one click at a time" (sketch: Sketch, turns: List<i8>) {
  var train = sketched(sketch)
  var model = copy train.wheels
  for turn in turns {
    train = train.turned(turn)
    for _ in 0..Int(turn).abs() {
      click(edit model, none, if turn > 0 { 1 } else { -1 })
    }

    expect train.wheels == model
  }
}

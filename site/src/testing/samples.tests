// Trains, plans and turns that several files' tests share.
import ../attempt { direction_of }
import ../plan { Plan }
import ../train { Train, Wheel }

// The dial drives A, and A drives B. B drives both C and, by a crossed belt, D.
pub fn fork() -> Train {
  Train {
    wheels: [
      Wheel { size: 12, slack: 0 },
      Wheel { driver: 0, size: 12, slack: 3 },
      Wheel { driver: 1, size: 8, slack: 2 },
      Wheel { driver: 1, is_reversed: true, size: 12, slack: 5, pin: 4 },
    ],
  }
}

pub data Part { driver: u8, is_reversed: Bool, size: u8, slack: u8, pin: u8, position: i8 }

// Any numbers at all, from which `sketched` makes a train.
pub type Sketch = List<Part> where it.size <= 7

pub fn sketched(sketch: Sketch) -> Train {
  var wheels = List<Wheel>()
  for index, part in sketch {
    slack = Int(part.slack) % 5
    wheels.push(Wheel {
      driver: Size.of(index - 1 - Int(part.driver) % (index + 1)),
      is_reversed: part.is_reversed,
      size: [4, 6, 12][part.size % 3],
      slack,
      pin: Int(part.pin) % (slack + 1),
      position: part.position,
    })
  }

  Train { wheels }
}

// The same train, with its notches cut so that these turns open it.
pub fn opened_by(train: Train, turns: [Int]) -> Train {
  var end = train
  for clicks in turns { end = end.turned(clicks) }

  wheels = List.filled_by(train.wheels.size, index => {
    Wheel {
      ..train.wheels[index],
      position: train.wheels[index].position - end.wheels[index].position,
    }
  })

  Train { wheels }
}

// A plan of these turns, with its last line selected.
pub fn written(turns: [Int]) -> Plan {
  var plan = Plan()
  for clicks in turns { plan.add(direction_of(clicks), clicks.abs()) }

  plan
}

// The turns that open the Queen's Vault at par. It's the largest of the twelve safes.
pub const vault_solution: List<Int> = [-25, 13, -10, 8, -4, 2]

// These turns, with the last one a click shorter.
pub fn all_but_last_click(turns: [Int]) -> List<Int> {
  last = turns.size - 1
  turns[..last] + [turns[last] - direction_of(turns[last]).step]
}

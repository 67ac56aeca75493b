// The clockwork: a branching train of wheels, and what a turn of the dial does to it.
// Everything is counted in whole clicks, and clockwise is positive.
import ./laws

// A wheel has a curved slot, and in the slot rides a pin that's belted to the wheel's driver.
pub data Wheel {
  driver: Size? = none,  // The index of the wheel that carries the pin round, or none for the dial.
  is_reversed: Bool = false,  // A crossed belt moves the pin the opposite way to its driver.
  size: Int,  // The clicks in one lap.
  slack: Int,  // The clicks from one end of the slot to the other.
  pin: Int = 0,  // The clicks from the slot's counterclockwise end to the pin.
  position: Int = 0,  // The clicks from the bar to the notch, counting whole laps too.
} where size > 0 and 0 <= pin <= slack

pub fn Wheel.is_aligned(self) -> Bool { @position.floor_mod(@size) == 0 }

// Moves the pin, which crosses what's left of the slot and pushes the wheel the rest of the way.
fn Wheel.driven(self, driver_travel: Int) -> Wheel {
  reach = @pin + if @is_reversed { -driver_travel } else { driver_travel }
  pin = reach.clamp(0, @slack)
  Wheel { ..self, pin, position: @position + reach - pin }
}

// Every driver comes before the wheels that it drives, so the belts can't make a loop.
pub data Train { wheels: List<Wheel> }
  where every index in 0..wheels.size { (wheels[index].driver else -1) < index }

pub fn Train.is_aligned(self) -> Bool { @wheels.all(wheel => wheel.is_aligned()) }

// The train after one turn of the dial, however long.
pub fn Train.turned(self, clicks: Int) -> Train {
  claim laws.is_turn(self, clicks, result)

  var wheels = List<Wheel>()
  for wheel in @wheels {
    driver_travel = match wheel.driver {
      some(driver) => wheels[driver].position - @wheels[driver].position
      none => clicks
    }

    wheels.push(wheel.driven(driver_travel))
  }

  Train { wheels }
}

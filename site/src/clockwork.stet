// Draws the moving parts: the glass wheels, their belts and the golden bar.
import ./layout { degrees, polar }
import ./outlines { Pulley }
import ./safe { Safe }
import ./train { Wheel }
import ./words

// `safe` is as it stands now, and `dial_position` is how far the dial has come since the start.
pub view Clockwork(safe: Safe, dial_position: Int, is_open: Bool) {
  // The belts run in front of the bar's fingers, which would hide where they cross.
  <Bar safe={safe} is_down={is_open}/>
  for index, _ in safe.train.wheels key index {
    <Belt safe={safe} index={index} dial_position={dial_position}/>
  }
  for index, wheel in safe.train.wheels key index {
    center = layout.center(safe, index)
    <g transform="translate({center.x} {center.y})"><GlassWheel wheel={wheel} index={index}/></g>
  }
}

// A belt and its pin have their driver's color. The dial's is number 0, and so A's is 1.
fn driver_tint(wheel: Wheel) -> Int { (wheel.driver else -1) + 1 }

view GlassWheel(wheel: Wheel, index: Size) {
  radius = layout.radius(wheel)
  slot_radius = layout.slot_radius(wheel)

  <g
    class="wheel tint-{index + 1}"
    class.aligned={wheel.is_aligned()}
    role="img"
    aria-label="Wheel {words.letter(index)}: its notch is {words.notch(wheel)}"
  >
    <g class="turning body" style.rotate="{degrees(wheel.position, wheel.size)}deg">
      <path class="disc" d={outlines.disc(wheel)}/>
      <path class="facets" d={outlines.facets(wheel)}/>
      <path class="notch" d={outlines.notch(wheel)}/>
      <path class="slot-edge" d={outlines.slot(wheel)}/>
      <path class="slot" d={outlines.slot(wheel)}/>
      for place in 0..=wheel.slack {
        mark = polar(layout.slot_angle(wheel, place), slot_radius)
        <circle class="slot-mark" cx={mark.x} cy={mark.y} r="2.4"/>
      }
      <g
        class="turning pin tint-{driver_tint(wheel)}"
        style.rotate="{layout.slot_angle(wheel, wheel.pin)}deg"
      >
        <path d="M -7 0 L -3 {-slot_radius} H 3 L 7 0 Z"/>
        <circle cy={-slot_radius} r="8.5"/>
      </g>
    </g>
    <circle class="sheen" r={radius}/>
    <circle class="hub" r={layout.pulley_radius(wheel.size) - 1.0}/>
    <text class="letter">{words.letter(index)}</text>
  </g>
}

fn pulley(safe: Safe, index: Size?) -> Pulley {
  match index {
    some(at) => Pulley {
      center: layout.center(safe, at),
      radius: layout.pulley_radius(safe.train.wheels[at].size),
    }
    none => Pulley {
      center: layout.dial_center(safe),
      radius: layout.pulley_radius(layout.dial_size),
    }
  }
}

view Belt(safe: Safe, index: Size, dial_position: Int) {
  wheel = safe.train.wheels[index]
  path = outlines.belt(pulley(safe, wheel.driver), pulley(safe, index), wheel.is_reversed)
  run = if wheel.driver is some(driver) {
    safe.train.wheels[driver].position
  } else {
    dial_position
  }

  <g class="belt tint-{driver_tint(wheel)}" class.crossed={wheel.is_reversed}>
    if wheel.is_reversed { <path class="edging" d={path}/> }
    <path class="cord" d={path}/>
    <path class="beads" d={path} style.stroke-dashoffset="{F64(-run) * layout.belt_pitch}px"/>
  </g>
}

// The bar has a finger for each wheel, which rests on the rim until all of them can fall.
view Bar(safe: Safe, is_down: Bool) {
  y = layout.bar_y

  <g class="bar" class.down={is_down}>
    for index, wheel in safe.train.wheels key index {
      center = layout.center(safe, index)
      length = center.y - layout.radius(wheel) - y - 2.0
      <rect class="finger" x={center.x - 7.0} y={y} width="14" height={length} rx="3"/>
    }
    <rect class="beam" x="34" y={y - 15.0} width={layout.width(safe) - 68.0} height="30" rx="8"/>
    for index, wheel in safe.train.wheels key index {
      <circle
        class="lamp tint-{index + 1}"
        class.lit={wheel.is_aligned()}
        cx={layout.center(safe, index).x}
        cy={y}
        r="9"
      />
    }
  </g>
}

// Marks where each notch would be after the turn that the player is thinking of.
pub view Ghosts(safe: Safe) {
  for index, wheel in safe.train.wheels key index {
    center = layout.center(safe, index)
    <path
      class="ghost-notch tint-{index + 1}"
      class.landed={wheel.is_aligned()}
      transform="translate({center.x} {center.y}) rotate({degrees(wheel.position, wheel.size)})"
      d={outlines.notch(wheel)}
    />
  }
}

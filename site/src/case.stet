// Draws the glass case, with the clockwork inside it and the dial on its face.
import icons { Icon }
import ./aiming
import ./clockwork { Clockwork, Ghosts }
import ./dial { DialControls }
import ./game
import ./layout { degrees, polar }
import ./safe { Safe }
import ./treasures

pub view Case() {
  width = layout.width(game.safe)
  hub = layout.dial_center(game.safe)

  <div class="case" style.--shape={width / layout.height}>
    <svg viewBox="0 0 {width} {layout.height}" role="group" aria-label="The safe">
      <Paints/>
      <Pane width={width}/>
      <Clockwork safe={game.safe} dial_position={game.dial_position} is_open={game.is_open}/>
      if aiming.ghost is some(after) { <Ghosts safe={Safe { ..game.safe, train: after.train }}/> }
      <g transform="translate({hub.x} {hub.y})">
        if game.is_open { <Treasure/> }
        <g class="door" class.swung={game.is_open}><DialFace position={game.dial_position}/></g>
      </g>
    </svg>
    if not game.is_open { <DialControls/> }
  </div>
}

view Paints() {
  <defs>
    <linearGradient id="gold" x2="0" y2="1"><GoldStops/></linearGradient>
    <linearGradient id="gold-across"><GoldStops/></linearGradient>
    <linearGradient id="pane" x2="1" y2="1">
      <stop offset="0" stop-color="#8fd8ff" stop-opacity="0.16"/>
      <stop offset="0.5" stop-color="#5d8bd0" stop-opacity="0.04"/>
      <stop offset="1" stop-color="#9d8fff" stop-opacity="0.12"/>
    </linearGradient>
    <radialGradient id="sheen" cx="0.3" cy="0.2" r="0.75">
      <stop offset="0" stop-color="white" stop-opacity="0.26"/>
      <stop offset="0.6" stop-color="white" stop-opacity="0"/>
    </radialGradient>
    <radialGradient id="glow" gradientUnits="userSpaceOnUse" cx="0" cy="0" r="340">
      <stop offset="0.2" stop-color="#ffe9a8" stop-opacity="0.55"/>
      <stop offset="1" stop-color="#e9bb58" stop-opacity="0"/>
    </radialGradient>
  </defs>
}

view GoldStops() {
  <stop offset="0" stop-color="#c8962e"/>
  <stop offset="0.3" stop-color="#fff0b3"/>
  <stop offset="0.6" stop-color="#e2b04a"/>
  <stop offset="1" stop-color="#8a5f17"/>
}

view Pane(width: F64) {
  height = layout.height

  <rect class="pane" x="4" y="4" width={width - 8.0} height={height - 8.0} rx="36"/>
  <rect class="bevel" x="18" y="18" width={width - 36.0} height={height - 36.0} rx="24"/>
  <path class="glint" d="M 18 380 L 380 18 H 470 L 18 470 Z M 18 500 L 500 18 H 520 L 18 520 Z"/>
  for x in [24.0, width - 44.0] key x.to_fixed(0) {
    <rect class="bar-guide" x={x} y="38" width="20" height="80" rx="6"/>
  }
}

view DialFace(position: Int) {
  radius = layout.dial_radius

  <g aria-hidden="true">
    <circle class="dial-rim" r={radius}/>
    <g class="dial-face" style.rotate="{degrees(position, layout.dial_size)}deg">
      <circle class="enamel" r={radius - 9.0}/>
      for click in 0..layout.dial_size {
        is_numbered = click % 3 == 0
        <g transform="rotate({degrees(-click, layout.dial_size)})">
          <line y1={13.0 - radius} y2={(if is_numbered { 27.0 } else { 21.0 }) - radius}/>
          if is_numbered { <text y={46.0 - radius}>"{click}"</text> }
        </g>
      }
      for lobe in 0..8 {
        at = polar(degrees(lobe, 8), 38.0)
        <circle class="lobe" cx={at.x} cy={at.y} r="13"/>
      }
    </g>
    <circle class="knob" r="40"/>
    <circle class="knob-ring" r="27"/>
    <path class="dial-mark" d="M -10 {-radius - 12.0} h 20 l -10 20 Z"/>
  </g>
}

// The dial is also the door, and this is what's behind it.
view Treasure() {
  <g class="treasure" role="img" aria-label={game.choice.treasure()}>
    <g class="rays">
      for ray in 0..14 {
        <path d="M 0 0 L -34 -340 H 34 Z" transform="rotate({degrees(ray, 14)})"/>
      }
    </g>
    <circle class="hatch" r={layout.dial_radius - 4.0}/>
    <g class="prize">
      <Icon name={treasures.drawing(game.choice)} x="-64" y="-64" width="128" height="128"/>
    </g>
  </g>
}

// The instructions.
import icons { Icon }
import widgets/dialog
import widgets/shortcuts
import ./keys
import ./plan { most_clicks, most_lines }

pub view Help(on.close) {
  <dialog.Dialog class="help" aria-label="How to play" on.close={on.close()}>
    <header>
      <h2>"How to play"</h2>
      <button class="ghost icon" aria-label="Close" on.click={on.close()}>
        <Icon name={icons.x}/>
      </button>
    </header>
    <p>
      "Line up every notch under the golden bar. Turn as far as you like, since only "
      <strong>"changes of direction"</strong>
      " are counted. Par is the fewest that will do."
    </p>
    <p>
      "A " <strong>"slip"</strong>
      " is forgiven. If you go back by just one click and then carry on the earlier way, "
      "both clicks leave the log, and neither counts as a change."
    </p>
    <h3>"The clockwork"</h3>
    <ul>
      <li>
        "The dial turns wheel A. Each wheel’s belt carries a pin of its own color round the next."
      </li>
      <li>"A pin rides in a slot, and only pushes its wheel once it reaches the end."</li>
      <li>
        "So a long turn gathers every wheel, and a short one back leaves the far wheels alone."
      </li>
      <li>
        "A crossed belt is drawn heavier, and reverses its wheel. A small wheel has fewer clicks to a lap."
      </li>
    </ul>
    <h3>"The forecast"</h3>
    <p>
      "Each row is a wheel, with the farthest at the top. A dot is a turn that would set its notch. "
      "The band covers the turns that wouldn’t move it, and goes gold when the wheel is set. "
      "Set the top row, then work down without leaving the gold."
    </p>
    <h3>"Planning"</h3>
    <ul>
      <li>
        "Switch on " <strong>"Planning"</strong>
        " to write turns down before you make them. It’s free, and isn’t a hint."
      </li>
      <li>
        "Pick a turn on the forecast, or type its clicks and add it. It goes in after the selected line. "
        "A plan holds {most_lines} lines of 1 to {most_clicks} clicks, and any of them can be changed or deleted."
      </li>
      <li>
        "Each line says which wheels it would leave set, and the changes so far. "
        "Press its number to select it, and the forecast and the ghost notches look from its end."
      </li>
      <li>
        <strong>"Run plan"</strong>
        " makes the turns. If you stop it, the rest stay to be run."
      </li>
      <li>
        <strong>"Revise"</strong>
        " undoes all the turns that you’ve made, and puts them at the front of the plan."
      </li>
    </ul>
    <h3>"Stars"</h3>
    <p>
      "You get one for opening the safe, two for coming within two changes of par, and three for par "
      "without a hint. Undo is free."
    </p>
    <h3>"Keys"</h3>
    <shortcuts.Sheet commands={keys.commands}/>
  </dialog.Dialog>
}

// What goes beside the safe: its name, the score, the log of turns and the tools.
import icons { Icon }
import ./address
import ./game
import ./words

pub view Briefing(...hgroup) {
  <hgroup class="briefing" ...>
    <p class="eyebrow">{game.choice.shelf()}</p>
    <h2>{game.choice.title()}</h2>
    <p class="lesson">{game.choice.lesson()}</p>
    if address.is_unknown {
      <p class="warning" role="alert">"There’s no safe at that address, so here’s another."</p>
    }
  </hgroup>
}

pub view Score() {
  changes = game.attempt.changes()
  wheels = game.attempt.train.wheels

  <dl class="score" aria-live="polite">
    <div aria-atomic="true">
      <dt>"Direction changes"</dt>
      <dd class.over-par={changes > game.par}>"{changes}"</dd>
    </div>
    <div><dt>"Par"</dt><dd>"{game.par}"</dd></div>
    <div aria-atomic="true">
      <dt>"Notches set"</dt>
      <dd>"{wheels.count(wheel => wheel.is_aligned())} of {wheels.size}"</dd>
    </div>
  </dl>
}

pub view TurnLog() {
  if game.attempt.turns.is_empty() {
    <p class="turn-log muted">"Drag the dial round, or press ← and →."</p>
  } else {
    <ol class="turn-log" aria-label="Your turns">
      for index, turn in game.attempt.turns key index {
        <li aria-label={words.turn(turn.clicks)}>
          <Icon name={if turn.clicks > 0 { icons.rotate_cw } else { icons.rotate_ccw }}/>
          "{turn.clicks.abs()}"
        </li>
      }
    </ol>
  }
}

pub view Tools() {
  can_undo = game.attempt.can_undo()

  <div class="tools">
    <button disabled={not can_undo} on.click={game.undo_click()}>
      <Icon name={icons.undo}/>"Undo click"
    </button>
    <button disabled={not can_undo} on.click={game.undo_turn()}>
      <Icon name={icons.undo_2}/>"Undo turn"
    </button>
    <button
      disabled={game.attempt.turns.is_empty() and not game.was_hinted}
      on.click={game.start_over()}
    >
      <Icon name={icons.skip_back}/>"Start over"
    </button>
    <button on.click={game.ask_for_hint()}><Icon name={icons.lightbulb}/>"Hint"</button>
  </div>
  <div class="advice" role="status">
    if game.hint is some(hint) { <p class="hint">{words.advice(hint, game.par)}</p> }
  </div>
}

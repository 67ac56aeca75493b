// What takes the forecast's place once the safe is open.
import icons { Icon }
import ./game
import ./treasures { StarRow }

fn verdict(changes: Int, par: Int) -> Text {
  count = changes.with_noun("change", "changes")
  if changes <= par { return "{count} of direction. It can’t be done in fewer." }
  "{count} of direction. It can be done in {par}."
}

pub view Victory() {
  <section class="victory" aria-labelledby="victory-title" tabindex="-1" autofocus>
    <div class="award"><StarRow stars={game.stars}/></div>
    <h3 id="victory-title">"Inside is {game.choice.treasure()}"</h3>
    <p>{verdict(game.attempt.changes(), game.par)}</p>
    <div class="row">
      <button on.click={game.start_over()}>"Play again"</button>
      <a class="button primary" href="?safe={game.choice.next().code()}">
        "Next safe"<Icon name={icons.arrow_right}/>
      </a>
    </div>
  </section>
}

// What takes the forecast's place once the safe is open.
import icons { Icon }
import ./game
import ./treasures { StarRow }
import ./words

pub view Victory() {
  <section class="victory" aria-labelledby="victory-title" tabindex="-1" autofocus>
    <div class="award"><StarRow stars={game.stars}/></div>
    <h3 id="victory-title">"Inside is {game.choice.treasure()}"</h3>
    <p>{words.verdict(game.attempt.changes(), game.par, game.was_hinted)}</p>
    <div class="row">
      <button on.click={game.start_over()}>"Play again"</button>
      <a
        class="button primary"
        href="?safe={game.choice.next().code()}"
        on.click={game.mark_place()}
      >
        "Next safe"<Icon name={icons.arrow_right}/>
      </a>
    </div>
  </section>
}

// What takes the forecast's place once the safe is open.
import browser
import icons { Icon }
import ./game
import ./navigation { SafeLink }
import ./treasures { StarRow }
import ./words

// The bar has dropped and the door has swung by then. Their timing is in the style sheets.
const opening_time = 1500ms

pub view Victory() {
  var is_opening = true

  // In a small window this panel is below the fold, and scrolling to it hides the safe.
  fn present(panel: HTMLElement) {
    panel.focus(prevent_scroll: true)
    await sleep(opening_time)
    @is_opening = false
    await next_draw()
    panel.scroll_into_view(block: :nearest)
  }

  <section
    class="victory"
    class.opening={@is_opening}
    aria-labelledby="victory-title"
    tabindex="-1"
    on.mount={await present(element)}
  >
    <div class="award"><StarRow stars={game.stars}/></div>
    <h3 id="victory-title">"Inside is {game.choice.treasure()}"</h3>
    <p>{words.verdict(game.attempt.changes(), game.par, game.was_hinted)}</p>
    <div class="row">
      <button on.click={game.start_over()}>"Play again"</button>
      <SafeLink to={game.choice.next()} class="button primary">
        "Next safe"<Icon name={icons.arrow_right}/>
      </SafeLink>
    </div>
  </section>
}

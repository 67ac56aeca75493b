// The page's frame: the safe on one side, and the bench on the other.
import site
import ./bench { Briefing, Score, Tools, TurnLog }
import ./case { Case }
import ./game
import ./keys
import ./planner { Planner }
import ./victory { Victory }

const config = site.Config { base: "./" }

view Page() {
  <div class="page" on.keydown={keys.press(event)}>
    <title>"{game.choice.title()} · The Glass Clockwork Safe"</title>
    <header><h1>"The Glass Clockwork Safe"</h1></header>
    <main>
      <Briefing/>
      <div class="stage"><Case key={game.choice.code()}/></div>
      <div class="bench">
        <Score/>
        if game.is_open {
          <Victory/>
        } else {
          <Planner/>
          <Tools/>
        }
        <TurnLog/>
      </div>
    </main>
  </div>
}

// The page's frame: the safe on one side, and the bench on the other.
import ./bench { Briefing, Score, Tools, TurnLog }
import ./case { Case }
import ./keys
import ./planner { Planner }

view Page() {
  <div class="page" on.keydown={keys.press(event)}>
    <header><h1>"The Glass Clockwork Safe"</h1></header>
    <main>
      <Briefing/>
      <div class="stage"><Case/></div>
      <div class="bench">
        <Score/>
        <Planner/>
        <Tools/>
        <TurnLog/>
      </div>
    </main>
  </div>
}

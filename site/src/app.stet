import ./case { Case }
import ./game

view Page() {
  <main>
    <h1>"The Glass Clockwork Safe"</h1>
    <Case/>
    <button on.click={game.click(:counterclockwise)}>"One click counterclockwise"</button>
    <button on.click={game.click(:clockwise)}>"One click clockwise"</button>
  </main>
}

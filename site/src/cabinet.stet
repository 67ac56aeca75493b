// The cabinet, where the player sees what they've won and chooses a safe.
import icons { Icon }
import widgets/dialog
import ./bests
import ./choice { Choice }
import ./game
import ./navigation { SafeLink }
import ./showpieces { Showpiece }
import ./treasures { StarRow }
import ./workshop { WheelCount }

pub view Cabinet(on.close) {
  fn order(wheel_count: WheelCount) {
    navigation.go_to(:numbered(workshop.serial_for(wheel_count, Random.below(workshop.lots))))
    on.close()
  }

  <dialog.Dialog class="cabinet" aria-label="The cabinet" on.close={on.close()}>
    <header>
      <h2>"The cabinet"</h2>
      <p class="total">"{bests.progress.cabinet_stars()} of {3 * Showpiece.all.size} stars"</p>
      <button class="ghost icon" aria-label="Close" on.click={on.close()}>
        <Icon name={icons.x}/>
      </button>
    </header>
    <ol class="shelves">
      for showpiece in Showpiece.all { <Shelf showpiece={showpiece} on.choose={on.close()}/> }
    </ol>
    <h3>"The workshop"</h3>
    <p>"Have a new safe made, with as many wheels as you dare."</p>
    <div class="orders">
      for wheel_count in 3..=7 {
        <button on.click={order(wheel_count)}>"{wheel_count} wheels"</button>
      }
    </div>
  </dialog.Dialog>
}

view Shelf(showpiece: Showpiece, on.choose) {
  choice = Choice.showpiece(showpiece)
  best = bests.progress.bests.get(choice.code())

  <li>
    <SafeLink
      to={choice}
      class="shelf"
      class.opened={best is not none}
      aria-current={if choice == game.choice { "page" }}
      on.click={on.choose()}
    >
      <span class="exhibit"><Icon name={treasures.drawing(choice)}/></span>
      <strong>{showpiece.title}</strong>
      <StarRow stars={best?.stars else 0}/>
      <small>
        if best is some(won) {
          "Best: {won.changes.with_noun("change", "changes")}"
        } else {
          {showpiece.safe().train.wheels.size.with_noun("wheel", "wheels")}
        }
      </small>
    </SafeLink>
  </li>
}

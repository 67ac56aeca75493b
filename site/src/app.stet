// The page's frame: the safe on one side, and the bench on the other.
import browser
import icons { Icon }
import router
import site
import widgets/toasts
import ./bench { Briefing, Score, Tools, TurnLog }
import ./bests
import ./cabinet { Cabinet }
import ./case { Case }
import ./dial
import ./forecast_panel { ForecastPanel }
import ./game
import ./help { Help }
import ./keys
import ./navigation
import ./plan_panel { PlanPanel, PlanningSwitch }
import ./planning
import ./scrolling
import ./sound
import ./strays
import ./victory { Victory }
import ./winding

// Only the dial, its keys, a long turn and a run can sound a note or save a best. So writing a plan
// can't, unless it starts one of those.
claim never uses sound.play except [game.advance]
claim never uses bests.record except [game.advance]
claim never uses game.advance except [game.turn, winding.wind]
claim never uses game.turn except [dial.DialControls, keys.press]

// Code can't move to another safe except by `go_to`, which leaves this one for Back to find.
claim never uses router.push except [navigation.go_to]

const config = site.Config { base: "./" }

view Page() {
  <div class="page" on.mount={strays.catch_strays(element)} on.keydown={keys.press(event)}>
    <title>"{game.choice.title()} · The Glass Clockwork Safe"</title>
    <TopBar/>
    <main class.planning={planning.is_on} on.mount={scrolling.watch(element)}>
      <Briefing class="heading"/>
      <PlanningSwitch class="mode"/>
      <div class="stage"><Case key={game.choice.code()}/></div>
      if planning.is_on { <PlanPanel class="plan" key={game.choice.code()}/> }
      <Bench/>
    </main>
    <toasts.ToastList on.click={winding.catch_dial()}/>
  </div>
}

view Bench() {
  // How tall the forecast last was, in pixels. On a phone, the stars' panel takes just that room.
  var forecast_height = 0.0

  // The observer ends when its panel goes, so it never sees a height of 0.
  fn measure(panel: HTMLElement) {
    ResizeObserver(_ => @forecast_height = panel.get_bounding_client_rect().height).observe(panel)
  }

  <div class="bench" style.--forecast-height="{@forecast_height}px">
    <Score/>
    if game.is_open {
      <Victory/>
    } else {
      <ForecastPanel on.mount={measure(element)}/>
      <Tools/>
    }
    <TurnLog/>
  </div>
}

view TopBar() {
  var shows_cabinet = false
  var shows_help = false

  // A press of any button up here stops a long turn.
  <header on.click={winding.catch_dial()}>
    <h1>"The Glass Clockwork Safe"</h1>
    <button class="ghost" aria-label="Cabinet" on.click={@shows_cabinet = true}>
      <Icon name={icons.layout_grid}/><span class="wide-only">"Cabinet"</span>
    </button>
    <button class="ghost" aria-label="How to play" on.click={@shows_help = true}>
      <Icon name={icons.circle_question_mark}/><span class="wide-only">"How to play"</span>
    </button>
    <button
      class="ghost icon"
      aria-label="Sound"
      aria-pressed={sound.is_on}
      on.click={sound.toggle()}
    >
      <Icon name={if sound.is_on { icons.volume_2 } else { icons.volume_x }}/>
    </button>
  </header>
  if @shows_cabinet { <Cabinet on.close={@shows_cabinet = false}/> }
  if @shows_help { <Help on.close={@shows_help = false}/> }
}

// Draws what's kept in each safe, and the stars for opening it.
import icons { Drawing, Icon }
import ./choice { Choice }

pub fn drawing(choice: Choice) -> Drawing {
  :showpiece(showpiece) = choice else return icons.key_round
  match showpiece {
    :music_box => icons.music
    :tea_caddy => icons.leaf
    :writing_case => icons.feather
    :lantern => icons.flame
    :looking_glass => icons.moon_star
    :herbarium => icons.rose
    :orrery => icons.orbit
    :sleeping_cat => icons.cat
    :sea_chest => icons.shell
    :clock_tower => icons.hourglass
    :dragons_purse => icons.gem
    :queens_vault => icons.crown
  }
}

pub view StarRow(stars: Int) {
  <span class="stars" role="img" aria-label="{stars} of 3 stars">
    for place in 0..3 {
      <span class.earned={place < stars}><Icon name={icons.star}/></span>
    }
  </span>
}

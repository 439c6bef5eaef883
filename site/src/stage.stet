// The house, under a sky that darkens as the evening goes on.
import ./building { Building }
import ./player

const minutes_of_dusk = 170

pub view Stage() {
  <div class="stage" style.--night="{min(100, 100 * player.minute / minutes_of_dusk)}%">
    <Building/>
  </div>
}

// The house and its score, under a sky that darkens as the evening goes on.
import ./building { Building }
import ./player
import ./staff { Caption, Staff }
import ./tuner { Pitches }

const minutes_of_dusk = 170

// Things glide only while the evening plays, and not when it jumps back to its start.
pub view Stage() {
  <div
    class="stage"
    class.playing={player.is_playing and player.minute > 0}
    style.--night="{min(100, 100 * player.minute / minutes_of_dusk)}%"
  >
    <Building/>
    <Pitches/>
    <div class="score"><Caption/><div class="sheet"><Staff/></div></div>
  </div>
}

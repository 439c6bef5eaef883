// The house and its score, under a sky that darkens as the evening goes on.
import ./building { Building }
import ./layout { time_x }
import ./player
import ./staff { Caption, Staff }
import ./strip { Strip }
import ./tuner { Pitches }

const minutes_of_dusk = 170

// Where the score has to scroll, it turns to the music twice an hour, and can be read in between.
task turn_page {
  restart on player.minute / 30

  Window.scroll("sheet", max(time_x(player.minute - 60), 0), 0)
}

// Things glide only while the evening plays, and not when it jumps back to its start.
pub view Stage() {
  <div class="stage" class.playing={player.is_playing and player.minute > player.passage.from}>
    <div class="sky" style.--night="{min(100, 100 * player.minute / minutes_of_dusk)}%"></div>
    <Building/>
    <Pitches/>
    <Strip/>
    <div class="score"><Caption/><div class="sheet" id="sheet"><Staff/></div></div>
  </div>
}

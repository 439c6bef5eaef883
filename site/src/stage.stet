// The house and its score, under a sky that darkens as the evening goes on.
import ./building { Building }
import ./layout { drawn_width, time_x }
import ./player
import ./staff { Caption, Staff }
import ./strip { Strip }
import ./tuner { Pitches }

const minutes_of_dusk = 170

// Where the score has to scroll, it turns to the music twice an hour, and can be read in between. A
// loop crosses it faster, so that turns only three times, and leaves less of the past in view.
live turns = if player.is_looping { 3 } else { 12 }
live page = @turns * (player.minute - player.in_view.from) / player.in_view.length()

task turn_page {
  restart on @page, @turns, player.in_view

  left = if player.is_looping {
    @page * drawn_width / @turns - 20
  } else {
    time_x(player.in_view, player.minute - 60)
  }

  Window.scroll("sheet", max(left, 0), 0)
}

// Things glide only while the evening plays, and not when it jumps back to its start.
pub view Stage() {
  <div class="stage" class.playing={player.is_playing and player.minute > player.in_view.from}>
    <div class="sky" style.--night="{min(100, 100 * player.minute / minutes_of_dusk)}%"></div>
    <Building/>
    <Pitches/>
    <Strip/>
    <div class="score"><Caption/><div class="sheet" id="sheet"><Staff/></div></div>
  </div>
}

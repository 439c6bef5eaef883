// The clock, and the controls that move it.
import icons { Icon }
import ./clock { clock_time }
import ./place { Place }
import ./player
import ./slider { Slider }

pub view Transport() {
  live time = "{clock_time(player.minute)} pm"

  <div class="transport">
    <div class="controls">
      <button class="primary play" on.click={player.toggle()}>
        if player.is_playing {
          <Icon name={icons.pause}/> "Pause"
        } else {
          <Icon name={icons.play}/> "Play"
        }
      </button>
      <button
        class="ghost icon"
        aria-label="Back to six o’clock"
        data-tip="Back to six o’clock"
        on.click={player.seek(0)}
      >
        <Icon name={icons.skip_back}/>
      </button>
      <div>
        <p class="clock" role="timer">{@time}</p>
        <p class="census muted">{census(player.scene.places)}</p>
      </div>
    </div>
    <Slider
      class="scrubber"
      aria-label="Time"
      aria-valuetext={@time}
      minute={player.minute}
      span={player.in_view}
      on.drag={player.seek(value)}
      on.step={player.seek(value)}
    />
  </div>
}

fn census(places: [Place]) -> Text {
  if places.is_empty() { return "Nobody lives here yet" }
  groups = [
    (places.count(place => place is :away), "out"),
    (places.count(place => place is :waiting(_)), "waiting"),
    (places.count(place => place is :riding(_)), "riding"),
    (places.count(place => place is :visiting(_)), "visiting"),
    (places.count(place => place is :home), "home"),
    (places.count(place => place is :asleep), "asleep"),
  ]

  groups.filter(group => group.0 > 0).map(group => "{group.0} {group.1}").join(" · ")
}

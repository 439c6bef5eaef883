// The elevators' settings.
import ./clock { Span }
import ./composer
import ./dispatch { Policy }
import ./evening { play_out }
import ./floors { Floor, top_floor }
import ./house { House, largest_car }
import ./movement { Settings, most_cars }
import ./player
import ./strip { WhichMovement }

const sketched_stops = 24

pub view Dispatcher() {
  <section class="panel" aria-label="Elevators">
    <h2>"Elevators"</h2>
    <WhichMovement/>
    <div class="policies" role="group" aria-label="Dispatching policy">
      for policy in Policy.all {
        <button
          class="plain policy policy-{policy.name}"
          aria-pressed={player.settings.policy == policy}
          on.click={composer.change_settings(player.minute, it => it.policy = policy)}
        >
          <Sketch stops={first_stops(composer.house, player.movement_span, policy)}/>
          {policy.label}
        </button>
      }
    </div>
    <p class="muted">{player.settings.policy.effect}</p>
    <label class="setting">
      "Ring floors softly in passing"
      <input
        type="checkbox"
        role="switch"
        checked={player.settings.rings_in_passing}
        on.change={composer.change_settings(player.minute, it => it.rings_in_passing = checked)}
      />
    </label>
    <Count
      label="Cars"
      most={most_cars}
      count={player.settings.cars}
      on.choose={composer.change_settings(player.minute, it => it.cars = value)}
    />
    <p class="scope">"The whole evening"</p>
    <Count
      label="People per car"
      most={largest_car}
      count={composer.house.capacity}
      on.choose={composer.change(house => house.capacity = value)}
    />
  </section>
}

// The first car's stops in this movement, if it had that policy.
fn first_stops(take house: House, movement: Span, policy: Policy) -> List<Floor> {
  house.movements.set(movement.from, Settings { ..house.settings_at(movement.from), policy })
  cars = play_out(house)[movement.from..movement.until].map(scene => scene.cars[0])
  var stops = cars.filter(car => car.activity is :stopped(_)).map(car => car.floor)
  stops.truncate(sketched_stops)
  stops
}

// The shape of the tune that the first car would begin with.
view Sketch(stops: List<Floor>) {
  live points = List.filled_by(stops.size, i => "{4 + 5 * i},{4 + 4 * (top_floor - stops[i])}")

  <svg viewBox="0 0 {5 * sketched_stops + 3} 40" aria-hidden="true">
    <polyline points={@points.join(" ")}/>
  </svg>
}

view Count(label: Str, most: Int, count: Int, on.choose: Int) {
  <div class="setting">
    {label}
    <div class="segmented" role="group" aria-label={label}>
      for choice in 1..=most {
        <button
          aria-label="{label}: {choice}"
          aria-pressed={choice == count}
          on.click={on.choose(choice)}
        >
          "{choice}"
        </button>
      }
    </div>
  </div>
}

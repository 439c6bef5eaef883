// Every movement of the evening, and the controls that divide it.
import icons { Icon }
import widgets/toasts
import ./clock { Minute, clock_time }
import ./composer
import ./movement { Movement, Refusal, most_movements, shortest_movement }
import ./player
import ./ruler { Ruler }

pub view Strip() {
  <section class="strip" aria-label="Movements">
    <div class="tools">
      <h2>"Movements"</h2>
      <div class="row">
        <button class="small" on.click={split(player.minute)}>
          <Icon name={icons.scissors}/>"Split here"
        </button>
        <button
          class="small"
          disabled={player.movement_at == 0}
          on.click={composer.change(house => house.movements.join(player.movement_at))}
        >
          <Icon name={icons.arrow_left_to_line}/>"Join to previous"
        </button>
        <label class="loop">
          <input
            type="checkbox"
            role="switch"
            checked={player.is_looping}
            on.change={player.set_looping(checked)}
          />
          "Loop this movement"
        </label>
      </div>
    </div>
    <div>
      <Ruler/>
      <div class="cards">
        for at, movement in composer.house.movements.all key at {
          <Card at={at} movement={movement}/>
        }
      </div>
    </div>
  </section>
}

view Card(at: Size, movement: Movement) {
  <button
    class="plain movement"
    aria-current={at == player.movement_at}
    on.click={player.go_to_movement(at)}
  >
    <b>"{at + 1} · {clock_time(movement.start)}"</b>
    <span>{movement.settings.policy.label}</span>
    <span>{movement.settings.tuning()?.label else "Own tuning"}</span>
    <span class="cars">{movement.settings.cars.with_noun("car", "cars")}</span>
  </button>
}

// Says which movement the controls beside it show and change.
pub view WhichMovement() {
  <p class="scope">"Movement {player.movement_at + 1}, {player.movement_span.times()}"</p>
}

fn split(minute: Minute) {
  composer.change(house => {
    refusal = house.movements.split(minute) else return
    toasts.show(explain(refusal, minute))
  })
}

fn explain(refusal: Refusal, minute: Minute) -> Text {
  match refusal {
    :too_many => "An evening can’t have more than {most_movements} movements."
    :starts_here => "A movement already starts at {clock_time(minute)}."
    :too_short(part) => "A movement needs at least {shortest_movement} minutes, and {part.times()} is only {part.length()}."
  }
}

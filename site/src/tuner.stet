// The controls that give each floor its pitch.
import browser
import ./composer
import ./floors { Floor, floor_title, lobby, top_floor }
import ./layout { middle_y, stage_height }
import ./pitch { Pitch, Tuning, highest_pitch, lowest_pitch, pitch_name, pitches_of }
import ./player
import ./strip { WhichMovement }

// A column with each floor's pitch at that floor's height.
pub view Pitches() {
  <div class="pitches">
    <p class="which" data-tip="These are the pitches of movement {player.movement_at + 1}">
      "Mvt {player.movement_at + 1}"
    </p>
    for floor in reverse lobby..=top_floor { <PitchList floor={floor}/> }
  </div>
}

view PitchList(floor: Floor) {
  // The start of this list's movement, which is the clock's unless the list has stayed open.
  var start = player.movement_span.from

  // No event says that a list has closed.
  task follow_clock {
    restart on player.movement_span.from

    while @start != player.movement_span.from and may_be_open(floor) { await sleep(50ms) }
    @start = player.movement_span.from
  }

  fn tune(pitch: Pitch) {
    composer.change_settings(@start, it => it.pitches[floor] = pitch)
    player.audition(floor, pitch)
    @start = player.movement_span.from
  }

  <select
    id="pitch-{floor}"
    aria-label="{floor_title(floor)} pitch"
    class.chiming={player.scene.cars.any(car => car.is_open_at(floor))}
    style.top="{100.0 * F64(middle_y(floor)) / F64(stage_height)}%"
    value={composer.house.settings_at(@start).pitches[floor]}
    on.pointerdown={if event.target_is_self { @start = player.movement_span.from }}
    on.change={tune(value)}
  >
    for choice in reverse lowest_pitch..=highest_pitch {
      <option value="{choice}">{pitch_name(choice)}</option>
    }
  </select>
}

// An older browser can't tell. There, a list counts as open until it's left, changed or pressed
// again.
fn may_be_open(floor: Floor) -> Bool {
  can_tell = window.supports("CSS") and CSS.supports("selector(:open)")
  not Window.find("#pitch-{floor}:{if can_tell { "open" } else { "focus" }}", "id").is_empty()
}

pub view Tunings() {
  <section class="panel" aria-label="Pitches">
    <h2>"Pitches"</h2>
    <WhichMovement/>
    <p class="muted">"Tune one floor beside its window, or all of them here."</p>
    <div class="row tunings">
      for tuning in Tuning.all {
        <button
          class="small"
          aria-pressed={player.settings.tuning() == tuning}
          on.click={composer.change_settings(player.minute, it => it.pitches = pitches_of(tuning))}
        >
          {tuning.label}
        </button>
      }
    </div>
  </section>
}

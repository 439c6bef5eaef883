// The controls that give each floor its pitch.
import ./composer
import ./floors { Floor, floor_title, lobby, top_floor }
import ./layout { middle_y, stage_height }
import ./pitch { Pitch, Tuning, highest_pitch, lowest_pitch, pitch_name, pitches_of }
import ./player
import ./strip { WhichMovement }

// A column with each floor's pitch at that floor's height.
pub view Pitches() {
  <div class="pitches">
    for floor in reverse lobby..=top_floor {
      <select
        aria-label="{floor_title(floor)} pitch"
        class.chiming={player.scene.cars.any(car => car.is_open_at(floor))}
        style.top="{100.0 * F64(middle_y(floor)) / F64(stage_height)}%"
        value={player.settings.pitches[floor]}
        on.change={tune(floor, value)}
      >
        for choice in reverse lowest_pitch..=highest_pitch {
          <option value="{choice}">{pitch_name(choice)}</option>
        }
      </select>
    }
  </div>
}

fn tune(floor: Floor, pitch: Pitch) {
  composer.change_settings(player.minute, it => it.pitches[floor] = pitch)
  player.audition(floor)
}

pub view Tunings() {
  <section class="panel" aria-label="Pitches">
    <h2>"Pitches"</h2>
    <WhichMovement/>
    <p class="muted">"Tune one floor beside its window, or all of them here."</p>
    <div class="row tunings">
      for tuning in Tuning.all {
        <button
          class="small"
          aria-pressed={player.settings.tuning() == tuning}
          on.click={composer.change_settings(player.minute, it => it.pitches = pitches_of(tuning))}
        >
          {tuning.label}
        </button>
      }
    </div>
  </section>
}

// How one resident's plans work out, in words. The drawings tell this only to a pointer.
import ./clock { clock_time }
import ./composer
import ./floors { on_floor }
import ./place { Place }
import ./player
import ./score { spans_at_home }

// `who` is a position among the house's residents.
pub view Whereabouts(who: Size) {
  live lit_times = spans_at_home(composer.scenes, who).map(span => span.times())

  <div class="muted">
    <p class="whereabouts">
      "At {clock_time(player.minute)}: {describe(player.scene.places[who])}"
    </p>
    <p class="stays">
      if @lit_times.is_empty() {
        "Never lights the window"
      } else {
        "Keeps the window lit: {@lit_times.join(", ")}"
      }
    </p>
  </div>
}

fn describe(place: Place) -> Text {
  match place {
    :away => "still out"
    :waiting(trip) => "waiting for car {trip.car + 1} {on_floor(trip.from)}"
    :riding(trip) => "riding car {trip.car + 1} to floor {trip.to}"
    :visiting(floor) => "visiting floor {floor}"
    :home => "home and awake"
    :asleep => "asleep"
  }
}

// The whole evening to scale, with a handle on the start of each later movement.
import ./clock { Minute, clock_time, evening_minutes, last_minute }
import ./composer
import ./dragging { dragging }
import ./grip { grip_on_start }
import ./hand
import ./player

// How far from a handle a press may be, in pixels. The nearest handle takes it.
const reach = 22.0

// How far Page Up and Page Down move a start, in minutes.
const long_step = 15

live movements = composer.house.movements

pub view Ruler() {
  live drag = dragging(minute_on_ruler)
  live tap = hand.tap(on.tap: player.go_to_movement(@movements.position_at(value)))

  fn press(event: PointerEvent) {
    minute = minute_on_ruler(event)
    at = handle_near(minute, event.width) else return @tap.press(event, minute)
    @drag.press(event, grip_on_start(@movements, at, minute))
  }

  <div
    class="ruler"
    class.dragging={@drag.is_on}
    on.pointerdown={press(event)}
    on.pointermove={@drag.move(event)}
    on.pointerup={
      @tap.lift()
      @drag.lift(event)
    }
    on.pointercancel={
      @tap.cancel()
      @drag.cancel(event)
    }
  >
    <span
      class="current"
      style.left="{percent_of_evening(player.movement_span.from)}%"
      style.width="{percent_of_evening(player.movement_span.length())}%"
    ></span>
    <span class="clock-hand" style.left="{percent_of_evening(player.minute)}%"></span>
    for at in 1..@movements.all.size { <Handle at={at}/> }
  </div>
}

view Handle(at: Size) {
  fn nudge(event: KeyEvent) {
    if event.alt or event.ctrl or event.meta { return }
    shift = shift_for(event.key) else return
    event.prevent_default()
    wanted = @movements.all[at].start + shift
    composer.adjust(:keys_on_start(at), house => house.movements.move_start(at, wanted))
  }

  start = @movements.all.get(at)?.start else return
  (earliest, latest) = @movements.leeway(at)

  <span
    class="start"
    role="slider"
    tabindex="0"
    aria-label="Start of movement {at + 1}"
    aria-valuemin={earliest}
    aria-valuemax={latest}
    aria-valuenow={start}
    aria-valuetext={clock_time(start)}
    data-tip="Drag to move this start"
    style.left="{percent_of_evening(start)}%"
    on.keydown={nudge(event)}
    on.blur={composer.end(:keys_on_start(at))}
  >
    "{at + 1}"
  </span>
}

table shift_for(key: Str) -> Int? {
  "ArrowLeft" or "ArrowDown" => -1
  "ArrowRight" or "ArrowUp"  => 1
  "PageDown"                 => -long_step
  "PageUp"                   => long_step
  "Home"                     => -evening_minutes
  "End"                      => evening_minutes
  else                       => none
}

fn handle_near(minute: Minute, width: F64) -> Size? {
  nearest = try @movements.all[1..].min_by(it => (it.start - minute).abs())
  if width * percent_of_evening((nearest.start - minute).abs()) / 100.0 > reach { return none }
  @movements.position_at(nearest.start)
}

fn percent_of_evening(minutes: Int) -> F64 { 100.0 * F64(minutes) / F64(evening_minutes) }

fn minute_on_ruler(event: PointerEvent) -> Minute {
  (F64(evening_minutes) * event.x / event.width).round().to_int_clamped(0, last_minute)
}

// The whole evening to scale, with a handle on the start of each later movement.
import ./clock { Minute, clock_time, evening_minutes, last_minute }
import ./composer
import ./hand { handle_slack, hold }
import ./player

// How far from a handle a press may be, in pixels. The nearest handle takes it.
const reach = 22.0

// How far Page Up and Page Down move a start, in minutes.
const long_step = 15

// A movement whose start is being dragged, and where that was when it was pressed.
data Held { at: Size, start: Minute, pressed_at: Minute }

live movements = composer.house.movements

pub view Ruler() {
  var held: Held? = none
  var as_dragged = @movements
  live pointer = hold(handle_slack, on.drag: drag(value), on.cancel: cancel(), on.release: let_go())

  // A press away from the handles counts once it's let go, since a finger may be scrolling.
  var pressed: Minute? = none

  fn press(event: PointerEvent) {
    if not hand.may_press(event) { return }
    minute = minute_under(event)
    at = handle_near(minute, event.width) else {
      @pressed = minute
      return
    }

    @held = Held { at, start: @movements.all[at].start, pressed_at: minute }
    @as_dragged = @movements
    @pointer.begin(event)
  }

  // If something else has changed the movements, such as Undo, that stands and the drag is over.
  fn put(at: Size, start: Int) {
    if @movements != @as_dragged { return let_go() }
    composer.adjust(:drag, house => house.movements.move_start(at, start))
    @as_dragged = @movements
  }

  fn drag(event: PointerEvent) {
    if @held is some(held) {
      put(held.at, held.start + minute_under(event) - held.pressed_at)
    }
  }

  fn let_go() { @held = none }

  fn cancel() {
    if @held is some(held) { put(held.at, held.start) }
    let_go()
  }

  // A finger that's resting here when another takes hold of something isn't a press.
  task forget_press {
    run while hand.holder is not none

    @pressed = none
  }

  task cancel_on_escape {
    run while @held is not none

    await Window.wait_for_key("Escape")
    cancel()
  }

  <div
    class="ruler"
    class.dragging={@held is not none}
    on.pointerdown={press(event)}
    on.pointermove={@pointer.move(event)}
    on.pointerup={
      if @pressed.take() is some(minute) { player.go_to_movement(@movements.position_at(minute)) }
      @pointer.lift(event)
    }
    on.pointercancel={
      @pressed = none
      @pointer.cancel(event)
    }
  >
    <span
      class="current"
      style.left="{percent(player.span.from)}%"
      style.width="{percent(player.span.length())}%"
    ></span>
    <span class="hand" style.left="{percent(player.minute)}%"></span>
    for at in 1..@movements.all.size { <Handle at={at}/> }
  </div>
}

view Handle(at: Size) {
  fn nudge(event: KeyEvent) {
    if event.alt or event.ctrl or event.meta { return }
    shift = shift_for(event.key) else return
    event.prevent_default()
    wanted = @movements.all[at].start + shift
    composer.adjust(:keys_on_start(at), house => house.movements.move_start(at, wanted))
  }

  start = @movements.all.get(at)?.start else return
  (earliest, latest) = @movements.leeway(at)

  <span
    class="start"
    role="slider"
    tabindex="0"
    aria-label="Start of movement {at + 1}"
    aria-valuemin={earliest}
    aria-valuemax={latest}
    aria-valuenow={start}
    aria-valuetext={clock_time(start)}
    data-tip="Drag to move this start"
    style.left="{percent(start)}%"
    on.keydown={nudge(event)}
    on.blur={composer.end(:keys_on_start(at))}
  >
    "{at + 1}"
  </span>
}

table shift_for(key: Str) -> Int? {
  "ArrowLeft" or "ArrowDown" => -1
  "ArrowRight" or "ArrowUp"  => 1
  "PageDown"                 => -long_step
  "PageUp"                   => long_step
  "Home"                     => -evening_minutes
  "End"                      => evening_minutes
  else                       => none
}

fn handle_near(minute: Minute, width: F64) -> Size? {
  nearest = try @movements.all[1..].min_by(it => (it.start - minute).abs())
  if width * percent((nearest.start - minute).abs()) / 100.0 > reach { return none }
  @movements.position_at(nearest.start)
}

fn percent(minutes: Int) -> F64 { 100.0 * F64(minutes) / F64(evening_minutes) }

fn minute_under(event: PointerEvent) -> Minute {
  (F64(evening_minutes) * event.x / event.width).round().to_int_clamped(0, last_minute)
}

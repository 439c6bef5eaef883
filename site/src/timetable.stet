// Everyone's plans, on the same hours as the score.
import icons { Icon }
import ./clock { Minute, Span, clock_time, evening_minutes }
import ./composer
import ./dragging { dragging }
import ./grip { grip_on_plans }
import ./layout { minute_at, minutes_in, score_width, time_x }
import ./mishaps { Mishap, mishaps }
import ./planner { Planner }
import ./player
import ./resident { Resident }
import ./selection

// How far from a handle a press may be, in pixels.
const reach = 9.0

// Any more than this wait behind a button.
const few_warnings = 5

// Each resident's, in the house's order.
live all_mishaps = List.filled_by(
  composer.house.residents.size,
  who => mishaps(composer.house, composer.scenes, who),
)

pub view Timetable() {
  <section class="panel timetable" aria-label="Residents" tabindex="-1">
    <header>
      <h2>"Residents"</h2>
      <p class="muted">"Drag an arrival, a visit or a bedtime. Pick a name for more."</p>
      <MoveIn/>
    </header>
    if composer.house.residents.is_empty() {
      <p class="empty">"Move someone in, and their ride home will be the first notes."</p>
    } else {
      <ul>
        for who, resident in composer.house.residents {
          <Row resident={resident} troubles={@all_mishaps[who]}/>
        }
      </ul>
    }
    <Mishaps/>
  </section>
}

view MoveIn() {
  live is_full = composer.house.free_id() is none

  fn move_in() {
    selection.choose(composer.house.free_id())
    composer.change(house => house.move_in())
  }

  <button class="small" disabled={@is_full} on.click={move_in()}>
    if @is_full { "The house is full" } else { <Icon name={icons.user_plus}/> "Move someone in" }
  </button>
}

view Mishaps() {
  var shows_all = false
  live warnings = List
    .filled_by(composer.house.residents.size, who => who)
    .filter(who => not selection.leaves_out([who]))
    .flat_map(who => @all_mishaps[who].map(it => it.warning))
  live can_fold = @warnings.size > few_warnings and selection.position is none
  live shown = if @can_fold and not @shows_all { few_warnings } else { @warnings.size }

  // The button comes first, so that it stays where it was pressed.
  if @can_fold {
    <button
      class="small more-mishaps"
      aria-expanded={@shows_all}
      on.click={@shows_all = not @shows_all}
    >
      if @shows_all {
        "Show only {few_warnings} of {@warnings.size} warnings"
      } else {
        "Show all {@warnings.size} warnings"
      }
    </button>
  }
  for at, warning in @warnings[..@shown] key at {
    <p class="mishap warning"><Icon name={icons.info}/>{warning}</p>
  }
}

view Row(resident: Resident, troubles: List<Mishap>) {
  live is_open = selection.chosen == resident.id

  <li class.open={@is_open} style.--hue="{resident.hue()}">
    <button class="plain name" aria-expanded={@is_open} on.click={selection.toggle(resident.id)}>
      {resident.name}
    </button>
    <Track resident={resident} troubles={troubles}/>
    if @is_open { <Planner resident={resident}/> }
  </li>
}

view Track(resident: Resident, troubles: List<Mishap>) {
  live drag = dragging(minute_on_track)

  fn press(event: PointerEvent) {
    minutes_in_reach =
      minutes_in(player.in_view, reach / event.width).round().to_int_clamped(0, evening_minutes)
    @drag.press(
      event,
      grip_on_plans(resident, minute_on_track(event), minutes_in_reach, player.in_view),
    )
  }

  <div
    class="track"
    class.dragging={@drag.is_on}
    data-resident={resident.name}
    on.pointerdown={press(event)}
    on.pointermove={@drag.move(event)}
    on.pointerup={@drag.lift(event)}
    on.pointercancel={@drag.cancel(event)}
  >
    <Plans resident={resident} troubles={troubles}/>
    <span class="now" style.left="{left_percent(player.minute)}%"></span>
  </div>
}

view Plans(resident: Resident, troubles: List<Mishap>) {
  (arrival, bedtime) = (resident.schedule.arrival(), resident.schedule.bedtime())

  if player.in_view.overlap(Span { from: arrival, until: bedtime }) is some(shown) {
    <span
      class="stay"
      style.left="{left_percent(shown.from)}%"
      style.right="{100.0 - left_percent(shown.until)}%"
    ></span>
  }
  for i, visit in resident.schedule.visits() key i {
    shown = player.in_view.overlap(visit.span()) else continue
    warning = troubles.first_where(it => it.visits.has(visit))?.warning
    <span
      class="visit"
      class.troubled={warning is not none}
      class.began-earlier={visit.from < shown.from}
      class.ends-later={visit.until > shown.until}
      style.left="{left_percent(shown.from)}%"
      style.right="{100.0 - left_percent(shown.until)}%"
      data-tip="Visits floor {visit.host} from {visit.span().times()}"
    >
      "→{visit.host}"
    </span>

    // This is outside the visit, which may be too narrow to hold it.
    if warning is some(text) {
      <span
        class="sign"
        role="img"
        aria-label="Warning: {text}"
        style.left="{(left_percent(shown.from) + left_percent(shown.until)) / 2.0}%"
        data-tip={text}
      >
        "!"
      </span>
    }
  }
  if player.in_view.touches(arrival) {
    <span
      class="handle arrival"
      style.left="{left_percent(arrival)}%"
      data-tip="Comes home to floor {resident.home} at {clock_time(arrival)}"
    >
      "{resident.home}"
    </span>
  }
  if player.in_view.touches(bedtime) {
    <span
      class="handle bedtime"
      style.left="{left_percent(bedtime)}%"
      data-tip="Goes to bed at {clock_time(bedtime)}"
    >
      <Icon name={icons.moon}/>
    </span>
  }
}

// How far along a track this minute is drawn.
fn left_percent(minute: Int) -> F64 {
  100.0 * F64(time_x(player.in_view, minute)) / F64(score_width)
}

fn minute_on_track(event: PointerEvent) -> Minute {
  minute_at(player.in_view, event.x / event.width)
}

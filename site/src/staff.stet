// The score, drawn with a line for each floor and time running to the right.
import ./clock { clock_time, evening_minutes, first_hour }
import ./composer
import ./floors { Floor, lobby, top_floor }
import ./layout {
  ceiling_y, floor_height, ground_y, middle_y, minute_at, roof_y, score_width, stage_height, time_x,
}
import ./pitch { pitch_name }
import ./player
import ./score { Note, stays_at_home }
import ./selection

const height = stage_height - roof_y
const lane_height = 4
const chime_radius = 7

pub view Staff() {
  var is_scrubbing = false

  fn scrub(event: PointerEvent) {
    if @is_scrubbing { player.seek(minute_at(event.x / event.width)) }
  }

  // A finger scrolls the score, so it moves the clock only by tapping.
  <svg
    class="staff"
    viewBox="0 {roof_y} {score_width} {height}"
    role="img"
    aria-label="The score"
    on.pointerdown={
      @is_scrubbing = event.button == 0 and not event.touch
      scrub(event)
    }
    on.pointermove={scrub(event)}
    on.pointerup={
      if event.touch { player.seek(minute_at(event.x / event.width)) }
      @is_scrubbing = false
    }
    on.pointercancel={@is_scrubbing = false}
  >
    <Paper/>
    <Windows/>
    <Routes/>
    <Chimes/>
    <path
      class="playhead"
      d="M 0 {roof_y} V {ground_y}"
      style.translate="{time_x(player.minute)}px 0"
    />
  </svg>
}

view Paper() {
  for floor in lobby..=top_floor {
    <rect
      class="line"
      class.shaded={floor % 2 == 1}
      y={ceiling_y(floor)}
      width={score_width}
      height={floor_height - 1}
    />
    for minute in 0..evening_minutes by 120 {
      <text class="line-name" x={time_x(minute) + 12} y={ceiling_y(floor) + 40}>
        {pitch_name(composer.house.settings_at(minute).pitches[floor])}
      </text>
    }
  }
  for hour in 0..evening_minutes / 60 {
    <path class="bar-line" d="M {time_x(60 * hour)} {roof_y} V {ground_y + 18}"/>
    <text class="hour" x={time_x(60 * hour) + 5} y={ground_y + 17}>"{first_hour + hour} pm"</text>
  }
}

fn describe(note: Note) -> Text {
  "{clock_time(note.from)} · {pitch_name(note.pitch)} · {note.story}"
}

// A window's note is a band, with a thread in it for each person who's keeping it lit.
view Windows() {
  for i, note in composer.notes.filter(it => it.voice == :window) key i {
    <rect
      class="held"
      x={time_x(note.from)}
      y={middle_y(note.floor) - 15}
      width={time_x(note.until) - time_x(note.from)}
      height="30"
      rx="5"
      data-tip={describe(note)}
    />
  }
  for who, resident in composer.house.residents {
    <g class="threads" class.dim={selection.leaves_out([who])} style.--hue="{resident.hue()}">
      for i, stay in stays_at_home(composer.scenes, who) key i {
        <path
          d="M {time_x(stay.from)} {thread_y(who)} H {time_x(stay.until)}"
          data-tip="{clock_time(stay.from)} to {clock_time(stay.until)} · {resident.name} is home"
        />
      }
    </g>
  }
}

// A household's threads are spread evenly about the middle of its line.
fn thread_y(who: Size) -> Int {
  home = composer.house.residents[who].home
  lane = composer.house.residents[..who].count(other => other.home == home)
  lanes = composer.house.household_size(home)
  middle_y(home) + (2 * lane + 1 - lanes) * min(lane_height * lanes, 14) / lanes
}

// Each car has its own track within a line, so that two can chime together and both be seen.
fn route_y(car: Int, floor: Floor) -> Int {
  middle_y(floor) + (2 * car + 1 - composer.house.cars) * chime_radius
}

view Routes() {
  for car in 0..composer.house.cars {
    points = List.filled_by(
      evening_minutes,
      minute => "{time_x(minute)},{route_y(car, composer.scenes[minute].cars[car].floor)}",
    )
    <polyline class="route route-{car}" points={points.join(" ")}/>
  }
}

view Chimes() {
  for i, note in composer.notes key i {
    car = note.car else continue
    resident = composer.house.residents[note.cause]
    <g
      class="note {note.voice.name}"
      class.dim={selection.leaves_out(note.company + [note.cause])}
      class.ringing={note.from == player.minute}
      transform="translate({time_x(note.from)} {route_y(car, note.floor)})"
      style.--hue="{resident.hue()}"
      data-tip={describe(note)}
    >
      if note.voice == :chime {
        <circle class="ripple" r={chime_radius}/>
        <circle r={chime_radius}/>
        <text y="3.2">{resident.initial()}</text>
      } else {
        <circle r="2.6"/>
      }
    </g>
  }
}

// Says who caused the latest chime.
pub view Caption() {
  live latest =
    composer.notes.last_where(note => note.voice == :chime and note.from <= player.minute)

  <div class="caption">
    if @latest is some(note) {
      <b style.--hue="{composer.house.residents[note.cause].hue()}">{pitch_name(note.pitch)}</b>
      <div>
        <p>{note.story}</p>
        if not note.company.is_empty() {
          <small>"Sharing the stop: {composer.house.names_of(note.company)}"</small>
        }
      </div>
    } else {
      <p>"The house is quiet."</p>
    }
  </div>
}

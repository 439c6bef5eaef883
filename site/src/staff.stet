// The score, drawn with a line for each floor and time running to the right.
import ./clock { Span, clock_time, first_hour, spans_where, whole_evening }
import ./composer
import ./floors { Floor, lobby, top_floor }
import ./layout {
  break_margin, ceiling_y, floor_height, ground_y, middle_y, minute_at, drawn_width, roof_y,
  score_width, stage_height, time_x,
}
import ./pitch { pitch_name }
import ./player
import ./score { Note, spans_at_home }
import ./selection

const height = stage_height - roof_y
const lane_height = 4
const chime_radius = 7
const name_width = 30

pub view Staff() {
  var is_scrubbing = false

  fn scrub(event: PointerEvent) {
    if @is_scrubbing { seek_to(event) }
  }

  // A finger scrolls the score, so it moves the clock only by tapping.
  <svg
    class="staff"
    viewBox="0 {roof_y} {score_width} {height}"
    role="img"
    aria-label="The score"
    on.pointerdown={
      @is_scrubbing = event.button == 0 and not event.touch
      scrub(event)
    }
    on.pointermove={scrub(event)}
    on.pointerup={
      if event.touch { seek_to(event) }
      @is_scrubbing = false
    }
    on.pointercancel={@is_scrubbing = false}
  >
    <Paper/>
    <Windows/>
    <Routes/>
    <Chimes/>
    <path
      class="playhead"
      d="M 0 {roof_y} V {ground_y}"
      style.translate="{x_of(player.minute)}px 0"
    />
  </svg>
}

fn x_of(minute: Int) -> Int { time_x(player.in_view, minute) }

// The clock stays in view, or a drag past the edge would loop one movement after another.
fn seek_to(event: PointerEvent) {
  minute = minute_at(player.in_view, event.x / event.width)
  player.seek(minute.clamp(player.in_view.from, player.in_view.until - 1))
}

view Paper() {
  for floor in lobby..=top_floor {
    <rect
      class="line"
      class.shaded={floor % 2 == 1}
      y={ceiling_y(floor)}
      width={score_width}
      height={floor_height - 1}
    />
  }
  for minute in layout.bar_lines(player.in_view) {
    <path class="bar-line" d="M {x_of(minute)} {roof_y} V {ground_y + 18}"/>
    <text class="hour" x={x_of(minute) + 5} y={ground_y + 17}>
      if player.in_view == whole_evening {
        "{first_hour + minute / 60} pm"
      } else {
        "{clock_time(minute)}"
      }
    </text>
  }
  if player.in_view != whole_evening {
    <text class="hour last" x={x_of(player.in_view.until)} y={ground_y + 17}>
      {clock_time(player.in_view.until)}
    </text>
  }
  for at in 0..composer.house.movements.all.size { <Section at={at}/> }
}

// A movement's opening line, and its pitches' names, which are repeated for a score that scrolls.
view Section(at: Size) {
  movement = composer.house.movements.all.get(at) else return

  if not player.in_view.has(movement.start) { return }

  (left, right) = (x_of(movement.start), x_of(composer.house.movements.span(at).until))

  if at > 0 {
    <path class="movement-line" d="M {left} {roof_y} V {ground_y}"/>
  }
  for x in left..=right - name_width by drawn_width / 3 {
    for floor in lobby..=top_floor {
      <text class="line-name" x={x + 12} y={ceiling_y(floor) + 40}>
        {pitch_name(movement.settings.pitches[floor])}
      </text>
    }
  }
}

fn describe(note: Note) -> Text {
  "{clock_time(note.from)} · {pitch_name(note.pitch)} · {note.story}"
}

// A window's note is a band, with a thread in it for each person who's keeping it lit.
view Windows() {
  live breaks = List.filled_by(top_floor + 1, floor => pitch_changes(floor))

  for i, note in composer.notes.filter(it => it.voice == :window) key i {
    shown = player.in_view.overlap(note.span()) else continue
    (left, right) = layout.pieces(player.in_view, shown, @breaks[note.floor])[0]
    <rect
      class="held"
      x={left}
      y={middle_y(note.floor) - 15}
      width={right - left}
      height="30"
      rx="5"
      data-tip={describe(note)}
    />
  }
  for who, resident in composer.house.residents {
    <g class="threads" class.dim={selection.leaves_out([who])} style.--hue="{resident.hue()}">
      for i, span in spans_at_home(composer.scenes, who) key i {
        shown = player.in_view.overlap(span) else continue
        pieces = layout.pieces(player.in_view, shown, @breaks[resident.home])
        <path
          d={pieces.map(((left, right)) => "M {left} {thread_y(who)} H {right}").join(" ")}
          data-tip="{span.times()} · {resident.name} is home"
        />
      }
    </g>
  }
  for floor, minutes in @breaks key floor {
    for minute in minutes {
      <path
        class="break"
        d="M {x_of(minute) - break_margin} {middle_y(floor) - 15} v 30 m {2 * break_margin} 0 v -30"
      />
    }
  }
}

// The minutes in view at which one of a floor's held notes gives way to another.
fn pitch_changes(floor: Floor) -> List<Int> {
  held = composer.notes.filter(it => it.voice == :window and it.floor == floor)
  var minutes = List<Int>()
  for at in 1..held.size {
    from = held[at].from
    if held[at - 1].until == from and player.in_view.from < from < player.in_view.until {
      minutes.push(from)
    }
  }

  minutes
}

// A household's threads are spread evenly about the middle of its line.
fn thread_y(who: Size) -> Int {
  home = composer.house.residents[who].home
  lane = composer.house.residents[..who].count(other => other.home == home)
  lanes = composer.house.household_size(home)
  middle_y(home) + (2 * lane + 1 - lanes) * min(lane_height * lanes, 14) / lanes
}

// Each car has its own track within a line, so that two can chime together and both be seen.
fn route_y(car: Int, floor: Floor) -> Int {
  middle_y(floor) + (2 * car + 1 - composer.shafts) * chime_radius
}

view Routes() {
  for car in 0..composer.shafts {
    for i, shift in shifts(car) key i {
      points = List
        .filled_by(shift.length(), at => shift.from + at)
        .map(minute => "{x_of(minute)},{route_y(car, composer.scenes[minute].cars[car].floor)}")
      <polyline class="route route-{car}" points={points.join(" ")}/>
    }
  }
}

// The stretches in view in which a car isn't parked.
fn shifts(car: Size) -> List<Span> {
  spans_where(
    player.in_view.from,
    player.in_view.until,
    minute => not composer.scenes[minute].is_parked(composer.house, minute, car),
  )
}

view Chimes() {
  for i, note in composer.notes key i {
    if not player.in_view.has(note.from) { continue }
    car = note.car else continue
    resident = composer.house.residents[note.cause]
    <g
      class="note {note.voice.name}"
      class.dim={selection.leaves_out(note.company + [note.cause])}
      class.ringing={note.from == player.minute}
      transform="translate({x_of(note.from)} {route_y(car, note.floor)})"
      style.--hue="{resident.hue()}"
      data-tip={describe(note)}
    >
      if note.voice == :chime {
        <circle class="ripple" r={chime_radius}/>
        <circle r={chime_radius}/>
        <text y="3.2">{resident.initial()}</text>
      } else {
        <circle r="2.6"/>
      }
    </g>
  }
}

// Says who caused the latest chime.
pub view Caption() {
  live latest = composer.notes.last_where(
    note => note.voice == :chime and player.in_view.from <= note.from <= player.minute
  )

  <div class="caption">
    if @latest is some(note) {
      <b style.--hue="{composer.house.residents[note.cause].hue()}">{pitch_name(note.pitch)}</b>
      <div>
        <p>{note.story}</p>
        if not note.company.is_empty() {
          <small>"Sharing the stop: {composer.house.names_of(note.company)}"</small>
        }
      </div>
    } else if player.in_view.from > 0 {
      <p>"No chime yet in this movement."</p>
    } else {
      <p>"The house is quiet."</p>
    }
  </div>
}

// The form for one resident. It can do all that dragging can, with a keyboard.
import icons { Icon }
import ./clock { Minute, clock_time, whole_evening }
import ./composer
import ./floors { Apartment, top_floor }
import ./history { Gesture }
import ./resident { Resident }
import ./schedule { Visit, start_of_visit }
import ./selection
import ./slider { Slider }
import ./whereabouts { Whereabouts }

pub view Planner(resident: Resident) {
  live last = resident.schedule.times.size - 1

  <div class="planner">
    <div class="fields">
      <Name resident={resident}/>
      <Home resident={resident}/>
    </div>
    <div class="fields">
      <Time label="Comes home" resident={resident} at={0}/>
      <Time label="Goes to bed" resident={resident} at={@last}/>
    </div>
    for number, visit in resident.schedule.visits() key number {
      <VisitFields resident={resident} number={number} visit={visit}/>
    }
    if composer.house.position_of(resident.id) is some(who) { <Whereabouts who={who}/> }
    <div class="row">
      <button
        class="small"
        disabled={not resident.schedule.has_room_for_visit()}
        on.click={composer.change_resident(resident.id, it => it.visit_a_neighbor())}
      >
        <Icon name={icons.plus}/>
        "Add a visit"
      </button>
      <button
        class="small ghost danger end"
        on.click={
          composer.change(house => house.move_out(resident.id))
          selection.choose(none)
        }
      >
        "Move out"
      </button>
    </div>
  </div>
}

view VisitFields(resident: Resident, number: Size, visit: Visit) {
  <div class="fields" role="group" aria-label="Visit {number + 1}">
    <FloorChoice
      label="Visit {number + 1} is to"
      floor={visit.host}
      except={resident.home}
      on.choose={composer.change_resident(resident.id, it => it.schedule.hosts[number] = value)}
    />
    <Time label="Sets off" resident={resident} at={start_of_visit(number)}/>
    <Time label="Heads home" resident={resident} at={start_of_visit(number) + 1}/>
    <button
      class="ghost icon"
      aria-label="Cancel visit {number + 1}"
      data-tip="Cancel this visit"
      on.click={composer.change_resident(resident.id, it => it.schedule.remove_visit(number))}
    >
      <Icon name={icons.x}/>
    </button>
  </div>
}

view Name(resident: Resident) {
  // The saved name is tidied at each key, so the field keeps the exact text until it's left.
  var typed: Text? = none

  fn rename(name: Str) {
    @typed = name
    composer.adjust_resident(:typing(resident.id), resident.id, it => it.rename(name))
  }

  fn finish() {
    @typed = none
    composer.end(:typing(resident.id))
  }

  <label>
    "Name"
    <input
      maxlength="24"
      value={@typed else resident.name}
      on.input={rename(value)}
      on.blur={finish()}
    />
  </label>
}

// The arrow keys choose each floor on the way. So that those leave no mark on the visits, each of a
// run of moves starts from where the first did.
view Home(resident: Resident) {
  var before_moves = resident
  var after_moves = resident

  fn move(home: Apartment) {
    if resident != @after_moves { @before_moves = resident }
    var moved = copy @before_moves
    moved.move_to(home)
    composer.change_resident(resident.id, it => it = copy moved)
    @after_moves = moved
  }

  <FloorChoice label="Lives on" floor={resident.home} on.choose={move(value)}/>
}

view FloorChoice(label: Str, floor: Apartment, except: Apartment? = none, on.choose: Apartment) {
  <label>
    {label}
    <select value={floor} on.change={on.choose(value)}>
      for choice in reverse 1..=top_floor {
        if choice != except { <option value="{choice}">"Floor {choice}"</option> }
      }
    </select>
  </label>
}

// `at` is a position in the schedule's times.
view Time(label: Str, resident: Resident, at: Size) {
  live minute = resident.schedule.times[at]
  live keys = Gesture.keys_on_time(resident.id, at)

  fn move(gesture: Gesture, wanted: Minute) {
    composer.adjust_resident(gesture, resident.id, it => it.schedule.move_time(at, wanted))
  }

  <label>
    <span>"{label} " <b>{clock_time(@minute)}</b></span>
    <Slider
      class="slider"
      aria-label={label}
      aria-valuetext={clock_time(@minute)}
      minute={@minute}
      span={whole_evening}
      on.drag={move(:drag, value)}
      on.step={move(@keys, value)}
      on.blur={composer.end(@keys)}
    />
  </label>
}

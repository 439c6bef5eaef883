// The house, cut open to show everyone in it.
import ./composer
import ./dispatch { Car }
import ./floors { Apartment, lobby, top_floor }
import ./layout {
  Figure, ceiling_y, door_x, floor_height, ground_y, house_width, left_wall, right_wall, roof_y,
  shaft_width, shaft_x, stage_height,
}
import ./music { is_lit }
import ./player
import ./resident { Resident }

const room_height = floor_height - 5
const car_width = shaft_width - 3

pub view Building() {
  live figures = layout.figures(composer.house, player.scene)

  <svg
    class="building"
    viewBox="0 0 {house_width} {stage_height}"
    role="img"
    aria-label="The house"
  >
    <Shell cars={composer.shafts}/>
    for floor in 1..=top_floor {
      <Room
        floor={floor}
        door={door_x(composer.shafts)}
        is_on={is_lit(composer.house, player.scene, floor)}
      />
    }
    for number, car in player.scene.cars[..composer.shafts] key number {
      is_parked = player.scene.is_parked(composer.house, player.minute, number)
      <Elevator number={number} car={car} is_parked={is_parked}/>
    }
    for who, resident in composer.house.residents {
      <Person resident={resident} figure={@figures[who]}/>
    }
  </svg>
}

view Shell(cars: Int) {
  live landing = shaft_x(cars)

  <path
    class="tank"
    d="M 352 62 l 4 -14 h -3 v -24 l 19 -11 l 19 11 v 24 h -3 l 4 14 h -3 l -4 -14 h -26 l -4 14 Z"
  />
  <rect
    class="wall"
    x={left_wall + 2}
    y={roof_y - 30}
    width={cars * shaft_width + 5}
    height="30"
    rx="3"
  />
  <rect
    class="wall"
    x={left_wall}
    y={roof_y - 4}
    width={right_wall - left_wall}
    height={ground_y - roof_y + 4}
  />
  <rect
    class="cornice"
    x={left_wall - 5}
    y={roof_y - 8}
    width={right_wall - left_wall + 10}
    height="6"
    rx="2"
  />
  for floor in 1..=top_floor {
    <rect
      class="landing"
      x={@landing}
      y={ceiling_y(floor) + 2}
      width={door_x(cars) - @landing - 3}
      height={room_height}
    />
    <text class="numeral" x={@landing + 5} y={ceiling_y(floor) + 13}>"{floor}"</text>
  }
  <g transform="translate(0 {ceiling_y(lobby) + 2})">
    <rect class="lobby" x={@landing} width={right_wall - @landing - 6} height={room_height}/>
    <path class="mailboxes" d="M 290 13 h 64 M 290 22 h 64"/>
    <path class="entrance" d="M 386 39 v -20 a 14 14 0 0 1 28 0 v 20 Z m 14 0 v -34"/>
  </g>
}

// Three ways to furnish a room: a sofa, a table with chairs, and a piano with a bookcase.
const furniture: List<Text> = [
  "M 18 39 v -14 h 5 v -5 h 40 v 5 h 5 v 14 h -4 v -3 h -42 v 3 Z M 33 6 h 20 v 10 h -20 Z",
  "M 26 25 h 36 v 3 h -16 v 11 h -4 v -11 h -16 Z M 14 18 h 2 v 12 h 8 v 9 h -2 v -7 h -6 v 7 h -2 Z M 74 18 h -2 v 12 h -8 v 9 h 2 v -7 h 6 v 7 h 2 Z",
  "M 12 39 v -31 h 18 v 31 Z M 40 39 v -24 h 14 v 11 h 7 v 4 h -2 v 9 h -2 v -9 h -3 v 9 Z M 66 31 h 10 v 8 h -2 v -5 h -6 v 5 h -2 Z",
]

view Room(floor: Apartment, door: Int, is_on: Bool) {
  live width = right_wall - 6 - door

  <g
    class="room"
    class.lit={is_on}
    data-floor={floor}
    transform="translate({door} {ceiling_y(floor) + 2})"
  >
    <rect class="air" width={@width} height={room_height}/>
    <path class="beam" d="M {@width / 2 + 4} 11 h 12 l 26 28 h -64 Z"/>
    <path class="furniture" d={furniture[floor % furniture.size]}/>
    <path class="lamp" d="M {@width / 2 + 9} 0 h 2 v 5 l 6 6 h -14 l 6 -6 Z"/>
    <path class="pane" d="M {@width - 52} 6 h 22 v 17 h -22 Z m 11 0 v 17 m -11 -9 h 22"/>
  </g>
}

view Elevator(number: Int, car: Car, is_parked: Bool) {
  <g transform="translate({shaft_x(number)} 0)">
    <rect class="shaft" y={roof_y} width={car_width} height={ground_y - roof_y - 3}/>
    <path class="cable" d="M {car_width / 2} {roof_y} V {ground_y - 3}"/>
    <circle class="dial" cx={car_width / 2} cy={roof_y - 19} r="8"/>
    <text class="car-number" x={car_width / 2} y={roof_y - 15}>"{number + 1}"</text>
    <g
      class="car"
      class.open={car.activity is :stopped(_)}
      class.parked={is_parked}
      data-floor={car.floor}
      style.translate="0 {ceiling_y(car.floor) + 2}px"
    >
      <rect class="cab" width={car_width} height={room_height} rx="3"/>
      if is_parked {
        <text class="parking-sign" x={car_width / 2} y={room_height / 2 + 6}>"P"</text>
      }
      if car.activity is :moving(_) {
        <path
          class="arrow"
          d={
            if car.heading == :up {
              "M 15 8 l 4.5 -5 l 4.5 5 Z"
            } else {
              "M 15 3 l 4.5 5 l 4.5 -5 Z"
            }
          }
        />
      }
    </g>
  </g>
}

// Height and position are set separately, since people rise with their car but walk at their own
// pace.
view Person(resident: Resident, figure: Figure) {
  <g
    class="person pose-{figure.pose.name}"
    data-floor={figure.floor}
    data-tip={resident.name}
    style.--hue="{resident.hue()}"
    style.translate="0 {ceiling_y(figure.floor) + room_height + 2}px"
  >
    <g class="walker" style.translate="{figure.x}px 0">
      if figure.pose == :asleep {
        <path class="bed" d="M -17 0 v -9 h 2 v 3 h 30 v -10 h 2 v 16 h -2 v -3 h -30 v 3 Z"/>
        <circle cx="10" cy="-10" r="4"/>
        <rect x="-15" y="-12" width="20" height="6" rx="3"/>
        <text class="snore" x="-2" y="-16">"z"</text>
      } else {
        <circle cy="-23" r="4.2"/>
        <path d="M -5.5 -7 v -6 a 5.5 5 0 0 1 11 0 v 6 h -1.7 v 7 h -3 v -6 h -1.6 v 6 h -3 v -7 Z"/>
      }
    </g>
  </g>
}

import ./evening { play_out }
import ./samples { two_neighbors }
import ./surprise { surprise_house }

test "a guest is inside while the window is lit, and at the door once it's dark" {
  house = two_neighbors()
  scenes = play_out(house)
  (welcome, shut_out) = (figures(house, scenes[89])[0], figures(house, scenes[90])[0])
  expect welcome.pose == :guest and welcome.floor == 5 and welcome.x > door_x(1)
  expect shut_out.pose == :knocking and shut_out.floor == 5 and shut_out.x < door_x(1)
}

test "riders are drawn in their car, and nobody else is in a shaft" (seed: Int) {
  house = surprise_house(seed)
  for scene in play_out(house)[..120] {
    for who, figure in figures(house, scene) {
      if scene.places[who] is :riding(trip) {
        expect figure.floor == scene.cars[trip.car].floor
        expect shaft_x(trip.car) < figure.x < shaft_x(trip.car + 1)
      } else {
        expect shaft_x(house.shafts()) < figure.x < right_wall
      }
    }
  }
}

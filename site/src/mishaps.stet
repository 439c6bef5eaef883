// Plans that didn't work out, in words.
import ./clock { clock_time }
import ./house { House }
import ./music { is_lit }
import ./scene { Scene }

// A shorter wait at a door isn't worth mentioning.
const long_wait = 10

pub fn mishaps(house: House, scenes: [Scene], who: Size) -> List<Text> {
  name = house.residents[who].name
  var found = List<Text>(), waited = 0
  for minute, scene in scenes {
    if scene.places[who] is :visiting(floor) and not is_lit(house, scene, floor) {
      waited += 1
      if waited == long_wait {
        found.push(
          "From {clock_time(minute + 1 - waited)}, nobody on floor {floor} is up to let {name} in."
        )
      }
    } else {
      waited = 0
    }
  }

  if scenes.last() is some(last) and last.places[who].trip() is not none {
    found.push("{name} is still on the way at midnight.")
  }

  found
}

// Plans that didn't work out, in words.
import ./clock { clock_time }
import ./house { House }
import ./music { is_lit }
import ./scene { Scene }
import ./schedule { Visit }

// A shorter wait at a door isn't worth mentioning.
const long_wait = 10

// `visits` has those that the warning is about.
pub data Mishap { warning: Text, visits: List<Visit> = [] }

pub fn mishaps(house: House, scenes: [Scene], who: Size) -> List<Mishap> {
  (name, visits) = (house.residents[who].name, house.residents[who].schedule.visits())
  var found = List<Mishap>(), waited = 0
  for minute, scene in scenes {
    if scene.places[who] is :visiting(floor) and not is_lit(house, scene, floor) {
      waited += 1
      if waited == long_wait {
        found.push(Mishap {
          warning: "From {clock_time(minute + 1 - waited)}, nobody on floor {floor} is up to let {name} in.",
          visits: visits.filter(visit => visit.from <= minute < visit.until),
        })
      }
    } else {
      waited = 0
    }
  }

  missed = visits.filter(visit => not is_made(visit, scenes, who))
  if not missed.is_empty() {
    noun = if missed.size == 1 { "visit" } else { "visits" }
    times = missed.map(visit => clock_time(visit.from)).join(", ")
    found.push(Mishap {
      warning: "The elevators are too slow for {name}’s {noun} at {times}.",
      visits: missed,
    })
  }

  if scenes.last() is some(last) and last.places[who] is not :home | :asleep {
    found.push(Mishap { warning: "{name} is still on the way at midnight." })
  }

  found
}

fn is_made(visit: Visit, scenes: [Scene], who: Size) -> Bool {
  scenes[visit.from..visit.until].any(scene => scene.places[who] == :visiting(visit.host))
}

// Plays out a house's whole evening. The picture, the score and the sound all come from this.
import ./clock { evening_minutes }
import ./house { House }
import ./scene { Scene, riders }

// Returns the scene at each minute.
pub fn play_out(house: House) -> List<Scene> {
  claim result.size == evening_minutes

  // Every resident is in exactly one place, and no car exceeds its capacity.
  claim every scene in result { scene.places.size == house.residents.size }
  claim every scene in result {
    every car: Int { riders(scene.places, car) <= house.capacity }
  }

  // Each car obeys the house's policy, and nobody changes floors except in a car.
  claim result[0].follows(Scene(house), house)
  claim every minute in 1..result.size { result[minute].follows(result[minute - 1], house) }

  var scenes: List<Scene> = [Scene(house).next(house, 0)]
  for minute in 1..evening_minutes { scenes.push(scenes[minute - 1].next(house, minute)) }
  scenes
}

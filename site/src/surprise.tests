import ./evening { play_out }
import ./house { Capacity }
import ./movement { CarCount }
import ./samples { with_cars }
import ./score { write_score }

test "in a surprise, everyone is heard and gets to bed" (seed: Int) {
  house = surprise_house(seed)
  scenes = play_out(house)
  notes = write_score(house, scenes)
  for who in 0..house.residents.size { expect notes.any(note => note.involves(who)) }
  expect scenes[359].places.all(place => place == :asleep)
}

test "whoever the score blames for a chime gets on or off there" (
  seed: Int,
  cars: CarCount,
  capacity: Capacity,
) {
  house = House { ..with_cars(cars, surprise_house(seed)), capacity }
  scenes = play_out(house)
  for note in write_score(house, scenes).filter(it => it.voice == :chime) {
    (before, after) =
      (scenes[note.from - 1].places[note.cause], scenes[note.from].places[note.cause])
    expect (before is :riding(_)) != (after is :riding(_))
    expect after.floor(house.residents[note.cause].home) == note.floor
  }
}

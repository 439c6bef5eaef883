import ./evening { play_out }
import ./score { write_score }

test "in a surprise, everyone is heard and gets to bed" (seed: Int) {
  house = surprise_house(seed)
  scenes = play_out(house)
  notes = write_score(house, scenes)
  for who in 0..house.residents.size {
    expect notes.any(note => note.cause == who or note.company.has(who))
  }

  expect scenes[359].places.all(place => place == :asleep)
}

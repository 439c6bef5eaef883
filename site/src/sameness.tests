import ./samples { unruly_house }
import ./score { Note, write_score }

fn score_of(house: House) -> List<Note> { write_score(house, play_out(house)) }

test "a split changes nothing in the score, down to its stories" (seed: Int, minute: Minute) {
  var house = unruly_house(seed)
  _ = house.movements.split(minute)
  expect score_of(house) == score_of(unruly_house(seed))
}

fn score_before(start: Minute, house: House) -> List<Note> {
  score_of(house)
    .filter(it => it.from < start)
    .map(it => Note { ..it, until: min(it.until, start) })
}

test "new settings change nothing in the score before their movement" (
  seed: Int,
  other: Int,
  minute: Minute,
) {
  var house = unruly_house(seed)
  start = house.movements.all[house.movements.position_at(minute)].start
  house.movements.set(minute, unruly_house(other).settings_at(0))
  expect score_before(start, house) == score_before(start, unruly_house(seed))
}

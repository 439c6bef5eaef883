import ./dispatch { Policy }
import ./evening { play_out }
import ./mishaps { mishaps }
import ./music { beat_at }
import ./pitch { pitch_name }
import ./samples { eight_movements, under, with_cars }
import ./score { write_score }
import ./surprise { surprise_house }

test "the windows of the supper play its chords" {
  house = Example.supper.house()
  scenes = play_out(house)
  chords = [20, 105, 150, 210, 270, 325].map(minute => beat_at(house, scenes, minute).chord)
  expect chords.map(chord => chord.map(note => pitch_name(note.pitch)).join(" "))
    == ["C4 E4 G4 C5", "C4 F4 A4 C5", "D4 F4 A4", "D4 G4 B4", "C4 E4 A4 C5", "C4 E4 G4 C5"]
}

test "everyone in an example is asleep by midnight, so that it loops from silence" (
  example: Example,
) {
  expect play_out(example.house())[359].places.all(place => place == :asleep)
}

test "nobody in an example is left standing at a door" (example: Example) {
  house = example.house()
  scenes = play_out(house)
  for who in 0..house.residents.size { expect mishaps(house, scenes, who) == [] }
}

// A story says which car rang, and so which bell.
fn checksum_of(houses: [House]) -> Int {
  var sum = 0
  for note in houses.flat_map(house => write_score(house, play_out(house))) {
    for byte in "{note.from} {note.until} {note.pitch} {note.story}".bytes {
      sum = (31 * sum + Int(byte)) % 1_000_000_007
    }
  }

  sum
}

test "the first examples have the notes that they had before there were movements" {
  (example, checksum) =
    each((Example.supper, 205_902_683), (Example.rooftop, 490_883_449), (Example.owls, 950_034_635))
  expect checksum_of([example.house()]) == checksum
}

test "one number of cars all evening gives the notes that it did when the evening had only one" {
  (cars, checksum) = each((1, 800_169_810), (2, 360_977_450), (3, 959_656_022))
  houses = [Example.suite.house(), Example.rooftop.house(), eight_movements(), surprise_house(1)]
  expect checksum_of(houses.map(it => with_cars(cars, it))) == checksum
}

test "surprises have the notes that they had when an evening had one number of cars" {
  expect checksum_of(List.filled_by(20, seed => surprise_house(seed))) == 688_416_746
}

fn tune_of(house: House, at: Size) -> Text {
  write_score(house, play_out(house))
    .filter(note => note.voice == :chime and house.movements.span(at).has(note.from))
    .map(note => "{note.floor}")
    .join("")
}

test "each of the suite's movements has a tune that no other policy would play" {
  suite = Example.suite.house()
  for at, movement in suite.movements.all {
    for policy in Policy.all {
      is_same = tune_of(under(policy, suite, from: movement.start), at) == tune_of(suite, at)
      expect is_same == (policy == movement.settings.policy)
    }
  }
}

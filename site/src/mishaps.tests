import ./evening { play_out }
import ./resident { Resident }
import ./schedule { Schedule }

fn mishaps_of(home: Int, take schedule: Schedule) -> List<Text> {
  house = House([Resident(0, home, schedule)])
  mishaps(house, play_out(house), 0)
}

test "a visit that's over before its guest gets there is mentioned" {
  expect mishaps_of(8, Schedule { times: [0, 5, 10, 300], hosts: [2] })
    == ["The elevators are too slow for Ada’s visit at 6:05."]
}

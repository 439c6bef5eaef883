// A house that's small enough to work out by hand.
import ./house { House }
import ./resident { Resident }
import ./schedule { Schedule }

// Ada lives on floor 3, which is E4. She visits Bruno on floor 5, which is G4, and is still there
// when he goes to bed. The one car stops at these minutes:
//
//     minute   11   15   24   30   63   66  101  104
//     floor     0    3    0    5    3    5    5    3
//     for       A    A    B    B    A    A    A    A
pub fn two_neighbors() -> House {
  ada = Resident(0, 3, Schedule { times: [10, 60, 100, 300], hosts: [5] })
  bruno = Resident(1, 5, Schedule { times: [20, 90] })
  House { ..House([ada, bruno], tuning: :major), cars: 1 }
}

// As many residents and cars as a house can have, all of them busy.
pub fn full_house() -> House {
  var house = House { ..House([]), cars: 3, rings_in_passing: true }
  for id in 0..24 {
    house.move_in()
    for _ in 0..4 { house.change_resident(id, it => it.visit_a_neighbor()) }
  }

  house
}

import ./samples { two_cars, two_neighbors, with_cars }

fn labels(shelf: [Kept]) -> List<Text> { List.filled_by(shelf.size, at => label_at(shelf, at)) }

// A shelf as it was saved before evenings had numbers or names.
fn of_bare_houses(houses: [House]) -> List<Kept> { json.decode<List<Kept>>(json.encode(houses)) }

fn label_after_renaming(typed: Str) -> Text {
  var shelf = of_bare_houses([two_cars()])
  for name in ["Before", typed] { rename(edit shelf, two_cars(), name) }
  label_at(shelf, 0)
}

test "a name is trimmed and has up to 40 characters, and a blank one changes nothing" {
  expect label_after_renaming("  Lullaby ") == "Lullaby"
  expect label_after_renaming("\u{3000}Slow  air\u{a0}") == "Slow  air"
  expect label_after_renaming("") == "Before"
  expect label_after_renaming(" \t\u{3000}") == "Before"
  expect label_after_renaming("  {"x".repeat(40)}") == "x".repeat(40)
  expect label_after_renaming("x".repeat(41)) == "x".repeat(40)
  expect label_after_renaming("{"x".repeat(39)} y") == "x".repeat(39)
  expect label_after_renaming("e\u{301}🇯🇵".repeat(21)) == "e\u{301}🇯🇵".repeat(20)
}

test "a page that knows only bare houses can still read the shelf" {
  var shelf = of_bare_houses([two_cars()])
  keep(edit shelf, two_neighbors())
  rename(edit shelf, two_cars(), "Lullaby")
  expect json.decode<List<House>>(json.encode(shelf)) == [two_cars(), two_neighbors()]
}

// There are few enough for steps to meet.
type Tune = Int where 1 <= it <= 5
type Step = keep | rename | delete

fn house_of(tune: Tune) -> House { House { ..two_neighbors(), capacity: tune } }

test "the shelf agrees with a plain list of labels, through any steps and saves" (
  steps: List<(Step, Tune)>,
) {
  var shelf = of_bare_houses([house_of(1), house_of(2), house_of(3)])
  var model: List<(Tune, Int, Text?)> = [(1, 1, none), (2, 2, none), (3, 3, none)]
  for turn, (step, tune) in steps {
    match step {
      :keep => {
        keep(edit shelf, house_of(tune))
        number = 1 + (model.map(row => row.1).max() else 0)
        if model.all(row => row.0 != tune) { model.push((tune, number, none)) }
      }
      :rename => {
        rename(edit shelf, house_of(tune), "Take {turn}")
        for edit row in model {
          if row.0 == tune { row.2 = "Take {turn}" }
        }
      }
      :delete => {
        delete(edit shelf, house_of(tune))
        model.retain(row => row.0 != tune)
      }
    }

    shelf = json.decode<List<Kept>>(json.encode(shelf))
    expect shelf.map(kept => kept.house) == model.map(row => house_of(row.0))
    expect labels(shelf) == model.map(row => row.2 else "Your evening {row.1}, with 2 residents")
  }
}

test "a named evening from before there were movements is read, and written as it was" {
  saved = `[{"pitches":[55,60,62,64,65,67,69,71,72],"residents":[],"policy":"oldest","cars":3,"capacity":2,"rings_in_passing":true,"number":7,"name":"Lullaby"}]`
  house = House([], tuning: :major, policy: :oldest, rings_in_passing: true)
  shelf = json.decode<List<Kept>>(saved)
  expect shelf
    == [Kept { house: House { ..with_cars(3, house), capacity: 2 }, number: 7, name: "Lullaby" }]
  expect json.encode(shelf) == saved
}

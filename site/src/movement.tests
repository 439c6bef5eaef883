fn split_at(minutes: [Minute]) -> Movements {
  var movements = Movements(Settings(:major))
  for minute in minutes { expect movements.split(minute) is none }
  movements
}

fn starts(movements: Movements) -> List<Minute> { movements.all.map(it => it.start) }

test "a split that would leave under 15 minutes is refused, and changes nothing" {
  var movements = split_at([120, 240])
  expect movements.split(14) == :too_short(Span { from: 0, until: 14 })
  expect movements.split(106) == :too_short(Span { from: 106, until: 120 })
  expect movements.split(120) == :starts_here
  expect movements.split(134) == :too_short(Span { from: 120, until: 134 })
  expect movements.split(346) == :too_short(Span { from: 346, until: 360 })
  expect movements == split_at([120, 240])
}

test "a split may leave just 15 minutes" {
  expect starts(split_at([120, 240, 15, 105, 135, 345])) == [0, 15, 105, 120, 135, 240, 345]
}

test "eight movements can't be split" {
  var movements = split_at([15, 30, 45, 60, 75, 90, 105])
  expect movements.split(200) == :too_many
}

test "a split copies its movement's settings, and a join keeps those of the one before" {
  var movements = split_at([120])
  movements.set(359, Settings(:dorian))
  expect movements.split(240) is none
  expect [119, 120, 240].map(it => movements.settings_at(it).tuning()) == [:major, :dorian, :dorian]
  movements.join(1)
  expect [120, 239, 240].map(it => movements.settings_at(it).tuning()) == [:major, :major, :dorian]
}

test "a start stops 15 minutes from its neighbors, and from midnight" {
  var movements = split_at([120, 240])
  for (at, wanted, reached) in [
    (2, -9, 135), (2, 999, 345), (1, 999, 330), (1, 0, 15), (1, 77, 77),
  ] {
    movements.move_start(at, wanted)
    expect movements.all[at].start == reached
  }
}

fn is_allowed(minutes: [Minute]) -> Bool {
  Movements.from_list(minutes.map(start => Movement { start, settings: Settings(:major) }))
    is not none
}

test "a list of movements has to keep every limit" {
  expect is_allowed([0]) and is_allowed([0, 15, 30, 45, 60, 75, 90, 345])
  broken: List<List<Minute>> = [
    [],
    [5],
    [0, 0],
    [0, 14],
    [0, 346],
    [0, 120, 130],
    [0, 240, 120],
    [0, 15, 30, 45, 60, 75, 90, 105, 120],
  ]
  for minutes in broken { expect not is_allowed(minutes) }
}

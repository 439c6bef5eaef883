// What an edit of the movements leaves as it was.
import ./clock { Minute }
import ./evening { play_out }
import ./house { House }
import ./movement { Settings }
import ./music { beat_at }

// Splitting alone changes nothing that happens or is heard.
pub fn splitting_changes_nothing(house: House, start: Minute, minute: Minute) -> ProofOnly<Bool> {
  claim result

  var edited = copy house
  _ = edited.movements.split(start)
  proof only_the_past_counts(house, edited, minute)
  proof_only(play_alike(house, edited, minute))
}

// Changing a movement's settings changes nothing before its start.
pub fn settings_change_nothing_earlier(
  house: House,
  within: Minute,
  settings: Settings,
  minute: Minute,
) -> ProofOnly<Bool> {
  require minute < house.movements.all[house.movements.position_at(within)].start
  claim result

  var edited = copy house
  edited.movements.set(within, settings)
  proof only_the_past_counts(house, edited, minute)
  proof_only(play_alike(house, edited, minute))
}

spec fn play_alike(a: House, b: House, minute: Minute) -> Bool {
  play_out(a)[minute] == play_out(b)[minute]
    and beat_at(a, play_out(a), minute) == beat_at(b, play_out(b), minute)
}

proof fn only_the_past_counts(a: House, b: House, minute: Minute) {
  require a.residents == b.residents and a.capacity == b.capacity
  require every earlier in 0..=minute { a.settings_at(earlier) == b.settings_at(earlier) }
  claim play_alike(a, b, minute)

  if minute > 0 { only_the_past_counts(a, b, minute - 1) }
}

// The shelf is the list of the evenings that have been kept, oldest first. An evening is found by
// its house, since another tab's changes can shift its position. `keep` never adds a house twice,
// but a tab with an older page can leave two alike, and then the first is the one that's found.
import format { Flat }
import json { Json }
import unicode
import ./house { House, SavedHouse }

pub const longest_name = 40

pub data Kept { house: House, number: Int? = none, name: Text? = none }

// The shelf used to hold bare houses, and one of those reads as a Kept with no number or name.
pub data SavedKept { house: Flat<SavedHouse>, number: Int? = none, name: Text? = none }

pub SavedKept is Json

pub Kept is StandIn {
  fn stand_in(self) -> SavedKept {
    SavedKept { house: Flat(@house.stand_in()), number: @number, name: @name }
  }

  fn from_stand_in(take saved: SavedKept) -> Kept? {
    SavedKept { house, number, name } = take saved
    Kept { house: try House.from_stand_in(house.value), number, name }
  }
}

pub Kept is Json

fn number_at(shelf: [Kept], at: Size) -> Int { shelf[at].number else (at + 1) }

pub fn label_at(shelf: [Kept], at: Size) -> Text {
  residents = shelf[at].house.residents.size.with_noun("resident", "residents")
  shelf[at].name else "Your evening {number_at(shelf, at)}, with {residents}"
}

// What an evening is called in the middle of a sentence.
pub fn phrase_at(shelf: [Kept], at: Size) -> Text {
  shelf[at].name else "your evening {number_at(shelf, at)}"
}

pub fn position_of(shelf: [Kept], house: House) -> Size? {
  claim (result is none) == every kept in shelf { kept.house != house }
  claim if result is some(at) { at < shelf.size and shelf[at].house == house }

  shelf.find_where(kept => kept.house == house)
}

// An evening has the house that it had, and all that its label is made of.
spec fn is_unchanged(before: [Kept], from: Size, after: [Kept], to: Size) -> Bool {
  from < before.size
    and to < after.size
    and after[to].house == before[from].house
    and after[to].name == before[from].name
    and number_at(after, to) == number_at(before, from)
}

pub fn keep(edit shelf: List<Kept>, house: House) {
  claim any kept in shelf { kept.house == house }
  claim shelf.size == (old shelf).size + if position_of(old shelf, house) is none { 1 } else { 0 }
  claim every at in 0..(old shelf).size { is_unchanged(old shelf, at, shelf, at) }

  if position_of(shelf, house) is not none { return }
  number = if shelf.is_empty() { 1 } else { number_at(shelf, shelf.size - 1) + 1 }
  shelf.push(Kept { house, number })
}

// A blank name changes nothing.
pub fn rename(edit shelf: List<Kept>, house: House, typed: Str) {
  claim shelf.size == (old shelf).size
  claim every at, kept in old shelf {
    shelf[at].house == kept.house
      and (at == position_of(old shelf, house) or is_unchanged(old shelf, at, shelf, at))
  }

  position = position_of(shelf, house) else return
  name = tidy(typed)
  if not name.is_empty() { shelf[position].name = name }
}

// This counts the characters that a person sees, so it never cuts an accent or a flag.
fn tidy(typed: Str) -> Text {
  var characters = List<Text>()
  for character in unicode.graphemes(unicode.trim(typed)) {
    if characters.size == longest_name { break }
    characters.push(character)
  }

  unicode.trim(characters.join(""))
}

pub fn delete(edit shelf: List<Kept>, house: House) {
  spec gone = position_of(old shelf, house) else (old shelf).size
  claim shelf.size == (old shelf).size - if gone < (old shelf).size { 1 } else { 0 }
  claim every at in 0..shelf.size {
    is_unchanged(old shelf, if at < gone { at } else { at + 1 }, shelf, at)
  }

  position = position_of(shelf, house) else return

  // Those that are about to move up can no longer be numbered by their position.
  for at in position..shelf.size { shelf[at].number = number_at(shelf, at) }
  _ = shelf.remove(position)
}

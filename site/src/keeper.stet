// Holds the shelf in the browser's storage. A function that changes it returns false, and changes
// nothing, if that can't be saved.
import json
import storage
import ./house { House }
import ./shelf { Kept }

// This only reads. A slot's own `change` would go on showing what it had failed to save, as if that
// were kept.
live store = storage.slot("shelf", List<Kept>())

pub live shelf = @store.value
pub live is_unreadable = @store.is_unreadable

pub fn has(house: House) -> Bool { shelf.position_of(@shelf, house) is not none }

pub fn keep(houses: [House]) -> Bool {
  change(it => for house in houses { shelf.keep(edit it, house) })
}

pub fn rename(house: House, name: Str) -> Bool { change(it => shelf.rename(edit it, house, name)) }

pub fn delete(house: House) -> Bool { change(it => shelf.delete(edit it, house)) }

fn change(make_change: fn(edit List<Kept>)) -> Bool {
  @store.read_again()
  var changed = copy @store.value
  make_change(edit changed)
  if changed == @store.value { return true }

  // As a slot does, this sets aside what it can't read before it writes over that.
  if @store.is_unreadable
      and not Storage.set(:local, "shelf.unread", Storage.get(:local, "shelf")) {
    return false
  }

  Storage.set(:local, "shelf", json.encode(changed))
}

// Puts another evening in place of the open one. Undo lasts only until a reload, so the person's
// own work is first kept, or else they're asked whether it may be lost.
import widgets/dialog
import ./composer
import ./examples { is_example }
import ./house { House }
import ./keeper
import ./player
import ./saving
import ./selection

// The surprise, link or example that was last opened, which isn't the person's own until they
// change it. An evening from the shelf doesn't count, since it's theirs, and may be deleted from
// there.
var ready_made: House? = none

// Returns false if they'd rather stay with theirs.
pub fn open(other: House) -> Bool {
  saving.catch_up()
  if other != composer.house {
    if not await keep_or_give_up() { return false }
    @ready_made = if keeper.has(other) { none } else { other }
    composer.change(it => it = copy other)
  }

  selection.choose(none)
  player.set_looping(false)
  true
}

// Returns false if their work can't be kept, and they won't give it up.
fn keep_or_give_up() -> Bool {
  // An answer covers only what they were asked about, which another tab may change meanwhile.
  var given_up = List<House>()
  while not keeper.keep(own_evenings()) and own_evenings() != given_up {
    given_up = own_evenings()
    is_agreed = await dialog.confirm(
      "Your evening can’t be kept",
      detail: "This browser’s storage is full or turned off. If you open another evening, only Undo can bring yours back, and only until you reload.",
      accept: "Open anyway",
      decline: "Keep mine",
      is_destructive: true,
    )

    if not is_agreed { return false }
  }

  true
}

// The person's own evenings that opening another would replace, in this tab or any other.
fn own_evenings() -> List<House> {
  var houses = List<House>()
  if composer.house != @ready_made and not is_example(composer.house) {
    houses.push(composer.house)
  }

  if saving.unseen_work(composer.house) is some(theirs) { houses.push(theirs) }
  houses
}

// What can be done to the evening as a whole.
import icons { Icon }
import widgets/menus
import widgets/toasts
import ./composer
import ./examples { Example }
import ./house { House }
import ./keeper
import ./opening
import ./organizer { Organizer }
import ./recording { Record }
import ./sharing { Share }
import ./shelf { label_at, phrase_at }
import ./surprise { surprise_house }

pub view Toolbar() {
  <div class="row toolbar">
    <menus.Menu>
      view label() { "Evenings" <Icon name={icons.chevron_down}/> }
      for example in Example.all {
        <menus.MenuItem on.click={open(example.house(), example.label)}>
          {example.label}
        </menus.MenuItem>
      }
      for at, kept in keeper.shelf key at {
        <menus.MenuItem on.click={open(kept.house, phrase_at(keeper.shelf, at))}>
          {label_at(keeper.shelf, at)}
        </menus.MenuItem>
      }
    </menus.Menu>
    <Organizer/>
    <button class="ghost" on.click={open(surprise_house(Random.below(1 << 32)), "a new evening")}>
      <Icon name={icons.dices}/>
      "Surprise me"
    </button>
    <Share/>
    <Record/>
    <button
      class="ghost icon"
      aria-label="Undo"
      data-tip="Undo"
      disabled={not composer.can_undo}
      on.click={composer.step_back()}
    >
      <Icon name={icons.undo_2}/>
    </button>
    <button
      class="ghost icon"
      aria-label="Redo"
      data-tip="Redo"
      disabled={not composer.can_redo}
      on.click={composer.step_forward()}
    >
      <Icon name={icons.redo_2}/>
    </button>
  </div>
}

action open(house: House, name: Text) {
  queue if running

  if house == composer.house { return }
  if await opening.open(house) { toasts.show("Opened {name}. Undo brings back the last one.") }
}

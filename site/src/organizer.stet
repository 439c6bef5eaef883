// Renaming and deleting the evenings that have been kept.
import icons { Icon }
import widgets/dialog
import widgets/toasts
import ./composer
import ./house { House }
import ./keeper
import ./saving
import ./shelf { Kept, label_at, longest_name }

pub view Organizer() {
  var is_open = false

  <button class="ghost" on.click={@is_open = true}>
    <Icon name={icons.pencil}/>"Kept evenings"
  </button>
  if @is_open {
    <dialog.Dialog aria-label="Rename or delete evenings" on.close={@is_open = false}>
      <div class="stack" tabindex="-1">
        <h2>"Rename or delete evenings"</h2>
        if keeper.shelf.is_empty() {
          <p class="empty">"An evening that you’ve worked on is kept when you open another."</p>
        } else {
          <ul class="list">
            for at, kept in keeper.shelf key kept.house {
              <Entry kept={kept} label={label_at(keeper.shelf, at)}/>
            }
          </ul>
        }
        <div class="row"><button class="end" on.click={@is_open = false}>"Done"</button></div>
      </div>
    </dialog.Dialog>
  }
}

view Entry(kept: Kept, label: Str) {
  var is_renaming = false

  <li>
    <div class="label">{label}</div>
    <button class="small" aria-label="Rename {label}" on.click={@is_renaming = true}>
      "Rename"
    </button>
    <button
      class="small ghost danger"
      aria-label="Delete {label}"
      on.click={await ask_to_delete(kept.house, label)}
    >
      "Delete"
    </button>
    if @is_renaming {
      <Renamer kept={kept} label={label} on.close={@is_renaming = false}/>
    }
  </li>
}

view Renamer(kept: Kept, label: Str, on.close) {
  var typed = kept.name else ""

  fn save() {
    if keeper.rename(kept.house, @typed) { return on.close() }
    toasts.show("The name couldn’t be saved, since this browser’s storage is full.", kind: :error)
  }

  <dialog.Dialog aria-label="Rename an evening" on.close={on.close()}>
    <form on.submit={save()}>
      <h2>"Rename “{label}”"</h2>
      <label>
        "New name"
        <input autofocus autocomplete="off" value={edit @typed}/>
        <small>"Up to {longest_name} characters."</small>
      </label>
      <footer>
        <button type="button" on.click={on.close()}>"Cancel"</button>
        <button class="primary">"Save"</button>
      </footer>
    </form>
  </dialog.Dialog>
}

fn ask_to_delete(house: House, label: Str) {
  detail = if house == composer.house {
    "This is also the open evening. It stays open, and is kept again if you open another."
  } else {
    "It won’t be under Evenings any more, and this can’t be undone."
  }

  if not await dialog.confirm(
    "Delete “{label}”?",
    detail: detail,
    accept: "Delete it",
    is_destructive: true,
  ) {
    return
  }

  if keeper.delete(house) {
    saving.try_again()
  } else {
    toasts.show("The evening wasn’t deleted, since this browser couldn’t save that.", kind: :error)
  }
}

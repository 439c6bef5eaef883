// A link holds a whole house after its `#`, so sharing one needs no server.
import browser
import codec
import icons { Icon }
import json
import router
import widgets/dialog
import widgets/toasts
import ./composer
import ./house { House }
import ./opening
import ./saving

// A link's house, while the person decides whether to put their own aside for it.
var offered: House? = none

fn to_fragment(house: House) -> Text { codec.base64_url(json.encode(house)) }

fn from_fragment(fragment: Str) -> House? {
  bytes = try codec.from_base64_exact(fragment, codec.base64_url_safe)
  json.try_decode<House>(try bytes.utf8())
}

pub view Share() {
  <button class="ghost" on.click={await copy_link()}><Icon name={icons.link}/>"Copy link"</button>
}

fn copy_link() {
  if await Clipboard.write("{window.origin}/#{to_fragment(composer.house)}") {
    toasts.show("Copied a link to this evening.", kind: :success)
  } else {
    toasts.show("This browser wouldn’t copy the link.", kind: :error)
  }
}

task follow_link {
  restart on router.fragment()

  if router.fragment().is_empty() { return }
  if from_fragment(router.fragment()) is some(shared) {
    if saving.has_saved and shared != composer.house { @offered = shared } else { open(shared) }
  } else {
    toasts.show("That link is damaged, so it wasn’t opened.", kind: :error)
  }

  // Otherwise a reload would bring the link's evening back over any changes.
  router.replace("/")
}

action open(shared: House) {
  restart if running

  @offered = none
  _ = await opening.open(shared)
}

pub view Offer() {
  shared = @offered else return

  <dialog.AlertDialog
    class="confirm"
    aria-label="Open the shared evening?"
    on.close={@offered = none}
  >
    <h2>"Open the shared evening?"</h2>
    <p>
      "It takes the place of this one. If you’ve worked on this one, you’ll find it under Evenings."
    </p>
    <div class="confirm-buttons">
      <button type="button" on.click={@offered = none}>"Keep mine"</button>
      <button type="button" class="primary" on.click={open(shared)}>"Open it"</button>
    </div>
  </dialog.AlertDialog>
}
